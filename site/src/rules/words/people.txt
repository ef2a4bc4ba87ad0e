african amerindian arab asian black caribbean chinese indian indigenous
baptist buddhist catholic christian hindu islam jew jewish muslim orisha rasta sikh
divali diwali eid emancipation hosay phagwa ramadan
immigrant migrant refugee gay lesbian lgbt lgbtq pride woman women

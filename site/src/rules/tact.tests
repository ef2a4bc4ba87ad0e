test may_spell {
  "T-SHIRTS", "T-SHITSR"       => false
  "T-SHIRTS", "TSH-ITSR"       => false
  "THIS 5", "SH 5IT"           => false
  "THIS 5", "HITS 5"           => true
  "GRAPE JUICE", "RGAPE JUICE" => true
  "GRAPE JUICE", "APE GRJUICE" => false
  "GRAPES!", "GR!APES"         => false
  "GRAPE 5", "GR5APE "         => false
  "GRAPE -X", "XGR A-PE"       => false
  "APE TALKS", "STALK APE"     => true
  "APE TALKS", "APES TALK"     => false
  "APES TALK", "APE STALK"     => false
  "APE-MAN X", "XMAN- APE"     => true
  "A.P.E. TALK", "A.P.E. KLAT" => true
}

test may_pick_out {
  "RACCOONS", "RACCSOON", "SOON" => true
  "RACCOONS", "SCARCOON", "SCAR" => false
  "A PETS", "TAPES ", "TAPES"    => true
  "A PETS", "TAPES ", "APES"     => false
}

test names_people {
  "BLACK LIVES" => true
  "REFUGEES"    => true
  "WOMEN'S DAY" => true
  "EID-UL-FITR" => true
  "PRIDE2027"   => true
  "BLACKBERRY"  => false
  "GAYELLE"     => false
  "BIG AY"      => false
}

test "beside people, a word that the page knows only stands alone if it's short or was typed" {
  expect not may_spell("BLACK LIVES", "BLACK EVILS")
  expect not may_spell("BLACK LIVES!", "BLACK EVIL!S")
  expect not may_spell("INDIAN RAIL-", "INDIAN LI-AR")
  expect not may_spell("ASIAN YAG", "ASIAN GAY")
  expect may_spell("BLACK LIVES", "LIVES BLACK")
  expect may_spell("PRIDE NO", "PRIDE ON")
  expect may_spell("BLOCK LIVES", "BLOCK EVILS")
}

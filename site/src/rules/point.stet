// A position, with y pointing down.
pub data Point { x: F64 = 0.0, y: F64 = 0.0 }
pub Point is vector

pub const slate_width = 1600.0
pub const slate_height = 1000.0

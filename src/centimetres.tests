// Lets a test work in whole centimetres. They say exactly where a point is, with no rounding to
// share with the code.

pub fn metres(centimetres: Int) -> F64 { F64(centimetres) / 100.0 }

// Rows of 16 numbers, which the compiler keeps in vector registers, and ranges that bound them.
import masks

pub const lanes = 16

pub type Row = [F32; lanes]

pub inline fn larger(a: F32, b: F32) -> F32 {
  if a > b { a } else { b }
}

pub inline fn smaller(a: F32, b: F32) -> F32 {
  if a < b { a } else { b }
}

// Folds a row's upper half onto its lower half until one lane is left.
inline fn fold(row: Row, join: fn(F32, F32) -> F32) -> F32 {
  var of8 = [F32(0); 8], of4 = [F32(0); 4]
  for k in 0..8 { of8[k] = join(row[k], row[k + 8]) }
  for k in 0..4 { of4[k] = join(of8[k], of8[k + 4]) }
  join(join(of4[0], of4[2]), join(of4[1], of4[3]))
}

pub inline fn least(row: Row) -> F32 { fold(row, (a, b) => smaller(a, b)) }

pub inline fn most(row: Row) -> F32 { fold(row, (a, b) => larger(a, b)) }

pub data Range { low: F32, high: F32 }

pub inline fn Range.of(a: F32, b: F32) -> Range { Range { low: smaller(a, b), high: larger(a, b) } }

pub inline fn Range.over(lows: Row, highs: Row) -> Range {
  Range { low: least(lows), high: most(highs) }
}

// `other` isn't negative.
pub inline fn Range.times(self, other: Range) -> Range {
  Range {
    low: smaller(@low * other.low, @low * other.high),
    high: larger(@high * other.low, @high * other.high),
  }
}

// The difference of two coordinates fits in 32 bits, so this can't wrap.
pub inline fn offset(coordinate: i32, from: i32) -> F32 { F32(coordinate -% from) }

pub inline fn each_bit(mask: u64, visit: fn(masks.Lane64)) {
  var rest = mask
  while rest != 0 {
    visit(masks.first_set_bit(rest))
    rest = masks.clear_first_set_bit(rest)
  }
}

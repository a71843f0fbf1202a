// Decibels are counted in whole millionths, so a sum of them is the same in any order.

pub const units_per_decibel = 1_000_000

// 10,000 dB, which is far beyond any real power or loss, and keeps sums from overflowing.
pub const max_level = 10_000_000_000

// A power in dBm.
pub type Level = Int where -max_level <= it <= max_level

pub type Loss = Int where 0 <= it <= max_level

pub fn from_units(units: Int) -> F64 { F64(units) / F64(units_per_decibel) }

// The level of all these powers together, in dBm. They're added in linear units.
pub fn combine(levels: [Int]) -> F64 {
  require not levels.is_empty()

  // Each is taken as a multiple of the greatest, so that the sum can't overflow or round to zero.
  greatest = levels.max() else panic("there's at least one level")
  linear_sum = levels.sum(level => F64(10).pow(from_units(level - greatest) / 10.0))
  from_units(greatest) + 10.0 * linear_sum.log10()
}

// Decibels are counted in whole millionths, so a sum of them is the same in any order.

pub const units_per_decibel = 1_000_000

// 10,000 dB, which is far beyond any real power or loss, and keeps sums from overflowing.
pub const max_level = 10_000_000_000

// A power in dBm.
pub type Level = Int where -max_level <= it <= max_level

pub type Loss = Int where 0 <= it <= max_level

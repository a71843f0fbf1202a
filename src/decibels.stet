// Decibels are counted in whole millionths, so a sum of them is the same in any order.

pub const units_per_decibel = 1_000_000

// 10,000 dB, which is far beyond any real power or loss, and keeps sums from overflowing.
pub const max_level = 10_000_000_000

// A power in dBm.
pub type Level = Int where -max_level <= it <= max_level

pub type Loss = Int where 0 <= it <= max_level

// A power after any losses, even those of every wall that a plan can have.
pub type Received = Int where -9_100_000_000_000_000_000 <= it <= max_level

pub fn from_units(units: Int) -> F64 { F64(units) / F64(units_per_decibel) }

// The prover can't follow std's log10 and pow. So the next two functions, which make the only calls
// of those, check that each answer is in its range. Nothing else can stop a calculation.
pub fn math_is_broken() -> never { panic("log10 or pow gave an impossible answer") }

// How many tenfold increases make up the multiple.
pub fn decades_in(multiple: F64) -> F64 {
  require 1.0 <= multiple <= 1e15
  claim never panics except [math_is_broken]
  claim 0.0 <= result <= 16.0

  decades = multiple.log10()
  if not (0.0 <= decades <= 16.0) { math_is_broken() }
  decades
}

// One power as a share of another that's no weaker, in linear units.
fn linear_share(level: Received, greatest: Received) -> F64 {
  require level <= greatest
  claim never panics except [math_is_broken]
  claim 0.0 <= result <= 1.0
  claim if level == greatest { result == 1.0 }

  if level == greatest { return 1.0 }
  share = F64(10).pow(from_units(level - greatest) / 10.0)
  if not (0.0 <= share <= 1.0) { math_is_broken() }
  share
}

// The level of all these powers together, in dBm. They're added in linear units.
pub fn combine(levels: [Received]) -> F64 {
  require not levels.is_empty()
  claim never panics except [math_is_broken]
  claim -1e13 <= result <= 1e13

  // Each is taken as a multiple of the greatest, so that the sum can't overflow or round to zero.
  greatest = levels.max() else panic("there's at least one level")
  var linear_sum = 0.0
  for index, level in levels {
    invariant 0.0 <= linear_sum <= 2.0 * F64(index)
    invariant if levels[..index].has(greatest) { linear_sum >= 1.0 }

    linear_sum += linear_share(level, greatest)
  }

  from_units(greatest) + 10.0 * decades_in(linear_sum)
}

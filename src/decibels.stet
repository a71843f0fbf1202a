// Decibels are counted in whole millionths, so a sum of them is the same in any order.

pub const units_per_decibel = 1_000_000

// 10,000 dB, which is far beyond any real power or loss, and keeps sums from overflowing.
pub const max_level = 10_000_000_000

// A power in dBm.
pub type Level = Int where -max_level <= it <= max_level

pub type Loss = Int where 0 <= it <= max_level

// A power after any losses, even those of every wall that a plan can have.
pub type Received = Int where -9_100_000_000_000_000_000 <= it <= max_level

pub fn from_units(units: Int) -> F64 { F64(units) / F64(units_per_decibel) }

pub const units_per_hundredth = units_per_decibel / 100

// A ratio as the map shows it, in hundredths of a decibel.
pub fn hundredths(ratio: F64) -> Int {
  require -1e14 <= ratio <= 1e14
  claim never panics

  (ratio * 100.0).round().to_int() else panic("a ratio is finite")
}

// The prover can't follow std's log10 and pow. So `decades_in` and `linear_share`, which make the
// only calls of those, check that each answer is in its range. A calculation has no other panic.
pub fn math_is_broken() -> never { panic("log10 or pow gave an impossible answer") }

// How many tenfold increases make up the multiple.
pub fn decades_in(multiple: F64) -> F64 {
  require 1.0 <= multiple <= 1e15
  claim never panics except [math_is_broken]
  claim 0.0 <= result <= 16.0
  claim identical(result, multiple.log10())

  decades = multiple.log10()
  if not (0.0 <= decades <= 16.0) { math_is_broken() }
  decades
}

// 10 dB more is ten times the power.
pub spec fn multiple_of(level: Received, reference: Received) -> F64 {
  if level == reference { 1.0 } else { F64(10).pow(F64(level - reference) / 1e6 / 10.0) }
}

pub spec fn sum_of_multiples(levels: [Received], reference: Received) -> F64 {
  last = levels.last() else return 0.0
  sum_of_multiples(levels[..levels.size - 1], reference) + multiple_of(last, reference)
}

pub spec fn greatest_of(levels: [Received]) -> Received {
  claim every level in levels { level <= result }
  claim levels.size == 0 or any level in levels { level == result }

  last = levels.last() else return 0
  if levels.size == 1 { last } else { max(greatest_of(levels[..levels.size - 1]), last) }
}

// The level of the powers' sum, in dBm, worked out in multiples of the greatest of them.
pub spec fn level_of_sum(levels: [Received]) -> F64 {
  greatest = greatest_of(levels)
  F64(greatest) / 1e6 + 10.0 * sum_of_multiples(levels, greatest).log10()
}

// One power as a share of another that's no weaker, in linear units.
pub fn linear_share(level: Received, greatest: Received) -> F64 {
  require level <= greatest
  claim never panics except [math_is_broken]
  claim 0.0 <= result <= 1.0
  claim identical(result, multiple_of(level, greatest))

  if level == greatest { return 1.0 }
  share = F64(10).pow(from_units(level - greatest) / 10.0)
  if not (0.0 <= share <= 1.0) { math_is_broken() }
  share
}

// The level of all these powers together, in dBm. They're added in linear units.
pub fn combine(levels: [Received]) -> F64 {
  require not levels.is_empty()
  claim never panics except [math_is_broken]
  claim -1e13 <= result <= 1e13
  claim identical(result, level_of_sum(levels))

  // One power never cancels another, as it would if negative decibels were added.
  claim every level in levels { from_units(level) <= result }

  // Each is taken as a multiple of the greatest, so that the sum can't overflow or round to zero.
  greatest = levels.max() else panic("there's at least one level")
  var linear_sum = 0.0
  for index, level in levels {
    invariant 0.0 <= linear_sum <= 2.0 * F64(index)
    invariant identical(linear_sum, sum_of_multiples(levels[..index], greatest))
    invariant if levels[..index].has(greatest) { linear_sum >= 1.0 }

    linear_sum += linear_share(level, greatest)
  }

  decades = decades_in(linear_sum)
  prove every level in levels { from_units(level) <= from_units(greatest) + 10.0 * decades } by {
    adding_never_lowers(level, greatest, decades)
  }

  from_units(greatest) + 10.0 * decades
}

proof fn adding_never_lowers(level: Received, greatest: Received, decades: F64) {
  require level <= greatest, 0.0 <= decades <= 16.0
  claim from_units(level) <= from_units(greatest) + 10.0 * decades

  prove from_units(level) <= from_units(greatest)
}

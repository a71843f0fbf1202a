// How a signal fades with distance, and how it compares with the others at a spot.
import ./decibels { Level, Loss, Received, math_is_broken }

pub data PathLoss { at_one_meter: Loss, per_decade: Loss }

// The formula starts at one meter. Nearer than that it would turn into a gain, without limit.
pub fn PathLoss.over(self, meters: F64) -> Int {
  require 0.0 <= meters <= 1e7
  claim never panics except [math_is_broken]
  claim 0 <= result <= 20 * decibels.max_level

  if meters <= 1.0 { return @at_one_meter }
  further = (F64(@per_decade) * decibels.decades_in(meters)).round()
  @at_one_meter + (further.to_int() else panic("a distance is finite"))
}

pub type Channel = Int where it >= 0

// What arrives at a spot from one transmitter.
pub data Signal { level: Received, channel: Channel }

// The levels of the signals that interfere with the one at `wanted`.
fn interference(signals: [Signal], wanted: Size) -> List<Received> {
  require wanted < signals.size

  var levels = List<Received>()
  for at, signal in signals {
    if at != wanted and signal.channel == signals[wanted].channel { levels.push(signal.level) }
  }

  levels
}

// The strongest signal over its interference and the noise, in decibels. If several are strongest,
// a receiver might choose any of them, so this is the worst of their ratios.
pub fn ratio(signals: [Signal], noise: Level) -> F64 {
  require not signals.is_empty()
  claim never panics except [math_is_broken]
  claim -1e14 <= result <= 1e14

  strongest = signals.max_by(signal => signal.level) else panic("there's at least one signal")
  var worst = F64.infinity()
  for at, signal in signals {
    invariant worst == F64.infinity() or -1e14 <= worst <= 1e14
    invariant if signals[..at].any(done => done.level >= strongest.level) { worst <= 1e14 }

    if signal.level < strongest.level { continue }
    var unwanted = interference(signals, at)
    unwanted.push(noise)
    worst = min(worst, decibels.from_units(signal.level) - decibels.combine(unwanted))
  }

  worst
}

// How a signal fades with distance, and how it compares with the others at a spot.
import ./decibels { Level, Loss }

pub data PathLoss { at_one_meter: Loss, per_decade: Loss }

// The formula starts at one meter. Nearer than that it would turn into a gain, without limit.
pub fn PathLoss.over(self, meters: F64) -> Int {
  if meters <= 1.0 { return @at_one_meter }
  further = (F64(@per_decade) * meters.log10()).round()
  @at_one_meter + (further.to_int() else panic("a distance is finite"))
}

pub type Channel = Int where it >= 0

// What arrives at a spot from one transmitter.
pub data Signal { level: Int, channel: Channel }

// The levels of the signals that interfere with the one at `wanted`.
fn interference(signals: [Signal], wanted: Size) -> List<Int> {
  require wanted < signals.size

  var levels = List<Int>()
  for at, signal in signals {
    if at != wanted and signal.channel == signals[wanted].channel { levels.push(signal.level) }
  }

  levels
}

// The strongest signal over its interference and the noise, in decibels. If several are strongest,
// a receiver might choose any of them, so this is the worst of their ratios.
pub fn ratio(signals: [Signal], noise: Level) -> F64 {
  require not signals.is_empty()

  strongest = signals.max_by(signal => signal.level) else panic("there's at least one signal")
  var worst = F64.infinity()
  for at, signal in signals {
    if signal.level < strongest.level { continue }
    var unwanted = interference(signals, at)
    unwanted.push(noise)
    worst = min(worst, decibels.from_units(signal.level) - decibels.combine(unwanted))
  }

  worst
}

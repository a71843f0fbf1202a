// How a signal fades with distance, and how it compares with the others at a spot.
import ./decibels { Level, Loss, Received, math_is_broken }

pub data PathLoss { at_one_meter: Loss, per_decade: Loss }

// The formula starts at one meter. Nearer than that it would turn into a gain, without limit.
pub fn PathLoss.over(self, meters: F64) -> Int {
  require 0.0 <= meters <= 1e7
  claim never panics except [math_is_broken]
  claim 0 <= result <= 20 * decibels.max_level

  if meters <= 1.0 { return @at_one_meter }
  further = (F64(@per_decade) * decibels.decades_in(meters)).round()
  @at_one_meter + (further.to_int() else panic("a distance is finite"))
}

pub type Channel = Int where it >= 0

// What arrives at a spot from one transmitter.
pub data Signal { level: Received, channel: Channel }

pub spec fn is_strongest(signals: [Signal], at: Int) -> Bool {
  0 <= at < signals.size and every other in signals { other.level <= signals[at].level }
}

pub spec fn on_channel(signals: [Signal], channel: Channel) -> [Received] {
  signals.filter(signal => signal.channel == channel).map(signal => signal.level)
}

// The levels of all the others on a signal's channel.
pub spec fn rivals(signals: [Signal], at: Int) -> [Received] {
  require 0 <= at < signals.size

  channel = signals[at].channel
  on_channel(signals[..at], channel) + on_channel(signals[at + 1..], channel)
}

// What a receiver would get if it chose this signal.
pub spec fn ratio_of_one(signals: [Signal], at: Int, noise: Level) -> F64 {
  require 0 <= at < signals.size

  F64(signals[at].level) / 1e6 - decibels.level_of_sum(rivals(signals, at) + [noise])
}

pub spec fn is_ratio(ratio: F64, signals: [Signal], noise: Level) -> Bool {
  (any at in 0..signals.size {
    is_strongest(signals, at) and ratio == ratio_of_one(signals, at, noise)
  })
    and every at in 0..signals.size {
      if is_strongest(signals, at) { ratio <= ratio_of_one(signals, at, noise) }
    }
}

pub spec fn is_no_better(ratio: F64, signals: [Signal], at: Int, noise: Level) -> Bool {
  require 0 <= at < signals.size

  wanted = decibels.from_units(signals[at].level)
  ratio <= wanted - decibels.from_units(noise) and every other, rival in signals {
    if other != at and rival.channel == signals[at].channel {
      ratio <= wanted - decibels.from_units(rival.level)
    }
  }
}

// The levels of the signals that interfere with the one at `wanted`.
fn interference(signals: [Signal], wanted: Size) -> List<Received> {
  require wanted < signals.size
  claim result == rivals(signals, wanted)

  var levels = List<Received>()
  for at, signal in signals {
    invariant levels
      == if at <= wanted {
        on_channel(signals[..at], signals[wanted].channel)
      } else {
        on_channel(signals[..wanted], signals[wanted].channel)
          + on_channel(signals[wanted + 1..at], signals[wanted].channel)
      }

    if at != wanted and signal.channel == signals[wanted].channel { levels.push(signal.level) }
  }

  levels
}

// One signal over its interference and the noise, in decibels.
pub fn ratio_for(signals: [Signal], at: Size, noise: Level) -> F64 {
  require at < signals.size
  claim never panics except [math_is_broken]
  claim -1e14 <= result <= 1e14
  claim result == ratio_of_one(signals, at, noise)
  claim is_no_better(result, signals, at, noise)

  signal = signals[at]
  var unwanted = interference(signals, at)
  unwanted.push(noise)
  own = decibels.from_units(signal.level) - decibels.combine(unwanted)
  prove every other, rival in signals {
    if other != at and rival.channel == signal.channel { unwanted.has(rival.level) }
  }

  prove every level in unwanted {
    own <= decibels.from_units(signal.level) - decibels.from_units(level)
  }

  own
}

// The strongest signal over its interference and the noise, in decibels. If several are strongest,
// a receiver might choose any of them, so this is the worst of their ratios.
pub fn ratio(signals: [Signal], noise: Level) -> F64 {
  require not signals.is_empty()
  claim never panics except [math_is_broken]
  claim -1e14 <= result <= 1e14
  claim is_ratio(result, signals, noise)

  // A spot never looks better than the noise alone, or any one rival, would leave it.
  claim every at in 0..signals.size {
    if is_strongest(signals, at) { is_no_better(result, signals, at, noise) }
  }

  strongest = signals.max_by(signal => signal.level) else panic("there's at least one signal")
  var worst = F64.infinity()
  for at, signal in signals {
    invariant worst == F64.infinity() or -1e14 <= worst <= 1e14
    invariant if signals[..at].any(done => done.level >= strongest.level) { worst <= 1e14 }
    invariant worst == F64.infinity() or any done in 0..at {
      is_strongest(signals, done) and worst == ratio_of_one(signals, done, noise)
    }

    invariant every done in 0..at {
      if is_strongest(signals, done) { worst <= ratio_of_one(signals, done, noise) }
    }

    invariant every done in 0..at {
      if is_strongest(signals, done) { is_no_better(worst, signals, done, noise) }
    }

    if signal.level < strongest.level { continue }
    own = ratio_for(signals, at, noise)
    prove is_strongest(signals, at)
    worst = min(worst, own)
  }

  worst
}

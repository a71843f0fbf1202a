// Which spots are usable, and which transmitter each one is counted under.
import parallel
import ./decibels { Level }
import ./plans { Plan }
import ./radio { Signal }

part proofs/coverage

// Whether the map would show the spot at or above the threshold.
pub fn is_usable(signals: [Signal], noise: Level, threshold: Level) -> Bool {
  require not signals.is_empty()

  shown = decibels.hundredths(radio.ratio(signals, noise))
  i128(shown) * decibels.units_per_hundredth >= threshold
}

// In a tie, the least of these gets the spot.
fn rank(signals: [Signal], at: Size, noise: Level) -> (Int, Size) {
  require at < signals.size
  claim result.1 == at

  (decibels.hundredths(radio.ratio_for(signals, at, noise)), at)
}

// The signal that a spot is counted under.
fn server_of(signals: [Signal], noise: Level) -> Size {
  require not signals.is_empty()
  claim radio.is_strongest(signals, result)
  claim every other in 0..signals.size {
    if radio.is_strongest(signals, other) {
      rank(signals, result, noise) <= rank(signals, other, noise)
    }
  }

  strongest = signals.max_by(signal => signal.level) else panic("there's at least one signal")
  var tied = List<(Int, Size)>()
  for at, signal in signals {
    invariant every (_, done) in tied { radio.is_strongest(signals, done) }
    invariant every entry in tied { entry == rank(signals, entry.1, noise) }
    invariant every done in 0..at {
      if radio.is_strongest(signals, done) { tied.has(rank(signals, done, noise)) }
    }

    if signal.level < strongest.level { continue }
    tied.push(rank(signals, at, noise))
  }

  (_, server) = tied.min() else panic("one signal is strongest")
  server
}

type Quality = usable | weak | jammed

data Verdict { server: Size, quality: Quality }

fn judge(signals: [Signal], noise: Level, threshold: Level) -> Verdict {
  require not signals.is_empty()

  server = server_of(signals, noise)
  if is_usable(signals, noise, threshold) { return Verdict { server, quality: :usable } }
  is_usable_alone = is_usable([signals[server]], noise, threshold)
  Verdict { server, quality: if is_usable_alone { :jammed } else { :weak } }
}

// Whether the map shows the spot with this number at or above the threshold.
pub spec fn shows_usable(plan: Plan, index: Int) -> Bool {
  0 <= index < plan.grid.size()
    and plan.ratio_at(plan.grid.spot(index)) returns _
    and decibels.hundredths(plan.ratio_at(plan.grid.spot(index))) * 10_000 >= plan.threshold
}

pub spec fn usable_among(plan: Plan, spots: Int) -> Int {
  range_list(0, spots).sum(index => if shows_usable(plan, index) { 1 } else { 0 })
}

fn verdict_at(plan: Plan, index: i128) -> Verdict {
  require 0 <= index < plan.grid.size()
  claim (result.quality == :usable) == shows_usable(plan, index)

  judge(plan.signals_at(plan.grid.spot(index)), plan.noise, plan.threshold)
}

pub data Counts { usable: Int = 0, weak: Int = 0, jammed: Int = 0 }

pub fn Counts.spots(self) -> Int { @usable + @weak + @jammed }

fn Counts.add(edit self, quality: Quality) {
  match quality {
    :usable => @usable += 1
    :weak => @weak += 1
    :jammed => @jammed += 1
  }
}

// The counts of each transmitter, in the plan's order, and of the whole floor.
pub data Coverage { served: List<Counts>, all: Counts }

spec fn add_up_to(rows: [Counts], all: Counts) -> Bool {
  rows.sum(row => row.usable) == all.usable
    and rows.sum(row => row.weak) == all.weak
    and rows.sum(row => row.jammed) == all.jammed
}

// How many spots are worked out together, on all cores.
const batch_size = 16_384

pub fn measure(plan: Plan) -> Coverage {
  // Every spot is counted once, and the usable ones are those that the map shows as such.
  claim result.all.usable + result.all.weak + result.all.jammed == plan.grid.size()
  claim result.all.usable == usable_among(plan, plan.grid.size())
  claim result.served.size == plan.transmitters.size and add_up_to(result.served, result.all)

  // Each row counts just the spots that are judged to be that transmitter's.
  claim are_rows(result.served, plan, plan.grid.size())

  var served = List.filled(plan.transmitters.size, Counts {}), all = Counts {}
  var done: i128 = 0
  while done < plan.grid.size() {
    invariant all.usable + all.weak + all.jammed == done and 0 <= done <= plan.grid.size()
    invariant all.usable == usable_among(plan, done)
    invariant served.size == plan.transmitters.size and add_up_to(served, all)
    invariant are_rows(served, plan, done)

    count = Int(min(plan.grid.size() - done, batch_size))
    verdicts = parallel.filled_by(count, at => verdict_at(plan, done + at))
    for at, verdict in verdicts {
      invariant all.usable + all.weak + all.jammed == done + at
      invariant all.usable == usable_among(plan, done + at)
      invariant served.size == plan.transmitters.size and add_up_to(served, all)
      invariant are_rows(served, plan, done + at)

      served[verdict.server].add(verdict.quality)
      all.add(verdict.quality)
    }

    done += count
  }

  Coverage { served, all }
}

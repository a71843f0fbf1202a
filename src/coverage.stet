// Which spots are usable, and which transmitter each one is counted under.
import parallel
import ./decibels { Level }
import ./geometry { Point }
import ./plans { Plan }
import ./radio { Signal }

// Whether the map would show the spot at or above the threshold.
pub fn is_usable(signals: [Signal], noise: Level, threshold: Level) -> Bool {
  require not signals.is_empty()

  shown = decibels.hundredths(radio.ratio(signals, noise))
  i128(shown) * decibels.units_per_hundredth >= threshold
}

// Of the strongest signals, the first whose rounded ratio is the worst, and so the one on the map.
fn server_of(signals: [Signal], noise: Level) -> Size {
  require not signals.is_empty()

  shown = decibels.hundredths(radio.ratio(signals, noise))
  strongest = signals.max_by(signal => signal.level) else panic("there's at least one signal")
  for at, signal in signals {
    if signal.level < strongest.level { continue }
    if decibels.hundredths(radio.ratio_for(signals, at, noise)) == shown { return at }
  }

  panic("a spot's ratio is that of a strongest signal")
}

type Quality = usable | weak | jammed

data Verdict { server: Size, quality: Quality }

fn judge(signals: [Signal], noise: Level, threshold: Level) -> Verdict {
  require not signals.is_empty()

  server = server_of(signals, noise)
  if is_usable(signals, noise, threshold) { return Verdict { server, quality: :usable } }
  is_usable_alone = is_usable([signals[server]], noise, threshold)
  Verdict { server, quality: if is_usable_alone { :jammed } else { :weak } }
}

fn verdict_at(plan: Plan, spot: Point) -> Verdict {
  judge(plan.signals_at(spot), plan.noise, plan.threshold)
}

pub data Counts { usable: Int = 0, weak: Int = 0, jammed: Int = 0 }

pub fn Counts.spots(self) -> Int { @usable + @weak + @jammed }

fn Counts.add(edit self, quality: Quality) {
  match quality {
    :usable => @usable += 1
    :weak => @weak += 1
    :jammed => @jammed += 1
  }
}

// The counts of each transmitter, in the plan's order, and of the whole floor.
pub data Coverage { served: List<Counts>, all: Counts }

// How many spots are worked out together, on all cores.
const batch_size = 16_384

pub fn measure(plan: Plan) -> Coverage {
  var served = List.filled(plan.transmitters.size, Counts {}), all = Counts {}
  var done: i128 = 0
  while done < plan.grid.size() {
    count = Int(min(plan.grid.size() - done, batch_size))
    for verdict in parallel.filled_by(count, at => verdict_at(plan, plan.grid.spot(done + at))) {
      served[verdict.server].add(verdict.quality)
      all.add(verdict.quality)
    }

    done += count
  }

  Coverage { served, all }
}

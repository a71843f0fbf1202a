// What reaches each spot from each transmitter. That doesn't depend on the channels, so the rays
// are traced just once, however many choices of channels are then tried.
import parallel
import ./coverage
import ./decibels { Level, Received }
import ./plan_file { Mistake }
import ./plans { Plan }
import ./radio { Channel, Signal }

// Spots times transmitters.
const max_levels = 20_000_000

pub data Survey {
  spots: Size,
  levels: List<List<Received>>,  // by transmitter, and then by spot
  noise: Level,
  threshold: Level,
}

fn count_spots(plan: Plan) -> Size {
  if plan.grid.size() > max_levels / plan.transmitters.size {
    excess = "spots times transmitters come to over {max_levels.with_commas()}"
    fail Mistake { message: "the plan's {excess}, so use a larger step to choose channels" }
  }

  Size(plan.grid.size())
}

pub fn Survey.of(plan: Plan) -> Survey {
  spots = count_spots(plan)
  levels = parallel.map(plan.transmitters, transmitter => {
    parallel.filled_by(spots, spot => plan.signal(transmitter, plan.grid.spot(spot)).level)
  })

  Survey { spots, levels, noise: plan.noise, threshold: plan.threshold }
}

// There are several in a tie.
pub fn Survey.strongest_at(self, spot: Int) -> List<Size> {
  loudest = @levels.max_by(levels => levels[spot]) else panic("there's at least one transmitter")
  var strongest = List<Size>()
  for transmitter, levels in @levels {
    if levels[spot] == loudest[spot] { strongest.push(transmitter) }
  }

  strongest
}

pub fn Survey.is_usable(self, spot: Int, channels: [Channel]) -> Bool {
  signals =
    List.filled_by(@levels.size, at => Signal { level: @levels[at][spot], channel: channels[at] })
  coverage.is_usable(signals, @noise, @threshold)
}

pub fn Survey.count_usable(self, channels: [Channel]) -> Int {
  parallel.filled_by(@spots, spot => @is_usable(spot, channels)).count(is_usable => is_usable)
}

// What reaches each spot from each transmitter. That doesn't depend on the channels, so the rays
// are traced just once, however many choices of channels are then tried.
import parallel
import ./coverage
import ./decibels { Level, Received }
import ./mistakes { Mistake }
import ./plans { Plan, Transmitter, can_be_mapped, is_retuned }
import ./radio { Channel, Signal }

part proofs/surveys

// Spots times transmitters.
const max_levels = 20_000_000

pub data Survey {
  spots: Size,
  levels: List<List<Received>>,  // by transmitter, and then by spot
  noise: Level,
  threshold: Level,
}

fn count_spots(plan: Plan) -> Size {
  if plan.grid.size() > max_levels / plan.transmitters.size {
    excess = "spots times transmitters come to over {max_levels.with_commas()}"
    fail Mistake { message: "the plan's {excess}, so use a larger step to choose channels" }
  }

  Size(plan.grid.size())
}

fn levels_from(transmitter: Transmitter, plan: Plan, spots: Size) -> List<Received> {
  require spots == plan.grid.size()

  parallel.filled_by(spots, spot => plan.signal(transmitter, plan.grid.spot(spot)).level)
}

pub spec fn is_survey_of(survey: Survey, plan: Plan) -> Bool {
  survey.spots == plan.grid.size()
    and survey.noise == plan.noise
    and survey.threshold == plan.threshold
    and survey.levels.size == plan.transmitters.size
    and every at, levels in survey.levels {
      levels.size == survey.spots and every spot, level in levels {
        plan.signal(plan.transmitters[at], plan.grid.spot(spot)) returns _
          and plan.signal(plan.transmitters[at], plan.grid.spot(spot)).level == level
      }
    }
}

pub fn Survey.of(plan: Plan) -> Survey {
  claim fails == (plan.grid.size() * plan.transmitters.size > 20_000_000)
  claim if succeeds { is_survey_of(result, plan) }

  spots = count_spots(plan)
  levels = parallel.map(plan.transmitters, transmitter => levels_from(transmitter, plan, spots))
  Survey { spots, levels, noise: plan.noise, threshold: plan.threshold }
}

// There are several in a tie.
pub fn Survey.strongest_at(self, spot: Int) -> List<Size> {
  loudest = @levels.max_by(levels => levels[spot]) else panic("there's at least one transmitter")
  var strongest = List<Size>()
  for transmitter, levels in @levels {
    if levels[spot] == loudest[spot] { strongest.push(transmitter) }
  }

  strongest
}

fn Survey.signals(self, spot: Int, channels: [Channel]) -> List<Signal> {
  List.filled_by(@levels.size, at => Signal { level: @levels[at][spot], channel: channels[at] })
}

pub fn Survey.is_usable(self, spot: Int, channels: [Channel]) -> Bool {
  coverage.is_usable(@signals(spot, channels), @noise, @threshold)
}

pub fn Survey.count_usable(self, channels: [Channel]) -> Int {
  claim is_count(result, self, channels)

  parallel.filled_by(@spots, spot => @is_usable(spot, channels)).count(is_usable => is_usable)
}

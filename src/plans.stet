// A floor plan, and the ratio that it gives at any spot.
import ./decibels { Level }
import ./geometry { Coordinate, Point, Segment }
import ./radio { Channel, PathLoss, Signal }
import ./walls { Wall }

pub data Transmitter { spot: Point, power: Level, channel: Channel }

pub type Step = Coordinate where it > 0

// The coordinates that are sampled: `low`, and each step after it that doesn't pass `high`.
pub data Axis { low: Coordinate, high: Coordinate, step: Step } where low <= high

pub fn Axis.count(self) -> Int { (@high - @low) / @step + 1 }

pub fn Axis.at(self, index: Int) -> Coordinate {
  require 0 <= index < @count()

  @low + index * @step
}

pub data Grid { x: Axis, y: Axis }

pub data Plan {
  grid: Grid,
  noise: Level,
  path_loss: PathLoss,
  transmitters: List<Transmitter>,
  walls: List<Wall>,
} where not transmitters.is_empty()

fn Plan.signal(self, transmitter: Transmitter, spot: Point) -> Signal {
  ray = Segment { from: transmitter.spot, to: spot }
  loss = @path_loss.over(ray.length_in_meters()) + walls.loss_along(ray, @walls)
  Signal { level: transmitter.power - loss, channel: transmitter.channel }
}

// The signal-to-interference ratio, in decibels.
pub fn Plan.ratio_at(self, spot: Point) -> F64 {
  radio.ratio(@transmitters.map(transmitter => @signal(transmitter, spot)), @noise)
}

// Reordering the walls, or listing one twice, changes no spot's ratio.
pub proof fn wall_order_is_ignored(plan: Plan, other: Plan, spot: Point) {
  require identical(other, Plan { ..plan, walls: other.walls })
  require every wall in plan.walls { other.walls.has(wall) }
  require every wall in other.walls { plan.walls.has(wall) }
  require every transmitter in plan.transmitters { plan.signal(transmitter, spot) returns _ }
  require every transmitter in plan.transmitters { other.signal(transmitter, spot) returns _ }
  claim if plan.ratio_at(spot) returns before and other.ratio_at(spot) returns after {
    identical(before, after)
  }

  prove every transmitter in plan.transmitters {
    plan.signal(transmitter, spot) == other.signal(transmitter, spot)
  } by {
    walls.order_is_ignored(plan.walls, other.walls, Segment { from: transmitter.spot, to: spot })
  }

  prove plan.transmitters.map(transmitter => plan.signal(transmitter, spot))
    == other.transmitters.map(transmitter => other.signal(transmitter, spot))
}

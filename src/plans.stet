// A floor plan, and the ratio that it gives at any spot.
import ./decibels { Level, math_is_broken }
import ./geometry { Coordinate, Point, Segment }
import ./radio { Channel, PathLoss, Signal }
import ./walls { Piece, max_pieces }

part proofs/plans

pub data Transmitter { spot: Point, power: Level, channel: Channel, is_fixed: Bool = false }

pub const picometers_per_micrometer = 1_000_000

// A step is in picometers, since any error in it is added again for each spot.
pub type Step = Int
  where picometers_per_micrometer <= it <= geometry.max_coordinate * picometers_per_micrometer

// The coordinates that are sampled: `low`, and each step after it that doesn't pass `high` once
// it's rounded to a micrometer.
pub data Axis { low: Coordinate, high: Coordinate, step: Step } where low <= high

const half_micrometer = picometers_per_micrometer / 2

pub fn Axis.count(self) -> Int {
  // Only the last sample has no room for another after it.
  spec room = (@high - @low) * picometers_per_micrometer + half_micrometer
  claim (result - 1) * @step < room <= result * @step

  ((@high - @low) * picometers_per_micrometer + half_micrometer - 1) / @step + 1
}

pub fn Axis.at(self, index: Int) -> Coordinate {
  proved require 0 <= index < @count()
  claim never panics

  // However far along a sample is, it's within half a micrometer of its place.
  spec place = @low * picometers_per_micrometer + index * @step
  claim (result * picometers_per_micrometer - place).abs() <= half_micrometer

  // The samples stay inside the area.
  claim @low <= result <= @high

  @low + (index * @step + half_micrometer) / picometers_per_micrometer
}

pub data Grid { x: Axis, y: Axis }

// The finest grid has more spots than an Int can count.
pub fn Grid.size(self) -> i128 { i128(@x.count()) * @y.count() }

// The spots are numbered row by row.
pub fn Grid.spot(self, index: i128) -> Point {
  proved require 0 <= index < @size()

  Point { x: @x.at(Int(index % @x.count())), y: @y.at(Int(index / @x.count())) }
}

pub const default_threshold = 20 * decibels.units_per_decibel

pub data Plan {
  grid: Grid,
  noise: Level,
  threshold: Level = default_threshold,  // the least ratio that's usable
  path_loss: PathLoss,
  transmitters: List<Transmitter>,
  pieces: List<Piece>,  // the walls, with each opening cut out and drawn in its gap
} where not transmitters.is_empty() and pieces.size <= max_pieces

pub fn Plan.channels(self) -> List<Channel> {
  @transmitters.map(transmitter => transmitter.channel)
}

pub fn Plan.with_channels(self, channels: [Channel]) -> Plan {
  require channels.size == @transmitters.size
  claim is_retuned(result, self, channels)

  transmitters =
    List.filled_by(channels.size, at => Transmitter { ..@transmitters[at], channel: channels[at] })
  Plan { ..self, transmitters }
}

pub fn Plan.signal(self, transmitter: Transmitter, spot: Point) -> Signal {
  claim never panics except [math_is_broken]

  spec path = Segment { from: transmitter.spot, to: spot }
  claim result.channel == transmitter.channel
  claim result.level + @path_loss.over(path.length_in_meters()) + walls.loss_along(path, @pieces)
    == transmitter.power

  ray = Segment { from: transmitter.spot, to: spot }
  loss = @path_loss.over(ray.length_in_meters()) + walls.loss_along(ray, @pieces)
  Signal { level: transmitter.power - loss, channel: transmitter.channel }
}

pub fn Plan.signals_at(self, spot: Point) -> List<Signal> {
  @transmitters.map(transmitter => @signal(transmitter, spot))
}

// The signal-to-interference ratio, in decibels.
pub fn Plan.ratio_at(self, spot: Point) -> F64 {
  // Every plan gets a finite ratio at every spot.
  claim never panics except [math_is_broken]
  claim terminates
  claim -1e14 <= result <= 1e14

  // It's the ratio of one signal from each transmitter, against the plan's noise.
  claim radio.is_ratio(result, @transmitters.map(each_one => @signal(each_one, spot)), @noise)

  radio.ratio(@signals_at(spot), @noise)
}

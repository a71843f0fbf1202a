// Reads the text of a floor plan. README.md describes the format.
import ./decibels { Level, Loss }
import ./geometry { Coordinate, Point, Segment }
import ./mistakes { Mistake, mistake_on }
import ./openings { Opening }
import ./plan_lines
import ./plans { Axis, Grid, Plan, Step, Transmitter }
import ./radio { Channel, PathLoss }
import ./walls { Piece, Wall, max_pieces }

table Keyword | word: Str         | operands: Str {
  grid        | "grid"            | "X1 Y1 X2 Y2 STEP"
  noise       | "noise"           | "DBM"
  loss_at_1m  | "loss-at-1m"      | "DB"
  per_decade  | "loss-per-decade" | "DB"
  transmitter | "transmitter"     | "X Y DBM CHANNEL [fixed]"
  wall        | "wall"            | "X1 Y1 X2 Y2 DB"
  opening     | "opening"         | "X1 Y1 X2 Y2 DB"
  usable      | "usable"          | "DB"
}

// A number of meters or decibels, in millionths. Its range is tested before any rounding.
fn read_unrounded(word: Str, what: Str, low: Int, high: Int) -> F64 {
  claim never panics
  claim if succeeds { F64(low) <= result <= F64(high) }

  number = word.to_float() else fail Mistake { message: "{what} must be a number, not '{word}'" }
  millionths = number * 1e6
  if not (F64(low) <= millionths <= F64(high)) {
    range = "{(F64(low) / 1e6).without_exponent()} to {(F64(high) / 1e6).without_exponent()}"
    fail Mistake { message: "{what} must be from {range}, not {word}" }
  }

  millionths
}

fn read_millionths(word: Str, what: Str, low: Int, high: Int) -> Int {
  require -geometry.max_coordinate <= low <= high <= geometry.max_coordinate
  claim never panics
  claim if succeeds { low <= result <= high }

  millionths = read_unrounded(word, what, low, high)
  prove -2e12 <= millionths <= 2e12
  millionths.round().to_int() else panic("a number in range is finite")
}

fn read_coordinate(word: Str) -> Coordinate {
  read_millionths(word, "a coordinate", -geometry.max_coordinate, geometry.max_coordinate)
}

fn read_step(word: Str) -> Step {
  micrometers = read_unrounded(word, "the step", 1, geometry.max_coordinate)
  picometers = micrometers * F64(plans.picometers_per_micrometer)
  picometers.round().to_int() else panic("a number in range is finite")
}

fn read_level(word: Str, what: Str = "a power") -> Level {
  read_millionths(word, what, -decibels.max_level, decibels.max_level)
}

fn read_loss(word: Str) -> Loss { read_millionths(word, "a loss", 0, decibels.max_level) }

fn read_channel(word: Str) -> Channel {
  word.parse_digits(10) else fail Mistake { message: "'{word}' isn't a channel number" }
}

fn read_point(x: Str, y: Str) -> Point { Point { x: read_coordinate(x), y: read_coordinate(y) } }

fn read_segment(x1: Str, y1: Str, x2: Str, y2: Str) -> Segment {
  Segment { from: read_point(x1, y1), to: read_point(x2, y2) }
}

fn grid_between(a: Point, b: Point, step: Step) -> Grid {
  Grid {
    x: Axis { low: min(a.x, b.x), high: max(a.x, b.x), step },
    y: Axis { low: min(a.y, b.y), high: max(a.y, b.y), step },
  }
}

// Its wall may come on a later line, so it can't be checked until they've all been read.
data OpeningLine { opening: Opening, line_number: Int }

// One of a line's words, of which the keyword is number 0.
pub data WordPlace { line_number: Int, index: Size }

// A plan, and where each of its transmitters' channels was read from.
pub data Parsed { plan: Plan, channel_words: List<WordPlace> }

// What the lines so far have said.
type Draft {
  grid: Grid? = none,
  noise: Level? = none,
  threshold: Level? = none,
  at_one_meter: Loss? = none,
  per_decade: Loss? = none,
  transmitters: List<Transmitter> = [],
  channel_words: List<WordPlace> = [],
  walls: List<Wall> = [],
  openings: List<OpeningLine> = [],
}

fn set_once<T>(edit setting: T?, take value: T, keyword: Keyword) {
  if setting is not none {
    fail Mistake { message: "there's already a {keyword.word} line" }
  }

  setting = value
}

fn Draft.add(edit self, keyword: Keyword, operands: [Str], line_number: Int) {
  match (keyword, operands) {
    (:grid, [x1, y1, x2, y2, step]) => {
      grid = grid_between(read_point(x1, y1), read_point(x2, y2), read_step(step))
      set_once(edit @grid, grid, keyword)
    }
    (:noise, [level]) => set_once(edit @noise, read_level(level), keyword)
    (:usable, [ratio]) => set_once(edit @threshold, read_level(ratio, "a ratio"), keyword)
    (:loss_at_1m, [loss]) => set_once(edit @at_one_meter, read_loss(loss), keyword)
    (:per_decade, [loss]) => set_once(edit @per_decade, read_loss(loss), keyword)
    (:transmitter, [x, y, power, channel] | [x, y, power, channel, "fixed"]) => {
      @transmitters.push(Transmitter {
        spot: read_point(x, y),
        power: read_level(power),
        channel: read_channel(channel),
        is_fixed: operands.size == 5,
      })

      @channel_words.push(WordPlace { line_number, index: 4 })
    }
    (:wall, [x1, y1, x2, y2, loss]) => {
      @walls.push(Wall { line: read_segment(x1, y1, x2, y2), loss: read_loss(loss) })
    }
    (:opening, [x1, y1, x2, y2, loss]) => {
      opening = Opening { line: read_segment(x1, y1, x2, y2), loss: read_loss(loss) }
      if opening.line.from.is_close_to(opening.line.to) {
        fail Mistake { message: "the opening has no length" }
      }

      @openings.push(OpeningLine { opening, line_number })
    }
    else => fail Mistake { message: "expected '{keyword.word} {keyword.operands}'" }
  }
}

fn Draft.add_line(edit self, item: Str, line_number: Int) {
  words = item.words().list()
  first = words.first() else return
  keyword = Keyword.all.first_where(known => known.word == first) else {
    choices = Keyword.all.map(known => known.word).join(", ")
    fail Mistake { message: "'{first}' isn't one of {choices}" }
  }

  @add(keyword, words[1..], line_number)
}

fn missing(keyword: Keyword) -> Mistake {
  Mistake { message: "the plan needs a line '{keyword.word} {keyword.operands}'" }
}

type PieceCount = Int where 0 <= it <= max_pieces

// Only tests pass a limit, since a plan that reaches the real one takes tens of gigabytes.
fn Draft.finish(take self, piece_limit: PieceCount = max_pieces) -> Parsed {
  pieces = openings.open_walls(@walls, @openings.map(one => one.opening)) catch stray {
    fail mistake_on(@openings[stray.index].line_number, "the opening doesn't lie along a wall")
  }

  grid = @grid else fail missing(:grid)
  noise = @noise else fail missing(:noise)
  at_one_meter = @at_one_meter else fail missing(:loss_at_1m)
  per_decade = @per_decade else fail missing(:per_decade)
  if @transmitters.is_empty() { fail missing(:transmitter) }
  if pieces.size > piece_limit {
    fail Mistake { message: "the plan has more than {piece_limit.with_commas()} walls" }
  }

  path_loss = PathLoss { at_one_meter, per_decade }
  threshold = @threshold else plans.default_threshold
  plan = Plan { grid, noise, threshold, path_loss, transmitters: @transmitters, pieces }
  Parsed { plan, channel_words: @channel_words }
}

// Bytes that aren't UTF-8 do no harm in a comment, and are a mistake anywhere else.
pub fn parse(contents: [u8]) -> Parsed {
  claim never panics
  claim terminates

  // A mistake that's found in any line is never passed over.
  claim if succeeds { Draft.add_line never failed and Draft.add never failed }

  var draft = Draft {}
  for index, line in plan_lines.split(contents) {
    line_number = index + 1
    draft.add_line(line.item.utf8_lossy(), line_number) catch mistake {
      fail mistake_on(line_number, mistake.message)
    }
  }

  draft.finish()
}

// Draws small plans for tests. They go through the reader, which joins walls and cuts openings.
import random
import ./geometry { Segment }
import ./openings { Opening }
import ./plan_file
import ./plans { Plan }
import ./walls { Piece, Wall }

pub fn plan_of(contents: [u8]) -> Plan { plan_file.parse(contents).plan }

// The pieces of a plan that has these lines, and the least else that it needs.
pub fn read_pieces(lines: [Text]) -> List<Piece> {
  start = "grid 0 0 0 0 1\nnoise 0\nloss-at-1m 0\nloss-per-decade 0\ntransmitter 0 0 0 1"
  plan_of("{start}\n{lines.join("\n")}").pieces
}

pub data Sketch { walls: List<Wall>, openings: List<Opening> = [] }

fn line_of(keyword: Str, line: Segment, loss: Int) -> Text {
  numbers = [Int(line.from.x), line.from.y, line.to.x, line.to.y, loss]
  "{keyword} {numbers.map(millionths => "{millionths}e-6").join(" ")}"
}

pub fn Sketch.lines(self) -> List<Text> {
  @walls.map(wall => line_of("wall", wall.line, wall.loss))
    + @openings.map(opening => line_of("opening", opening.line, opening.loss))
}

pub fn Sketch.read(self) -> List<Piece> { read_pieces(@lines()) }

pub fn Sketch.is_accepted(self) -> Bool {
  _ = @read() catch _ { return false }
  true
}

// Few places and powers make ties common.
pub fn random_plan(edit rng: random.Rng, transmitters: Int) -> Plan {
  var text = "grid 0 0 8 {rng.below(5)} 2\nnoise {rng.between(-90, -50)}\nloss-at-1m 40\n"
  text.add("loss-per-decade {[0, 20, 35, 35][rng.below(4)]}\nusable {rng.between(-4, 16)}\n")
  for _ in 0..transmitters {
    channel = [1, 1, 1, 6, 6, 11, 9][rng.below(7)]
    text.add("transmitter {rng.below(9)} {rng.below(3)} {[0, 0, 4][rng.below(3)]} {channel}")
    text.add(if rng.chance(0.25) { " fixed\n" } else { "\n" })
  }

  for _ in 0..rng.below(4) {
    text.add("wall {rng.below(9)} -1 {rng.below(9)} {rng.below(6)} {rng.below(12)}\n")
  }

  plan_of(text)
}

// Undoes the redrawing of walls. Whether a wall runs along an opening, and whether a stub is left
// beside one, both depend on where it ends, so the answer would otherwise depend on the joints.
import ./geometry { Point, Segment }
import ./walls { Wall }

// A line without ends. Every segment that's exactly on it, and runs the same way, has the same one.
data Course { run: Int, rise: Int, offset: i128 }

fn course_of(line: Segment) -> Course? {
  (width, height) = (line.to.x - line.from.x, line.to.y - line.from.y)
  if width == 0 and height == 0 { return none }
  common = width.gcd(height)
  Course { run: width / common, rise: height / common, offset: line.offset(origin) / common }
}

const origin = Point { x: 0, y: 0 }

// Along any one line, this sorts points from one end to the other.
fn order(point: Point) -> (Int, Int) { (point.x, point.y) }

fn forward(line: Segment) -> Segment {
  if order(line.from) <= order(line.to) { line } else { Segment { from: line.to, to: line.from } }
}

// Makes one wall of any that have the same loss, and meet or overlap exactly in line. A wall with
// no length blocks nothing, and is left out.
pub fn join(walls: [Wall]) -> List<Wall> {
  sections = walls.map(wall => Wall { ..wall, line: forward(wall.line) })
  var joined = List<Wall>()
  for (course, _), group in sections.group_by(section => (course_of(section.line), section.loss)) {
    if course is not none { joined.append(join_in_line(group)) }
  }

  joined
}

fn join_in_line(sections: [Wall]) -> List<Wall> {
  var joined = List<Wall>()
  for section in sections.sorted_by(section => order(section.line.from)) {
    if edit joined.last() is some(last) and order(section.line.from) <= order(last.line.to) {
      if order(section.line.to) > order(last.line.to) { last.line.to = section.line.to }
    } else {
      joined.push(section)
    }
  }

  joined
}

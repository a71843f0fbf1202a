part of walls

spec fn exact_position(right: Place, left: Place, offset: Int) -> Int {
  if left.offset <= right.offset { return right.position }
  shift = (offset - right.offset) * (left.position - right.position)
  right.position + shift.floor_div(left.offset - right.offset)
}

pub spec fn blocks(wall: Wall, ray: Segment, at: Int, loss: Int) -> Bool {
  wall.touch(ray) is some(touch) and touch.start <= at < touch.end and touch.loss == loss
}

spec fn blocks_no_more(a: [Wall], b: [Wall], ray: Segment) -> Bool {
  every wall in a {
    if wall.touch(ray) is some(touch) {
      every at in touch.start..touch.end {
        any other in b { blocks(other, ray, at, touch.loss) }
      }
    }
  }
}

proof fn touches_are_within(a: [Wall], b: [Wall], ray: Segment) {
  require blocks_no_more(a, b, ray)
  claim crossings.is_within(
    a.filter_map(wall => wall.touch(ray)),
    b.filter_map(wall => wall.touch(ray)),
    Int.max_value(),
  )
}

proof fn same_blocks_same_loss(a: [Wall], b: [Wall], ray: Segment) {
  require blocks_no_more(a, b, ray), blocks_no_more(b, a, ray)
  claim loss_along(ray, a) == loss_along(ray, b)

  touches_are_within(a, b, ray)
  touches_are_within(b, a, ray)
  crossings.same_cover_same_cost(
    a.filter_map(wall => wall.touch(ray)),
    b.filter_map(wall => wall.touch(ray)),
    Int.max_value(),
  )
}

pub proof fn order_is_ignored(a: [Wall], b: [Wall], ray: Segment) {
  require every wall in a { b.has(wall) }, every wall in b { a.has(wall) }
  claim loss_along(ray, a) == loss_along(ray, b)

  same_blocks_same_loss(a, b, ray)
}

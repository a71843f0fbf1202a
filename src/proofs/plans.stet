part of plans

// `other` is the plan with its transmitters on these channels.
pub spec fn is_retuned(other: Plan, plan: Plan, channels: [Channel]) -> Bool {
  identical(other, Plan { ..plan, transmitters: other.transmitters })
    and other.transmitters.size == plan.transmitters.size == channels.size
    and every at, transmitter in plan.transmitters {
      other.transmitters[at] == Transmitter { ..transmitter, channel: channels[at] }
    }
}

// The signals at every spot can be worked out, as they can unless log10 gives an impossible answer.
pub spec fn can_be_mapped(plan: Plan) -> Bool {
  every spot in 0..plan.grid.size() { plan.signals_at(plan.grid.spot(spot)) returns _ }
}

// The plans differ only in their walls, and each signal at the spot can be worked out in both.
pub spec fn are_comparable(plan: Plan, other: Plan, spot: Point) -> Bool {
  identical(other, Plan { ..plan, pieces: other.pieces })
    and every transmitter in plan.transmitters {
      plan.signal(transmitter, spot) returns _ and other.signal(transmitter, spot) returns _
    }
}

pub spec fn have_same_signals(plan: Plan, other: Plan, spot: Point) -> Bool {
  are_comparable(plan, other, spot) and every transmitter in plan.transmitters {
    plan.signal(transmitter, spot) == other.signal(transmitter, spot)
  }
}

// By the next two lemmas, a plan is alike with its walls reordered or redrawn.
pub spec fn are_alike(plan: Plan, other: Plan) -> Bool {
  identical(other, Plan { ..plan, pieces: other.pieces })
    and every spot in 0..plan.grid.size() { have_same_signals(plan, other, plan.grid.spot(spot)) }
}

// Reordering the walls, or listing one twice, changes no spot's ratio.
pub proof fn wall_order_is_ignored(plan: Plan, other: Plan, spot: Point) {
  require are_comparable(plan, other, spot)
  require every piece in plan.pieces { other.pieces.has(piece) }
  require every piece in other.pieces { plan.pieces.has(piece) }
  claim if plan.ratio_at(spot) returns before and other.ratio_at(spot) returns after {
    identical(before, after)
  }

  claim have_same_signals(plan, other, spot)

  prove every transmitter in plan.transmitters {
    plan.signal(transmitter, spot) == other.signal(transmitter, spot)
  } by {
    walls.order_is_ignored(plan.pieces, other.pieces, Segment { from: transmitter.spot, to: spot })
  }
}

// Redrawing a wall as two joined sections changes no spot's ratio.
pub proof fn redrawing_is_ignored(plan: Plan, other: Plan, cut: walls.Cut, spot: Point) {
  require are_comparable(plan, other, spot), walls.is_redrawn(plan.pieces, other.pieces, cut)
  claim if plan.ratio_at(spot) returns before and other.ratio_at(spot) returns after {
    identical(before, after)
  }

  claim have_same_signals(plan, other, spot)

  prove every transmitter in plan.transmitters {
    plan.signal(transmitter, spot) == other.signal(transmitter, spot)
  } by {
    walls.cutting_is_ignored(plan.pieces, other.pieces, cut, Segment {
      from: transmitter.spot,
      to: spot,
    })
  }
}

// Each of the map's cells has a number of its own, and together they have all of the grid's
// numbers.
pub proof fn spots_are_the_cells(grid: Grid, column: Int, row: Int) {
  require 0 <= column < grid.x.count(), 0 <= row < grid.y.count()

  spec index = row * grid.x.count() + column
  claim 0 <= index < grid.size() and grid.size() == grid.x.count() * grid.y.count()
  claim grid.spot(index) == Point { x: grid.x.at(column), y: grid.y.at(row) }
}

// How the cost of a whole ray is made up of the costs of its parts.
part of crossings

// `all` has the touches of `a` and of `b`, and no others.
pub spec fn is_union(all: [Touch], a: [Touch], b: [Touch]) -> Bool {
  (every touch in all { a.has(touch) or b.has(touch) })
    and (every touch in a { all.has(touch) })
    and every touch in b { all.has(touch) }
}

proof fn cover_of_union(all: [Touch], a: [Touch], b: [Touch], at: Int) {
  require is_union(all, a, b)
  claim is_covered(all, at) == (is_covered(a, at) or is_covered(b, at))
  claim heaviest(all, at) == max(heaviest(a, at), heaviest(b, at))
}

pub proof fn a_union_costs_no_more(all: [Touch], a: [Touch], b: [Touch], at: Int) {
  require is_union(all, a, b)
  decreases at - Int.min_value() + 1
  claim paid_by(all, at) <= paid_by(a, at) + paid_by(b, at)
  claim charge_at(all, at) >= max(charge_at(a, at), charge_at(b, at))

  if at >= Int.min_value() {
    a_union_costs_no_more(all, a, b, at - 1)
    cover_of_union(all, a, b, at)
  }
}

proof fn a_gap_adds_up(all: [Touch], a: [Touch], b: [Touch], gap: Int, at: Int) {
  require is_union(all, a, b)
  require every touch in a { touch.end <= gap }, every touch in b { gap < touch.start }
  decreases at - Int.min_value() + 1
  claim paid_by(all, at) == paid_by(a, at) + paid_by(b, at)
  claim charge_at(all, at) == charge_at(a, at) + charge_at(b, at)

  if at >= Int.min_value() {
    a_gap_adds_up(all, a, b, gap, at - 1)
    cover_of_union(all, a, b, at)

    // At each step, one side of the gap has no crossing under way.
    prove if at <= gap { charge_at(b, at) == 0 } else { charge_at(a, at - 1) == 0 }
  }
}

pub proof fn one_crossing(touches: [Touch], loss: Int, at: Int) {
  require all_meet(touches), loss >= 0, every touch in touches { touch.loss <= loss }
  decreases at - Int.min_value() + 1
  claim charge_at(touches, at) <= paid_by(touches, at) <= loss
  claim every touch in touches {
    if touch.start <= at { touch.loss <= paid_by(touches, at) }
  }

  claim if every touch in touches { at < touch.start } { paid_by(touches, at) == 0 }
  claim if any touch in touches { at < touch.end } {
    paid_by(touches, at) == charge_at(touches, at)
  }

  if at >= Int.min_value() { one_crossing(touches, loss, at - 1) }
}

// A stretch of a ray, and the greatest loss in it.
pub spec data Span { start: Int, end: Int, loss: Int }

pub spec fn is_inside(touch: Touch, span: Span) -> Bool {
  span.start <= touch.start and touch.end <= span.end
}

// The touches inside the span all meet, and the greatest of their losses is the span's.
pub spec fn is_one_crossing(touches: [Touch], span: Span) -> Bool {
  (any touch in touches { is_inside(touch, span) and touch.loss == span.loss })
    and (every touch in touches {
      if is_inside(touch, span) { touch.loss <= span.loss }
    })
    and every a in touches {
      every b in touches {
        if is_inside(a, span) and is_inside(b, span) { a.start <= b.end }
      }
    }
}

pub proof fn each_span_pays_once(touches: [Touch], spans: [Span]) {
  require every j in 0..spans.size {
    every i in 0..j { spans[i].end < spans[j].start }
  }

  require every touch in touches {
    any span in spans { is_inside(touch, span) }
  }

  require every span in spans { is_one_crossing(touches, span) }
  decreases spans.size
  claim paid_by(touches, Int.max_value()) == spans.sum(span => span.loss)

  if spans.last() is some(last) {
    spec others = spans[..spans.size - 1]
    spec earlier = touches.filter(touch => not is_inside(touch, last))
    spec latest = touches.filter(touch => is_inside(touch, last))

    each_span_pays_once(earlier, others)
    one_crossing(latest, last.loss, Int.max_value())
    a_gap_adds_up(touches, earlier, latest, last.start - 1, Int.max_value())
  }
}

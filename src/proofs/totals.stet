// How the cost of a whole ray is made up of the costs of its parts.
part of crossings

// `all` has the touches of `a` and of `b`, and no others.
pub spec fn is_union(all: [Touch], a: [Touch], b: [Touch]) -> Bool {
  (every touch in all { a.has(touch) or b.has(touch) })
    and (every touch in a { all.has(touch) })
    and every touch in b { all.has(touch) }
}

pub proof fn a_union_costs_no_more(all: [Touch], a: [Touch], b: [Touch], at: Int) {
  require is_union(all, a, b)
  decreases at - Int.min_value() + 1
  claim paid_by(all, at) <= paid_by(a, at) + paid_by(b, at)

  ends_with_a_touch(all, at)
  ends_with_a_touch(a, at)
  ends_with_a_touch(b, at)
  if last_charged(all, at) is some(last) {
    a_union_costs_no_more(all, a, b, last.start - 1)
    more_never_costs_less(a, last.start - 1, a, at)
    more_never_costs_less(b, last.start - 1, b, at)
  }
}

// Touches that all meet cost the greatest of their losses.
pub proof fn one_crossing(touches: [Touch]) {
  require all_meet(touches)

  spec paid = paid_by(touches, Int.max_value())
  claim every touch in touches { touch.loss <= paid }
  claim paid == 0 or any touch in touches { touch.loss == paid }

  ends_with_a_touch(touches, Int.max_value())
  if last_charged(touches, Int.max_value()) is some(last) {
    ends_with_a_touch(touches, last.start - 1)
  }
}

// A part of a ray, and the greatest loss in it.
pub spec data Span { start: Int, end: Int, loss: Int }

pub spec fn is_inside(touch: Touch, span: Span) -> Bool {
  span.start <= touch.start and touch.end <= span.end
}

// The touches inside the span all meet, and the greatest of their losses is the span's.
pub spec fn is_one_crossing(touches: [Touch], span: Span) -> Bool {
  (any touch in touches { is_inside(touch, span) and touch.loss == span.loss })
    and (every touch in touches {
      if is_inside(touch, span) { touch.loss <= span.loss }
    })
    and every a in touches {
      every b in touches {
        if is_inside(a, span) and is_inside(b, span) { a.start <= b.end }
      }
    }
}

pub proof fn each_span_pays_once(touches: [Touch], spans: [Span]) {
  require every j in 0..spans.size {
    every i in 0..j { spans[i].end < spans[j].start }
  }

  require every touch in touches {
    any span in spans { is_inside(touch, span) }
  }

  require every span in spans { is_one_crossing(touches, span) }
  decreases spans.size
  claim paid_by(touches, Int.max_value()) == spans.sum(span => span.loss)

  if spans.last() is some(last) {
    spec others = spans[..spans.size - 1]
    spec earlier = touches.filter(touch => not is_inside(touch, last))
    spec latest = touches.filter(touch => is_inside(touch, last))

    each_span_pays_once(earlier, others)
    one_crossing(latest)
    a_union_costs_no_more(touches, earlier, latest, Int.max_value())

    // The span's dearest touch can be charged after all the earlier ones.
    ends_with_a_touch(touches, Int.max_value())
    if latest.first_where(touch => touch.loss == last.loss) is some(touch) {
      more_never_costs_less(earlier, Int.max_value(), touches, touch.start - 1)
    }
  }
}

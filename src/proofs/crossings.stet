part of crossings

// Each position up to `last` that `a` covers, `b` covers too with the same loss.
pub spec fn is_within(a: [Touch], b: [Touch], last: Int) -> Bool {
  every touch in a {
    every at in touch.start..min(touch.end, last + 1) { is_covered_by(b, at, touch.loss) }
  }
}

pub spec fn is_covered_by(touches: [Touch], at: Int, loss: Int) -> Bool {
  any touch in touches { touch.start <= at < touch.end and touch.loss == loss }
}

proof fn no_lighter(a: [Touch], b: [Touch], at: Int) {
  require is_within(a, b, at)
  claim if is_covered(a, at) { is_covered(b, at) }
  claim heaviest(a, at) <= heaviest(b, at)

  prove every touch in a {
    if touch.start <= at < touch.end { is_covered_by(b, at, touch.loss) }
  }
}

pub proof fn same_cover_same_cost(a: [Touch], b: [Touch], at: Int) {
  require is_within(a, b, at), is_within(b, a, at)
  decreases at - Int.min_value() + 1
  claim charge_at(a, at) == charge_at(b, at) and paid_by(a, at) == paid_by(b, at)

  if at >= Int.min_value() {
    same_cover_same_cost(a, b, at - 1)
    no_lighter(a, b, at)
    no_lighter(b, a, at)
  }
}

// No touch starts after `latest`, and the farthest of them ends at `reach`.
spec fn is_swept(touches: [Touch], latest: Int, reach: Int) -> Bool {
  Int.min_value() <= latest
    and (every touch in touches { touch.start <= latest and touch.end <= reach })
    and if touches.size == 0 {
      reach == Int.min_value() and latest == reach
    } else {
      latest < reach and any touch in touches { touch.end == reach }
    }
}

proof fn after_the_last_start(touches: [Touch], latest: Int, reach: Int, at: Int) {
  require is_swept(touches, latest, reach), latest <= at
  decreases at - latest
  claim paid_by(touches, at) == paid_by(touches, latest)
  claim charge_at(touches, at) == if at < reach { charge_at(touches, latest) } else { 0 }

  if at > latest { after_the_last_start(touches, latest, reach, at - 1) }
}

proof fn one_more(done: [Touch], next: Touch, latest: Int, reach: Int) {
  require is_swept(done, latest, reach), latest <= next.start

  spec charged = if next.start > reach { 0 } else { charge_at(done, latest) }
  claim is_swept(done + [next], next.start, max(reach, next.end))
  claim charge_at(done + [next], next.start) == max(charged, next.loss)
  claim paid_by(done + [next], next.start) == paid_by(done, latest) + max(next.loss - charged, 0)

  spec all = done + [next]
  same_cover_same_cost(done, all, next.start - 1)
  if latest < next.start { after_the_last_start(done, latest, reach, next.start - 1) }
}

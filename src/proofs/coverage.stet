part of coverage

spec fn is_judged(plan: Plan, index: Int, server: Int, quality: Quality) -> Bool {
  0 <= index < plan.grid.size()
    and verdict_at(plan, index) returns _
    and verdict_at(plan, index).server == server
    and verdict_at(plan, index).quality == quality
}

spec fn tally(plan: Plan, spots: Int, server: Int, quality: Quality) -> Int {
  if spots <= 0 { return 0 }
  last = if is_judged(plan, spots - 1, server, quality) { 1 } else { 0 }
  tally(plan, spots - 1, server, quality) + last
}

spec fn can_be_judged(plan: Plan, spots: Int) -> Bool {
  spots <= plan.grid.size() and every index in 0..spots { verdict_at(plan, index) returns _ }
}

spec fn are_rows(rows: [Counts], plan: Plan, spots: Int) -> Bool {
  can_be_judged(plan, spots) and every server, row in rows {
    row.usable == tally(plan, spots, server, :usable)
      and row.weak == tally(plan, spots, server, :weak)
      and row.jammed == tally(plan, spots, server, :jammed)
  }
}

proof fn verdict_is_shared(plan: Plan, other: Plan, index: Int) {
  require plans.are_alike(plan, other), 0 <= index < plan.grid.size()
  claim if verdict_at(plan, index) returns first and verdict_at(other, index) returns second {
    first == second
  }

  spot = plan.grid.spot(index)
  prove if plan.signals_at(spot) returns first and other.signals_at(spot) returns second {
    first == second
  }
}

proof fn tally_is_shared(plan: Plan, other: Plan, spots: Int, server: Int, quality: Quality) {
  require plans.are_alike(plan, other), can_be_judged(plan, spots), can_be_judged(other, spots)
  claim tally(plan, spots, server, quality) == tally(other, spots, server, quality)

  if spots > 0 {
    verdict_is_shared(plan, other, spots - 1)
    tally_is_shared(plan, other, spots - 1, server, quality)
  }
}

proof fn counts_are_shared(plan: Plan, other: Plan, first: [Counts], second: [Counts]) {
  require plans.are_alike(plan, other), first.size == second.size
  require are_rows(first, plan, plan.grid.size()), are_rows(second, other, other.grid.size())
  claim first == second

  prove every server, row in first { row == second[server] } by {
    tally_is_shared(plan, other, plan.grid.size(), server, :usable)
    tally_is_shared(plan, other, plan.grid.size(), server, :weak)
    tally_is_shared(plan, other, plan.grid.size(), server, :jammed)
  }
}

// Reordering or redrawing the walls changes none of the report's counts.
pub proof fn alike_plans_get_one_report(plan: Plan, other: Plan) {
  require plans.are_alike(plan, other)
  claim if measure(plan) returns first and measure(other) returns second { first == second }

  if measure(plan) returns first and measure(other) returns second {
    counts_are_shared(plan, other, first.served, second.served)
  }
}

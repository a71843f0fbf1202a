part of choosing

// Fixed transmitters are on their own channels, and the others are on listed ones.
spec fn is_allowed(channels: [Channel], transmitters: [Transmitter], list: ChannelList) -> Bool {
  channels.size == transmitters.size and every at, transmitter in transmitters {
    if transmitter.is_fixed {
      channels[at] == transmitter.channel
    } else {
      list.ascending.has(channels[at])
    }
  }
}

spec fn Search.permits(self, trial: [Move]) -> Bool {
  every move in trial { @free.has(move.transmitter) and @listed.has(move.channel) }
}

spec fn Search.is_on_listed(self, channels: [Channel]) -> Bool {
  every at in @free { at < channels.size and @listed.has(channels[at]) }
}

spec fn Search.may_change(self, before: [Channel], after: [Channel]) -> Bool {
  after.size == before.size and every at, channel in after {
    channel == before[at] or (@free.has(at) and @listed.has(channel))
  }
}

// With these channels in the plan, its map shows more usable spots than it did.
spec fn is_better(channels: [Channel], plan: Plan) -> Bool {
  every other: Plan {
    if is_mapped_on(channels, plan, other) { usable_in(other) > usable_in(plan) }
  }
}

spec fn is_mapped_on(channels: [Channel], plan: Plan, other: Plan) -> Bool {
  plans.is_retuned(other, plan, channels)
    and plans.can_be_mapped(plan)
    and plans.can_be_mapped(other)
}

spec fn usable_in(plan: Plan) -> Int { coverage.usable_among(plan, plan.grid.size()) }

proof fn gain_is_real(survey: Survey, plan: Plan, channels: [Channel], before: Int, after: Int) {
  require surveys.is_survey_of(survey, plan)
  require surveys.is_count(before, survey, plan.channels())
  require surveys.is_count(after, survey, channels)
  claim if after > before { is_better(channels, plan) }

  prove every other: Plan {
    if is_mapped_on(channels, plan, other) {
      before == usable_in(plan) and after == usable_in(other)
    }
  } by {
    surveys.count_is_the_maps(before, survey, plan, plan.channels(), plan)
    surveys.count_is_the_maps(after, survey, plan, channels, other)
  }
}

// Reordering or redrawing the walls doesn't change the channels that are chosen.
pub proof fn alike_plans_get_one_choice(plan: Plan, other: Plan, list: ChannelList) {
  require plans.are_alike(plan, other)
  claim if choose(plan, list) returns first and choose(other, list) returns second {
    first == second
  }

  if Survey.of(plan) returns first and Survey.of(other) returns second {
    surveys.alike_plans_share_a_survey(plan, other, first, second)
  }
}

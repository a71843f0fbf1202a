part of surveys

spec fn is_judged(survey: Survey, spot: Int, channels: [Channel]) -> Bool {
  0 <= spot < survey.spots and survey.is_usable(spot, channels) returns _
}

spec fn is_found_usable(survey: Survey, spot: Int, channels: [Channel]) -> Bool {
  is_judged(survey, spot, channels) and survey.is_usable(spot, channels)
}

pub spec fn is_count(count: Int, survey: Survey, channels: [Channel]) -> Bool {
  count == range_list(0, survey.spots)
      .sum(spot => if is_found_usable(survey, spot, channels) { 1 } else { 0 })
    and every spot in 0..survey.spots { is_judged(survey, spot, channels) }
}

proof fn spot_is_the_maps(survey: Survey, plan: Plan, channels: [Channel], other: Plan, spot: Int) {
  require is_survey_of(survey, plan), is_retuned(other, plan, channels), 0 <= spot < survey.spots
  require can_be_mapped(other), is_judged(survey, spot, channels)
  claim is_found_usable(survey, spot, channels) == coverage.shows_usable(other, spot)

  point = plan.grid.spot(spot)
  prove other.signals_at(point) returns _
  prove other.signals_at(point) == survey.signals(spot, channels)
}

// A survey counts the spots that the map would show as usable, with those channels in the plan.
pub proof fn count_is_the_maps(
  count: Int,
  survey: Survey,
  plan: Plan,
  channels: [Channel],
  other: Plan,
) {
  require is_survey_of(survey, plan), is_retuned(other, plan, channels), can_be_mapped(other)
  require is_count(count, survey, channels)
  claim count == coverage.usable_among(other, other.grid.size())

  prove every spot in 0..survey.spots {
    is_found_usable(survey, spot, channels) == coverage.shows_usable(other, spot)
  } by {
    spot_is_the_maps(survey, plan, channels, other, spot)
  }
}

pub proof fn alike_plans_share_a_survey(plan: Plan, other: Plan, first: Survey, second: Survey) {
  require plans.are_alike(plan, other), is_survey_of(first, plan), is_survey_of(second, other)
  claim first == second
}

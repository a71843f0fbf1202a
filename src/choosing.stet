// Chooses the channels that give a plan the most usable spots.
import ./channel_lists { ChannelList }
import ./coverage
import ./plans { Plan, Transmitter }
import ./radio { Channel }
import ./surveys { Survey }
import ./trials { Move, Trial }
import ./zones { Zone }

part proofs/choosing

// With more possible choices than this, they aren't all tried.
const max_choices = 100_000

data Search {
  survey: Survey,
  floor: List<Zone>,
  free: List<Size>,     // the transmitters that aren't fixed, in the plan's order
  taken: Set<Channel>,  // the channels of those that are
  listed: List<Channel>,
}

// The choices are numbered so that a lower channel for an earlier transmitter comes first.
fn Search.choice(self, number: Int) -> Trial {
  claim @permits(result)

  var moves = List<Move>(), rest = number
  for transmitter in reverse @free {
    moves.push(Move { transmitter, channel: @listed[rest % @listed.size] })
    rest /= @listed.size
  }

  moves
}

// A listed channel is spare if it's not in use. Spare channels are all alike, since only who shares
// a channel matters. So when `count` transmitters move, just that many spares need to be tried.
fn Search.lowest_spares(self, in_use: Set<Channel>, count: Int) -> List<Channel> {
  var spares = List<Channel>()
  for channel in @listed {
    if spares.size == count { break }
    if not in_use.has(channel) { spares.push(channel) }
  }

  spares
}

// Puts the lowest spare channels in place of those that the choice has, in the plan's order.
fn renumbered(take choice: Trial, spares: [Channel], taken: Set<Channel>) -> Trial {
  var renamed = Map<Channel, Channel>()
  for edit move in reverse choice {
    if taken.has(move.channel) { continue }
    if not renamed.has(move.channel) { renamed[move.channel] = spares[renamed.size] }
    move.channel = renamed.get(move.channel) else panic("it has been renamed")
  }

  choice
}

// The usable spots for each choice. A choice moves every free transmitter, so only the fixed ones'
// channels are in use. Those that differ only in their spare channels are counted just once.
fn Search.usable_by_choice(self, channels: [Channel], choices: [Trial]) -> List<Int> {
  spares = @lowest_spares(@taken, @free.size)
  plain = choices.map(choice => renumbered(choice, spares, @taken))
  distinct = Set.of(plain).keys()
  counts = trials.usable_by_trial(@survey, @floor, channels, distinct)
  usable = Map.of_pairs(List.filled_by(distinct.size, at => (distinct[at], counts[at])))
  plain.map(choice => usable.get(choice) else panic("each has been counted"))
}

fn Search.try_all(self, edit channels: [Channel], original: [Channel], choices: Int) {
  claim @may_change(old channels, channels)

  all = List.filled_by(choices, number => @choice(number))
  usable = @usable_by_choice(channels, all)
  ranks = List.filled_by(choices, number => {
    changes = all[number].count(move => move.channel != original[move.transmitter])
    (-usable[number], changes, number)
  })

  (_, _, best) = ranks.min() else panic("there's at least one choice")
  trials.apply(edit channels, all[best])
}

// Leaving things as they are, and then each move of one transmitter, and its swaps with later ones.
fn Search.neighbors(self, channels: [Channel], transmitter: Size) -> List<Trial> {
  proved require @free.has(transmitter), @is_on_listed(channels)
  claim every trial in result { @permits(trial) }

  own = channels[transmitter]
  var found: List<Trial> = [[]]

  // All the others stay where they are, so their channels are in use too.
  in_use = Set.of(channels)
  spares = @lowest_spares(in_use, 1)
  for channel in @listed {
    if channel != own and (in_use.has(channel) or spares.has(channel)) {
      found.push([Move { transmitter, channel }])
    }
  }

  for other in @free {
    if other <= transmitter or channels[other] == own { continue }
    found.push([
      Move { transmitter, channel: channels[other] },
      Move { transmitter: other, channel: own },
    ])
  }

  found
}

// Takes each transmitter's best move or swap in turn, until none of them gains a spot.
fn Search.climb(self, edit channels: [Channel]) {
  proved require @is_on_listed(channels)
  claim @may_change(old channels, channels)

  var has_gained = true
  while has_gained {
    has_gained = false
    for transmitter in @free {
      // These aren't whole choices. Renumbering one would change who it shares a channel with,
      // among the free transmitters that it leaves alone, so each is counted just as it is.
      neighbors = @neighbors(channels, transmitter)
      usable = trials.usable_by_trial(@survey, @floor, channels, neighbors)
      best = usable.find_max_by(count => count) else panic("there's at least one neighbor")
      if usable[best] > usable[0] {
        trials.apply(edit channels, neighbors[best])
        has_gained = true
      }
    }
  }
}

// The walls come into this only through the survey.
fn find_channels(
  survey: Survey,
  transmitters: [Transmitter],
  list: ChannelList,
  choice_limit: Int,
) -> List<Channel> {
  claim is_allowed(result, transmitters, list)

  original = transmitters.map(transmitter => transmitter.channel)
  var free = List<Size>(), channels = copy original
  for at, transmitter in transmitters {
    invariant every each in free { each < at and not transmitters[each].is_fixed }

    if transmitter.is_fixed { continue }
    free.push(at)
    if not list.ascending.has(transmitter.channel) { channels[at] = list.ascending[0] }
  }

  taken = Set.of(transmitters.filter(each => each.is_fixed).map(each => each.channel))
  search = Search { floor: zones.divide(survey), survey, free, taken, listed: list.ascending }
  if search.listed.size.checked_pow(search.free.size) is some(choices) and choices <= choice_limit {
    search.try_all(edit channels, original, choices)
  } else {
    search.climb(edit channels)
  }

  channels
}

// Returns a channel for each transmitter. Only tests pass a limit, to climb on a small plan.
pub fn choose(plan: Plan, list: ChannelList, choice_limit: Int = max_choices) -> List<Channel> {
  claim fails == (plan.grid.size() * plan.transmitters.size > 20_000_000)
  claim if succeeds { is_allowed(result, plan.transmitters, list) }
  claim if succeeds and is_allowed(plan.channels(), plan.transmitters, list) {
    result == plan.channels() or is_better(result, plan)
  }

  survey = Survey.of(plan)
  found = find_channels(survey, plan.transmitters, list, choice_limit)
  if plan.transmitters.any(each => not each.is_fixed and not list.ascending.has(each.channel)) {
    return found
  }

  // The search counts in a quicker way, so its gain is confirmed by counting as the map does.
  original = plan.channels()
  before = survey.count_usable(original)
  after = survey.count_usable(found)
  proof gain_is_real(survey, plan, found, before, after)
  if after > before { found } else { original }
}

// Counts the usable spots for each of many trial choices of channels.
import parallel
import ./radio { Channel }
import ./surveys { Survey }
import ./zones { Change, Zone }

pub data Move { transmitter: Size, channel: Channel }

// A choice of channels, given as the moves that lead to it from some starting choice.
pub type Trial = List<Move>

pub fn apply(edit channels: [Channel], trial: [Move]) {
  claim every at, channel in channels {
    channel == (old channels)[at] or trial.has(Move { transmitter: at, channel })
  }

  for move in trial { channels[move.transmitter] = move.channel }
}

// What has to change to get to each trial from the one before it.
fn steps_through(start: [Channel], trials: [Trial]) -> List<List<Change>> {
  var steps = List<List<Change>>(), current = copy start, wanted = copy start, undo = List<Move>()
  for trial in trials {
    moves = undo + trial
    apply(edit wanted, moves)
    var changes = List<Change>()
    for move in moves {
      transmitter = move.transmitter
      if current[transmitter] == wanted[transmitter] { continue }
      changes.push(Change { transmitter, from: current[transmitter], to: wanted[transmitter] })
      current[transmitter] = wanted[transmitter]
    }

    steps.push(changes)
    undo = trial.map(move => Move { ..move, channel: start[move.transmitter] })
  }

  steps
}

// How many parts the zones are split into, for the cores to share.
const parts = 64

pub fn usable_by_trial(
  survey: Survey,
  floor: [Zone],
  start: [Channel],
  trials: [Trial],
) -> List<Int> {
  steps = steps_through(start, trials)
  parallel.fold(
    floor.size,
    parts,
    List.filled(trials.size, 0),
    (edit counts, zone) => floor[zone].count_steps(survey, start, steps, edit counts),
    (edit counts, take more) => {
      for trial, count in more { counts[trial] += count }
    },
  )
}

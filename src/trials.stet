// Counts the usable spots for each of many trial choices of channels.
import ./radio { Channel }
import ./surveys { Survey }

pub data Move { transmitter: Size, channel: Channel }

// A choice of channels, given as the moves that lead to it from some starting choice.
pub type Trial = List<Move>

pub fn apply(edit channels: [Channel], trial: [Move]) {
  for move in trial { channels[move.transmitter] = move.channel }
}

pub fn count_usable(survey: Survey, start: [Channel], trials: [Trial]) -> List<Int> {
  trials.map(trial => {
    var channels = copy start
    apply(edit channels, trial)
    survey.count_usable(channels)
  })
}

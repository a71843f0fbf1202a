// Writes a plan's file again with other channels.
import ./plan_file { Parsed }
import ./plan_lines
import ./radio { Channel }

// Rewrites the channel numbers that change, and no other byte. `parsed` is what `contents` says.
pub fn rewrite_channels(contents: [u8], parsed: Parsed, channels: [Channel]) -> List<u8> {
  require channels.size == parsed.plan.transmitters.size

  lines = plan_lines.split(contents)
  var rewritten = List<u8>(), copied = 0
  for at, channel in parsed.plan.channels() {
    if channels[at] == channel { continue }
    word = parsed.channel_words[at]
    (start, end) = lines[word.line_number - 1].find_word(word.index)
    rewritten.extend(contents[copied..start])
    rewritten.extend("{channels[at]}")
    copied = end
  }

  rewritten.extend(contents[copied..])
  rewritten
}

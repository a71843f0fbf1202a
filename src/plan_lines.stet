// How a plan's file divides into lines, comments and words. Reading it and rewriting it both go by
// this. It works on bytes, since replacing those that aren't UTF-8 would move all that follows.

pub data Line {
  start: Size,  // where it is in the file
  item: [u8],   // all that comes before its comment
}

const line_ends = ascii_set("\r\n")

fn without_byte_order_mark(text: [u8]) -> [u8] { text.strip_prefix("\u{feff}") else text }

// A line ends with LF, CR LF or CR alone, as an editor would show it.
pub fn split(contents: [u8]) -> List<Line> {
  claim never panics
  claim terminates

  // An editor may put a second mark in front of one that it didn't recognize.
  var rest = without_byte_order_mark(without_byte_order_mark(contents)), lines = List<Line>()
  while not rest.is_empty() {
    invariant rest.size <= contents.size
    decreases rest.size

    end = rest.find_in_or_end(line_ends)
    lines.push(Line { start: contents.size - rest.size, item: rest[..end].cut('#').0 })
    if end == rest.size { break }
    rest = rest[end..].strip_prefix("\r\n") else rest[end + 1..]
  }

  lines
}

// Where in the file one of the line's words starts and ends. They're counted from 0.
pub fn Line.find_word(self, index: Size) -> (Size, Size) {
  var start = 0, end = 0
  for word in @item.words().list()[..index + 1] {
    start = end + (@item[end..].find_bytes(word) else panic("each word follows the one before"))
    end = start + word.size
  }

  (@start + start, @start + end)
}

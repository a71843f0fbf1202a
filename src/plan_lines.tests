fn items_of(contents: [u8]) -> List<Text> { split(contents).map(line => line.item.utf8_lossy()) }

test "a line ends with LF, CR LF or CR alone, and so does its comment" {
  expect items_of("a\nb #1\r\nc#2#\r\r\n\n\rd") == ["a", "b ", "c", "", "", "", "d"]
}

test "up to two byte order marks are skipped, and only at the start" {
  expect items_of("{"\u{feff}".repeat(each(0..=2))}a\n\u{feff}b") == ["a", "\u{feff}b"]
  expect items_of("{"\u{feff}".repeat(3)}a") == ["\u{feff}a"]
}

test "a word is found where it is in the file, even after words like it" {
  contents = concat(["#", [0xe9], "\r\n 11\t1  1# 1"])
  line = split(contents)[1]
  expect [0, 1, 2].map(index => line.find_word(index)) == [(5, 7), (8, 9), (11, 12)]
}

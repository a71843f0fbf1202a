test "the channels may come in any order" {
  expect ChannelList.read("11,0,06")?.ascending == [0, 6, 11]
  expect ChannelList.read("7")?.ascending == [7]
}

test "an empty list, a repeat or anything but numbers is refused" {
  expect ChannelList.read(each("", ",", "1,", ",1", "1,,6", "1,6,1", "1,01")) is none
  expect ChannelList.read(each("1, 6", "-1", "+1", "1.0", "a", "9223372036854775808")) is none
}

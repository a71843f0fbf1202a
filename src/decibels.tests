fn combined(levels: [Int]) -> Text {
  combine(levels.map(level => level * units_per_decibel)).to_fixed(4)
}

test "powers add up in linear units" {
  expect combined([-90]) == "-90.0000"
  expect combined([-60, -60]) == "-56.9897"  // Twice the power is 3 dB more.
  expect combined([0, 10, 20]) == "20.4532"  // 1 + 10 + 100 mW
}

test "powers that no float could hold in milliwatts still add up" {
  expect combined([-9000, -9000]) == "-8996.9897"
  expect combined([9000, -9000]) == "9000.0000"
}

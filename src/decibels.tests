fn combined(levels: [Int]) -> Text {
  combine(levels.map(level => level * units_per_decibel)).to_fixed(4)
}

test "powers add up in linear units" {
  expect combined([-90]) == "-90.0000"
  expect combined([-60, -60]) == "-56.9897"  // Twice the power is 3 dB more.
  expect combined([0, 10, 20]) == "20.4532"  // 1 + 10 + 100 mW
}

test "powers that no float could hold in milliwatts still add up" {
  expect combined([-9000, -9000]) == "-8996.9897"
  expect combined([9000, -9000]) == "9000.0000"
}

// No proof covers the range checks on log10 and pow, so these two go through what each can be
// given.
test "every multiple has its decades" (fraction: u32) {
  expect decades_in(1.0) == 0.0 and decades_in(1e15) == 15.0
  for doublings in 0..49 {
    for rest in [0.0, F64.epsilon(), F64(fraction) / 4294967296.0, 1.0 - F64.epsilon()] {
      multiple = F64(1 << doublings) * (1.0 + rest)
      expect (F64(10).pow(decades_in(multiple)) / multiple - 1.0).abs() < 1e-13
    }
  }
}

test "every gap between two levels has its share" (drawn: u64) {
  for bits in 0..63 {
    for gap in [1 << bits, Int(drawn >> (63 - bits)) % 9_100_000_000_000_000_000] {
      expected = (-F64(gap) / 1e7 * F64(10).ln()).exp()
      expect (linear_share(-gap, 0) - expected).abs() <= expected * 1e-12 + 1e-300
    }
  }
}

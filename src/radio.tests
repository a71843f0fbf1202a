const decibel = decibels.units_per_decibel

test "each tenfold distance adds the same loss, from one meter on" {
  office = PathLoss { at_one_meter: 40 * decibel, per_decade: 30 * decibel }
  expect office.over(each(0.0, 0.5, 1.0)) == 40 * decibel
  expect office.over(2.0) == 49_030_900
  expect office.over(10.0) == 70 * decibel
  expect office.over(100.0) == 100 * decibel
}

// Each signal is a level in dBm and a channel. The noise is -90 dBm.
fn ratio_of(signals: [(Int, Channel)]) -> Text {
  received = signals.map(((dbm, channel)) => Signal { level: dbm * decibel, channel })
  ratio(received, -90 * decibel).to_fixed(2)
}

test "only the others on the strongest signal's channel interfere" {
  expect ratio_of([(-50, 1)]) == "40.00"
  expect ratio_of([(-51, 6), (-50, 1), (-52, 6)]) == "40.00"
  expect ratio_of([(-90, 1), (-50, 1)]) == "36.99"
  expect ratio_of([(-60, 1), (-50, 1), (-60, 1)]) == "6.99"
}

test "the strongest signal is used, even if another has a better ratio" {
  expect ratio_of([(-50, 1), (-53, 1), (-51, 6)]) == "3.00"
}

test "equal signals interfere, and a tie between channels shows the worse ratio" {
  expect ratio_of([(-90, 1), (-90, 1)]) == "-3.01"
  expect ratio_of([(-50, 1), (-50, 6), (-55, 6)]) == "5.00"
  expect ratio_of([(-55, 6), (-50, 6), (-50, 1)]) == "5.00"
}

type Dbm = Int where -120 <= it <= 0
type FewChannels = Int where 1 <= it <= 3

test "matches the formula in milliwatts" (first: (Dbm, FewChannels), rest: [(Dbm, FewChannels)]) {
  all = [first] + rest
  var ratios = List<F64>()
  for at, (dbm, channel) in all {
    if all.any(other => other.0 > dbm) { continue }
    var unwanted = 1e-9
    for other_at, other in all {
      if other_at != at and other.1 == channel { unwanted += F64(10).pow(F64(other.0) / 10.0) }
    }

    ratios.push(10.0 * (F64(10).pow(F64(dbm) / 10.0) / unwanted).log10())
  }

  signals = all.map(((dbm, channel)) => Signal { level: dbm * decibel, channel })
  expect ratios.min() is some(worst) and (ratio(signals, -90 * decibel) - worst).abs() < 1e-9
}

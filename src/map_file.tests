import ./drawn_plans { plan_of }

expect [0, 10_000_000, -250_000, 1].map(x => meters_text(x)) == ["0", "10", "-0.25", "0.000001"]
expect [-0.004, -0.006, 12.0, 9.999].map(r => ratio_text(r)) == ["0.00", "-0.01", "12.00", "10.00"]

test "a row that's wider than a batch has every spot, in order" {
  last = each(batch_size - 1, batch_size, 2 * batch_size + 1)
  plan =
    plan_of("grid 0 7 {last} 7 1\nnoise 0\nloss-at-1m 0\nloss-per-decade 9999\ntransmitter 0 0 0 1")
  var map = List<u8>(), header = "y/x", row = "7"
  write(plan, piece => map.extend(piece))
  for x in 0..=last {
    header.add(",{x}")
    row.add(",{ratio_text(plan.ratio_at(Point { x: x * 1_000_000, y: 7_000_000 }))}")
  }

  expect map.utf8() == "{header}\n{row}\n"
}

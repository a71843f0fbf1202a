expect [0, 10_000_000, -250_000, 1].map(x => meters_text(x)) == ["0", "10", "-0.25", "0.000001"]
expect [-0.004, -0.006, 12.0, 9.999].map(r => ratio_text(r)) == ["0.00", "-0.01", "12.00", "10.00"]

expect percent_text(Counts {}) == ""
expect percent_text(Counts { weak: 3 }) == "0.0"
expect percent_text(Counts { usable: 2, jammed: 1 }) == "66.6"
expect percent_text(Counts { usable: 99_999, weak: 1 }) == "99.9"
expect percent_text(Counts { usable: 7 }) == "100.0"

// Writes a plan's coverage as CSV, with a row for each transmitter and one for the whole floor.
import decimal
import ./coverage { Counts }
import ./map_file { meters_text }
import ./plans { Plan }

// It's rounded down, so that 100.0 means every spot.
fn percent_text(counts: Counts) -> Text {
  if counts.spots() == 0 { return "" }
  decimal.text(Int(i128(counts.usable) * 1000 / counts.spots()), 1)
}

fn counts_text(counts: Counts) -> Text {
  "{counts.spots()},{counts.usable},{counts.weak},{counts.jammed},{percent_text(counts)}"
}

pub fn write<E>(plan: Plan, add: fn([u8]) fails E) {
  measured = coverage.measure(plan)
  add("x,y,channel,spots,usable,weak,jammed,percent\n")
  for index, transmitter in plan.transmitters {
    place = "{meters_text(transmitter.spot.x)},{meters_text(transmitter.spot.y)}"
    add("{place},{transmitter.channel},{counts_text(measured.served[index])}\n")
  }

  add("all,,,{counts_text(measured.all)}\n")
}

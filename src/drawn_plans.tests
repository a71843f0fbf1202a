// Draws small plans for the tests of choosing channels.
import random
import ./plan_file
import ./plans { Plan }

// Few places and powers make ties common.
pub fn random_plan(edit rng: random.Rng, transmitters: Int) -> Plan {
  var text = "grid 0 0 8 {rng.below(5)} 2\nnoise {rng.between(-90, -50)}\nloss-at-1m 40\n"
  text.add("loss-per-decade {[0, 20, 35, 35][rng.below(4)]}\nusable {rng.between(-4, 16)}\n")
  for _ in 0..transmitters {
    channel = [1, 1, 1, 6, 6, 11, 9][rng.below(7)]
    text.add("transmitter {rng.below(9)} {rng.below(3)} {[0, 0, 4][rng.below(3)]} {channel}")
    text.add(if rng.chance(0.25) { " fixed\n" } else { "\n" })
  }

  for _ in 0..rng.below(4) {
    text.add("wall {rng.below(9)} -1 {rng.below(9)} {rng.below(6)} {rng.below(12)}\n")
  }

  plan_file.parse(text)
}

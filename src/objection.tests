import ./box_file
import ./diagnosis { observe }
import ./sample_boxes { banded_simpson, park_gear, simpson, stall_gear }

test "a gear can be reported as binding only if its input turns in a sound box" {
  box = box_file.parse(banded_simpson + stall_gear + park_gear)
  expect find(box, observe(box, [("stall", :binds)])) is not none
  expect find(box, observe(box, [("park", :binds), ("park", :binds)])) is none
}

// Returns what can be reported of the gear along with `symptom`.
fn accepted_beside(symptom: Symptom, gear: Str) -> List<Symptom> {
  box = box_file.parse(simpson)
  var accepted = List<Symptom>()
  for other in Symptom.all {
    if find(box, observe(box, [(gear, symptom), (gear, other)])) is none { accepted.push(other) }
  }

  accepted
}

test "coasting or braking stands alone, or beside a symptom that lets the gear drive" {
  overrun = each(Symptom.coasts, Symptom.brakes)
  expect accepted_beside(overrun, each("first", "low")) == [:works, :too_low, :too_high, overrun]
  expect accepted_beside(overrun, "neutral") == [:creeps, overrun]
}

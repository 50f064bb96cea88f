import ./model
import ./sample_trains { TrainSketch, carrier, planet, ring, simple_train, sun }
import ./train { casing }

fn of(train: Train, member: Member) -> Fraction? { all(train)[member] }

expect of(simple_train(sun, carrier, [(ring, casing)]), planet)?.text() == "-5/7"
expect of(simple_train(sun, carrier, [(ring, casing)]), ring)?.text() == "0"
expect of(simple_train(sun, carrier, []), sun)?.text() == "1"
expect of(simple_train(sun, carrier, []), ring) is none

test "a member has a speed just when the model settles it" (sketch: TrainSketch) {
  train = sketch.train()
  rows = model.speed_rows(train)
  input_stopped = rows + [model.row(train.member_count, [(train.input, 1)])]
  can_input_turn = not model.implies(rows, [(train.input, 1)])
  for member in 0..train.member_count {
    found = of(train, member)
    expect (found is not none) == (can_input_turn and model.implies(input_stopped, [(member, 1)]))
    if found is some(speed) {
      (top, bottom) = model.parts(speed)
      expect model.implies(rows, [(member, bottom), (train.input, -top)])
    }
  }
}

test "a freewheel settles a speed under load, and two that face opposite ways always do" {
  expect of(simple_train(sun, carrier, [], [(ring, casing)]), ring)?.text() == "0"
  expect of(simple_train(sun, carrier, [], [(casing, ring)]), ring) is none

  parked = simple_train(sun, carrier, [], [(carrier, casing), (casing, carrier)])
  expect of(parked, ring)?.text() == "-5/12"
}

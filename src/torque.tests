import ./model
import ./samples { TrainSketch, carrier, ring, simple_train, sun }

fn amount(train: Train, member: Member, source: Source) -> Text {
  found = all(train).first_where(torque => torque.member == member and torque.source == source)
  (found else panic("expected a torque")).amount?.text() else "shared"
}

test "a gearset's torques are in proportion to the sun's teeth, the ring's and their sum" {
  train = simple_train(sun, carrier, [(ring, casing)])
  expect [sun, ring, carrier].map(member => amount(train, member, :part("set")))
    == ["-1", "-12/5", "17/5"]
  expect amount(train, sun, :engine) == "1"
  expect amount(train, carrier, :load) == "-17/5"
  expect amount(train, ring, :part("tie0")) == "12/5"
  expect amount(train, casing, :mountings) == "12/5"
}

test "two bands on one drum get no number, though the gearset does" {
  train = simple_train(sun, carrier, [(ring, casing), (ring, casing)])
  expect amount(train, ring, :part("tie0")) == "shared"
  expect amount(train, ring, :part("tie1")) == "shared"
  expect amount(train, ring, :part("set")) == "-12/5"
}

test "every member's torques balance, and no power is made or lost" (sketch: TrainSketch) {
  for train in sketch.trains_with_ratios() {
    torques = all(train)
    for member in 0..train.member_count {
      own = torques.filter(torque => torque.member == member)
      amounts = own.filter_map(torque => torque.amount)
      if amounts.size == own.size { expect model.add_up(amounts) == (0, 1) }
    }

    (top, bottom) = model.parts(
      train.motions().value_of(only(train.output), train.input) else panic("expected a speed")
    )
    load =
      torques.first_where(torque => torque.source == :load)?.amount else panic("expected a load")
    (load_top, load_bottom) = model.parts(load)
    expect amount(train, train.input, :engine) == "1"
    expect load_top * top == -load_bottom * bottom
  }
}

// The model's unknowns are each link's load, then the engine's torque and then the load's.
test "a part's torque has a number just when the model settles it" (sketch: TrainSketch) {
  for train in sketch.trains_with_ratios() {
    engine = train.links.size
    rows = model.torque_rows(train)
    engine_off = rows + [model.row(engine + 2, [(engine, 1)])]
    for torque in all(train) {
      at = train.links.find_where(link => torque.source == :part(link.part())) else continue
      share = model.link_row(train.member_count, train.links[at])[torque.member]
      expect (torque.amount is not none) == model.implies(engine_off, [(at, share)])
      if torque.amount is some(found) {
        (top, bottom) = model.parts(found)
        expect model.implies(rows, [(at, share * bottom), (engine, -top)])
      }
    }
  }
}

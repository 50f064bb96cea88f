import ./model
import ./sample_trains { TrainSketch, carrier, ring, simple_train, sun }
import ./train { Mesh }

fn amount(train: Train, member: Member, source: Source) -> Text {
  found = all(train).first_where(torque => torque.member == member and torque.source == source)
  (found else panic("expected a torque")).amount?.text() else "shared"
}

test "a gearset's torques are in proportion to the sun's teeth, the ring's and their sum" {
  train = simple_train(sun, carrier, [(ring, casing)])
  expect [sun, ring, carrier].map(member => amount(train, member, :part("set")))
    == ["-1", "-12/5", "17/5"]
  expect amount(train, sun, :engine) == "1"
  expect amount(train, carrier, :load) == "-17/5"
  expect amount(train, ring, :part("tie0")) == "12/5"
  expect amount(train, casing, :mountings) == "12/5"
}

test "two bands on one drum get no number, though the gearset does" {
  train = simple_train(sun, carrier, [(ring, casing), (ring, casing)])
  expect amount(train, ring, :part("tie0")) == "shared"
  expect amount(train, ring, :part("tie1")) == "shared"
  expect amount(train, ring, :part("set")) == "-12/5"
}

// Adds a second planet, just like the first, between the sun and the held ring.
fn with_twin_planet(gearset: Str) -> Train {
  train = simple_train(sun, carrier, [(ring, casing)])
  twins = train.links.filter_map(link => {
    :mesh(mesh) = link else return none
    some(Link.mesh(Mesh { ..mesh, gearset, planet: train.member_count }))
  })

  Train { ..train, member_count: train.member_count + 1, links: train.links + twins }
}

test "two planets share a load, but their gearset's total is settled" {
  together = with_twin_planet("set")
  expect [sun, ring, carrier].map(member => amount(together, member, :part("set")))
    == ["-1", "-12/5", "17/5"]

  apart = with_twin_planet("twin")
  expect amount(apart, each(sun, ring, carrier), :part(each("set", "twin"))) == "shared"
  expect amount(apart, ring, :part("tie0")) == "12/5"
}

test "every member's torques balance, and no power is made or lost" (sketch: TrainSketch) {
  for train in sketch.trains_with_ratios() {
    torques = all(train)
    for member in 0..train.member_count {
      own = torques.filter(torque => torque.member == member)
      amounts = own.filter_map(torque => torque.amount)
      if amounts.size == own.size { expect model.add_up(amounts) == (0, 1) }
    }

    (top, bottom) = model.parts(
      train.motions().value_of(only(train.output), train.input) else panic("expected a speed")
    )
    load =
      torques.first_where(torque => torque.source == :load)?.amount else panic("expected a load")
    (load_top, load_bottom) = model.parts(load)
    expect amount(train, train.input, :engine) == "1"
    expect load_top * top == -load_bottom * bottom
  }
}

// The model's unknowns are each link's load, then the engine's torque and then the load's.
test "a part's torque has a number just when the model settles it" (sketch: TrainSketch) {
  for train in sketch.trains_with_ratios() {
    engine = train.links.size
    rows = model.torque_rows(train)
    engine_off = rows + [model.row(engine + 2, [(engine, 1)])]
    for torque in all(train) {
      :part(name) = torque.source else continue
      var shares = List<(Int, Int)>()
      for at, link in train.links {
        share = model.link_row(train.member_count, link)[torque.member]
        if link.part() == name { shares.push((at, share)) }
      }

      expect (torque.amount is not none) == model.implies(engine_off, shares)
      if torque.amount is some(found) {
        (top, bottom) = model.parts(found)
        expect model.implies(
          rows,
          shares.map(((at, share)) => (at, share * bottom)) + [(engine, -top)],
        )
      }
    }
  }
}

import ./model
import ./sample_trains {
  FreewheelSketch, TrainSketch, carrier, ring, simple_train, sun, with_any_ends,
}
import ./train { Link, Mesh, casing }

fn ratio_text(train: Train) -> Text? { judge(train).ratio()?.text() }

// The textbook ratios of one gearset, in which the ring has 12/5 of the sun's teeth.
expect ratio_text(simple_train(sun, carrier, [(ring, casing)])) == "17/5"
expect ratio_text(simple_train(ring, carrier, [(sun, casing)])) == "17/12"
expect ratio_text(simple_train(carrier, ring, [(sun, casing)])) == "12/17"
expect ratio_text(simple_train(sun, ring, [(carrier, casing)])) == "-12/5"
expect judge(simple_train(sun, ring, [(carrier, casing)])) is :reverse_drive(_, :brakes)

expect judge(simple_train(sun, carrier, [(sun, ring)])) is :drive(ratio, :brakes)
  and ratio.text() == "1"

expect judge(simple_train(sun, carrier, [])) == :neutral
expect judge(simple_train(sun, carrier, [(sun, casing)])) == :lockup(:input)
expect judge(simple_train(sun, carrier, [(carrier, casing)])) == :lockup(:output)
expect judge(simple_train(sun, carrier, [(ring, casing), (sun, ring)])) == :lockup(:both)

test "the largest tooth counts give an exact ratio" {
  most = Int.max_value()
  first = Mesh {
    gearset: "lay",
    kind: :sun,
    member: 1,
    teeth: most - 1,
    planet: 3,
    planet_teeth: most,
    carrier: casing,
  }

  second = Mesh { ..first, member: 2, teeth: most, planet_teeth: most - 2 }
  train = Train { member_count: 4, input: 1, output: 2, links: [:mesh(first), :mesh(second)] }
  expect ratio_text(train)
    == "85070591730234615847396907784232501249/85070591730234615819726791673668173830"
}

test "every train gets the model's verdict" (sketch: TrainSketch) {
  train = sketch.train()
  rows = model.speed_rows(train)
  is_input_held = model.implies(rows, [(train.input, 1)])
  is_output_held = model.implies(rows, [(train.output, 1)])
  input_stopped = rows + [model.row(train.member_count, [(train.input, 1)])]

  verdict = judge(train)
  if is_input_held {
    expect verdict == :lockup(if is_output_held { :both } else { :input })
  } else if is_output_held {
    expect verdict == :lockup(:output)
  } else if not model.implies(input_stopped, [(train.output, 1)]) {
    expect verdict == :neutral
  } else {
    ratio = verdict.ratio() else panic("expected a ratio")
    (top, bottom) = model.parts(ratio)
    expect model.implies(rows, [(train.input, bottom), (train.output, -top)])
  }
}

fn with_freewheels(freewheels: [(Member, Member)]) -> Verdict {
  judge(simple_train(sun, carrier, [], freewheels))
}

test "a freewheel drives only if it faces the load, and then the gear coasts" {
  expect with_freewheels([(ring, casing)]) is :drive(ratio, :coasts) and ratio.text() == "17/5"
  expect with_freewheels([(casing, ring)]) == :neutral
  expect judge(simple_train(sun, ring, [], [(casing, carrier)])) is :reverse_drive(_, :coasts)
}

test "a gear brakes if a second freewheel limits how far the output runs ahead" {
  verdict = with_freewheels([(ring, casing), (sun, carrier)])
  expect verdict is :drive(ratio, :brakes) and ratio.text() == "17/5"
}

test "a shaft is held if it could only turn with the engine going backward" {
  expect with_freewheels([(casing, sun)]) == :lockup(:input)
  expect judge(simple_train(sun, carrier, [(sun, ring)], [(casing, ring)])) == :lockup(:both)
}

test "an output is free if it can turn one way, and held if it can turn neither" {
  expect with_freewheels([(carrier, casing)]) == :neutral
  expect with_freewheels([(carrier, casing), (casing, carrier)]) == :lockup(:output)
}

test "every train with freewheels gets the model's verdict" (sketch: FreewheelSketch) {
  for train in with_any_ends(sketch.train()) {
    rows = model.speed_rows(train)
    limits = model.freewheel_rows(train)
    verdict = judge(train)
    speeds = model.span(rows, limits, train.output, train.input) else {
      stalled = model.span(rows, limits, train.output, train.input, speed: 0)
      expect verdict == :lockup(if stalled?.is_endless() == true { :input } else { :both })
      continue
    }

    (top, bottom) = speeds.nearest_zero()
    if top == 0 {
      expect verdict == if speeds.only_value() is none { :neutral } else { :lockup(:output) }
    } else {
      expect verdict.ratio().map(ratio => model.parts(ratio)) == (bottom * top.sign(), top.abs())
      expect (verdict.overrun() is some(:coasts)) == speeds.is_endless()
    }
  }
}

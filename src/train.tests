import ./samples { carrier, planet, ring, simple_train, sun }

fn speeds_of(numbers: [Int]) -> Vector { numbers.map(number => Integer.from_int(number)) }

test "with the ring held, the carrier follows the sun slowly and the planet turns backward" {
  motions = simple_train(sun, carrier, [(ring, casing)]).motions()
  expect motions.value_of(only(carrier), sun)?.text() == "5/17"
  expect motions.value_of(only(planet), sun)?.text() == "-5/7"
}

test "with nothing held, the sun doesn't settle the carrier's speed" {
  expect simple_train(sun, carrier, []).motions().value_of(only(carrier), sun) is none
}

test "a motion has to suit every mesh, every tie and the casing" {
  train = simple_train(sun, carrier, [(ring, casing)])
  expect train.is_motion(speeds_of([0, 119, 0, 35, -85]))
  expect not train.is_motion(speeds_of([0, 119, 0, 35, -84]))
  expect not train.is_motion(speeds_of([0, 1, 1, 1, 1]))
  expect not train.is_motion(speeds_of([1, 1, 1, 1, 1]))
}

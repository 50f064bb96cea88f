import ./sample_trains { carrier, planet, ring, simple_train, sun }

fn sum_of(terms: [(Member, Int)]) -> Sum {
  terms.map(((unknown, factor)) => Term { unknown, coefficient: Integer.from_int(factor) })
}

// The input's speed has to be positive.
fn Train.can_move_at(self, speeds: [Int]) -> Bool {
  var motions = @motions()
  for member, speed in speeds {
    motions = motions.where_zero(sum_of([(member, speeds[@input]), (@input, -speed)]))
  }

  motions.value_of(only(@input), @input) is not none
}

test "with the ring held, the carrier follows the sun slowly and the planet turns backward" {
  motions = simple_train(sun, carrier, [(ring, casing)]).motions()
  expect motions.value_of(only(carrier), sun)?.text() == "5/17"
  expect motions.value_of(only(planet), sun)?.text() == "-5/7"
}

test "with nothing held, the sun doesn't settle the carrier's speed" {
  expect simple_train(sun, carrier, []).motions().value_of(only(carrier), sun) is none
}

test "a motion has to suit every mesh, every tie and the casing" {
  train = simple_train(sun, carrier, [(ring, casing)])
  expect train.can_move_at([0, 119, 0, 35, -85])
  expect not train.can_move_at([0, 119, 0, 35, -84])
  expect not train.can_move_at([0, 1, 1, 1, 1])
  expect not train.can_move_at([1, 1, 1, 1, 1])
}

test "a freewheel lets the ring stand or turn forward, but not backward" {
  train = simple_train(sun, carrier, [], freewheels: [(ring, casing)])
  expect train.can_move_at([0, 119, 0, 35, -85]) and train.can_move_at([0, 1, 1, 1, 1])

  backward = [0, 84, -35, 0, -120]
  expect simple_train(sun, carrier, []).can_move_at(backward) and not train.can_move_at(backward)
}

test "a held ring keeps the sun and the carrier in just one proportion" {
  motions = simple_train(sun, carrier, [(ring, casing)]).motions()
  expect motions.is_always_zero(sum_of([(sun, 5), (carrier, -17)]))
  expect not motions.is_always_zero(sum_of([(sun, 5), (carrier, -16)]))
  expect motions.is_always_zero(only(ring))
  expect not motions.is_always_zero(only(sun))
}

test "a free ring keeps them in none" {
  motions = simple_train(sun, carrier, []).motions()
  expect not motions.is_always_zero(sum_of([(sun, 5), (carrier, -17)]))
}

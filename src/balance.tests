import ./samples { carrier, ring, simple_train, sun }

fn torques(on_sun: Int, on_carrier: Int) -> Sum {
  [
    Term { unknown: sun, coefficient: Integer.from_int(on_sun) },
    Term { unknown: carrier, coefficient: Integer.from_int(on_carrier) },
  ]
}

test "a held ring balances the sun against the carrier in just one proportion" {
  train = simple_train(sun, carrier, [(ring, casing)])
  expect is_kept_at_zero(train, torques(5, -17))
  expect not is_kept_at_zero(train, torques(5, -16))
  expect is_kept_at_zero(train, only(ring))
  expect not is_kept_at_zero(train, only(sun))
}

test "a free ring balances nothing" {
  expect not is_kept_at_zero(simple_train(sun, carrier, []), torques(5, -17))
}

test "the check refuses wrong loads, and no loads at all" {
  train = simple_train(sun, carrier, [(ring, casing)])
  is_accepted = [[-1, 1, 72, 6], [-1, 1, 71, 6], [0, 0, 0, 0]].map(loads => {
    is_balance(train, torques(5, -17), loads.map(load => Integer.from_int(load)))
  })

  expect is_accepted == [true, false, false]
}

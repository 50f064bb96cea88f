import ./sample_trains { FreewheelSketch, carrier, ring, simple_train, sun, with_any_ends }
import ./speed
import ./train { Member, casing }

fn names(ties: [(Member, Member)], fitted: [(Member, Member)]) -> Text {
  loading = under_power(simple_train(sun, carrier, ties, fitted)) else return ""
  loading.freewheels.map(freewheel => freewheel.name).join(" ")
}

test "none holds where a band suffices, or where there's no ratio" {
  expect names([(ring, casing)], [(ring, casing)]) == ""
  expect names([], [(casing, ring)]) == ""
}

test "two freewheels both hold if either would do" {
  expect names([], [(ring, casing), (carrier, casing), (ring, casing)]) == "freewheel0 freewheel2"
}

test "one that's overrun doesn't hold, and nor does one that faces away from the load" {
  expect names([], [(ring, casing), (ring, sun)]) == "freewheel1"
  expect names([], [(casing, ring), (ring, casing)]) == "freewheel1"
}

test "a freewheel that holds never slips, or drags its shaft back" (sketch: FreewheelSketch) {
  for train in with_any_ends(sketch.train()) {
    loading = under_power(train) else continue
    speeds = speed.all(train)
    for freewheel in loading.freewheels {
      expect speeds[freewheel.first] == speeds[freewheel.second]

      push = loading.torques.first_where(found => {
        found.member == freewheel.first and found.source == :part(freewheel.name)
      }) else panic("expected a torque")

      if push.amount is some(amount) { expect amount.numerator.sign() == 1 }
    }
  }
}

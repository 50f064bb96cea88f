import ./samples { carrier, ring, simple_train, sun }
import ./train { Member, casing }

fn names(ties: [(Member, Member)], fitted: [(Member, Member)]) -> Text {
  freewheels(simple_train(sun, carrier, ties, fitted)).map(freewheel => freewheel.name).join(" ")
}

test "none holds where a band suffices, or where there's no ratio" {
  expect names([(ring, casing)], [(ring, casing)]) == ""
  expect names([], [(casing, ring)]) == ""
}

test "two freewheels both hold if either would do" {
  expect names([], [(ring, casing), (carrier, casing), (ring, casing)]) == "freewheel0 freewheel2"
}

test "one that's overrun doesn't hold, and nor does one that faces away from the load" {
  expect names([], [(ring, casing), (ring, sun)]) == "freewheel1"
  expect names([], [(casing, ring), (ring, casing)]) == "freewheel1"
}

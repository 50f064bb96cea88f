import ./box_file
import ./verdict { Verdict, judge }

const ravigneaux: Str = embed "../examples/ravigneaux.box"

// Returns the result in first, second, third, reverse and neutral.
fn results(box: Gearbox, fault: Fault) -> Text {
  box.gears.map(gear => brief(judge(fault.damage(box.train(gear.applied))))).join(" ")
}

fn brief(verdict: Verdict) -> Text {
  verdict.ratio()?.text() else (if verdict is :neutral { "free" } else { "locked" })
}

test "each kind of fault spoils just the gears that it should" {
  box = box_file.parse(ravigneaux)
  front_band = box.control("front-band")
  [short, long] = box.planets else panic("the box has two planets")
  reverse_sun_mesh = box.meshes[2]

  expect results(box, :slipping(front_band)) == "67/28 free 1 -67/32 free"
  expect results(box, :stuck(front_band)) == "locked 335/231 locked locked free"
  expect results(box, :stripped(reverse_sun_mesh)) == "67/28 free free free free"
  expect results(box, :broken(short)) == "free free free -67/32 free"
  expect results(box, :broken(long)) == "free free free free free"
  expect results(box, :seized(long)) == "locked locked 1 locked free"
}

expect all(box_file.parse(ravigneaux)).size == 4 * 2 + 4 + 2 * 2

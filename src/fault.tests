import ./box_file
import ./sample_boxes { banded_ravigneaux }
import ./verdict { Verdict, judge }

// Returns the result in first, second, third, reverse and neutral.
fn results(box: Gearbox, fault: Fault) -> Text {
  box.gears.map(gear => brief(judge(fault.damage(box.train(gear.applied))))).join(" ")
}

fn brief(verdict: Verdict) -> Text {
  verdict.ratio()?.text() else (if verdict is :neutral { "free" } else { "locked" })
}

test "each kind of fault spoils just the gears that it should" {
  box = box_file.parse(banded_ravigneaux)
  front_band = box.control("front-band")
  [short, long] = box.planets else panic("the box has two planets")
  reverse_sun_mesh = box.meshes[2]

  expect results(box, :slipping(front_band)) == "67/28 free 1 -67/32 free"
  expect results(box, :stuck(front_band)) == "locked 335/231 locked locked free"
  expect results(box, :stripped(reverse_sun_mesh)) == "67/28 free free free free"
  expect results(box, :broken(short)) == "free free free -67/32 free"
  expect results(box, :broken(long)) == "free free free free free"
  expect results(box, :seized(long)) == "locked locked 1 locked free"
  expect results(box, :snapped_input) == "free free free free free"
  expect results(box, :snapped_output) == "free free free free free"
  expect results(box, :sheared(reverse_sun_mesh.member)) == "67/28 free free free free"
}

expect all(box_file.parse(banded_ravigneaux)).size == 4 * 2 + 4 + 2 * 2 + 2 + 3

test "sun or ring lines are one wheel only if the kind, the shaft and the teeth all agree" {
  box = box_file.parse("""
    input in
    output out
    carrier out carries a b c d
    ring case 60 meshes a 10
    sun in 30 meshes a 10
    ring in 30 meshes b 10
    sun in 31 meshes c 10
    sun in 30 meshes d 11
    sun case 30 meshes b 11
    ring case 60 meshes c 10
    ring case 60 meshes d 11
    planet a 10 meshes b 10
    planet a 10 meshes c 10
    """)
  expect shared_wheels(box)
    == [Wheel { kind: :ring, shaft: casing, teeth: 60 }, Wheel { kind: :sun, shaft: 1, teeth: 30 }]

  sound = box.train([])
  faulty = Fault.stripped_wheel(Wheel { kind: :sun, shaft: 1, teeth: 30 }).damage(sound)
  expect faulty.links == [0, 2, 3, 5, 6, 7, 8, 9].map(at => sound.links[at])
}

test "a shaft can shear if it's from a shaft line, and has both gearing and a band or clutch" {
  box = box_file.parse("""
    shaft cage idler
    output out
    shaft coupling drum
    input in
    carrier cage carries unmeshed
    carrier case carries pinion
    sun in 30 meshes pinion 10
    sun idler 31 meshes pinion 10
    sun out 32 meshes pinion 10
    ring drum 60 meshes pinion 10
    band brake holds out
    clutch first joins in coupling
    clutch second joins cage coupling
    clutch third joins case drum
    """)
  expect broken_shafts(box) == [:sheared(1), :snapped_output, :sheared(5), :snapped_input]
}

test "a freewheel is enough for a drum to shear, and goes with the loose piece" {
  box = box_file.parse("""
    input in
    output out
    shaft drum
    carrier out carries pinion
    sun in 30 meshes pinion 15
    ring drum 60 meshes pinion 15
    freewheel sprag lets drum overrun case
    """)
  expect broken_shafts(box) == [:snapped_input, :snapped_output, :sheared(3)]
  expect results(box, :stuck(box.freewheels[0])) == "3"
  expect results(box, :slipping(box.freewheels[0])) == "free"
  expect results(box, :sheared(3)) == "free"
}

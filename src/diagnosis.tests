import ./box_file
import ./fault { Wheel }
import ./gearbox { Planet }
import ./sample_boxes {
  banded_ravigneaux, banded_simpson, lock_gear, model_t, park_gear, ravigneaux, simpson, stall_gear,
  wilson,
}
import ./sample_trains { FreewheelSketch, TrainSketch, with_any_ends }
import ./train { Tie }

pub fn observe(box: Gearbox, reports: [(Str, Symptom)]) -> List<Observation> {
  var observations = List<Observation>()
  for (name, symptom) in reports {
    observations.push(Observation { gear: box.gear(name), symptom })
  }

  observations
}

test "the gears that still work narrow the faults down" {
  box = box_file.parse(banded_simpson)
  direct_clutch = Fault.slipping(box.control("direct-clutch"))
  rear_band = Fault.slipping(box.control("rear-band"))
  reverse_alone = suspects(box, observe(box, [("reverse", :slips)]))
  expect reverse_alone.has(direct_clutch) and reverse_alone.has(rear_band)

  sun_shell = Fault.sheared(box.control("kickdown-band").first)
  seen = observe(box, [("reverse", :slips), ("first", :works)])
  expect suspects(box, seen) == [direct_clutch, sun_shell]
  expect suspects(box, seen + observe(box, [("second", :works)])) == [direct_clutch]
}

test "a gear that slips and one that binds need two faults" {
  box = box_file.parse(banded_simpson)
  expect suspects(box, observe(box, [("first", :slips), ("third", :binds)])).is_empty()
}

test "a stuck band makes neutral creep, and makes a brake that held only the output bind" {
  box = box_file.parse(model_t)
  seen = observe(box, [("neutral", :creeps), ("brake", :binds), ("low", :works)])
  expect suspects(box, seen) == [Fault.stuck(box.control("low-band"))]
}

test "every fault is found again from its own symptoms" {
  box = box_file.parse(
    each(model_t, simpson, ravigneaux, wilson, banded_simpson, banded_ravigneaux)
  )
  for planted in fault.all(box) {
    seen = box.gears.map(gear => Observation { gear, symptom: predict(box, planted, gear).symptom })
    expect suspects(box, seen).has(planted)
  }
}

// Every kind of fault, in each place where the train could have it.
fn faults_of(train: Train) -> List<Fault> {
  var faults = train.links.map(link => match link {
    :mesh(mesh) => Fault.stripped(mesh)
    :tie(tie) => Fault.slipping(tie)
  })

  faults += train.freewheels.map(freewheel => Fault.slipping(freewheel))
  faults += train.freewheels.map(freewheel => Fault.backward(freewheel))
  faults += [:snapped_input, :snapped_output]
  for link in train.links {
    :mesh(mesh) = link else continue
    faults.push(:stripped_wheel(Wheel { kind: mesh.kind, shaft: mesh.member, teeth: mesh.teeth }))
  }

  for member in 1..train.member_count {
    faults.push(:broken(Planet { member, carrier: 0, gearset: "set" }))
    faults.push(:sheared(member))
    for other in 0..member {
      faults.push(:stuck(Tie { name: "clutch", first: member, second: other }))
      faults.push(:seized(Planet { member, carrier: other, gearset: "set" }))
    }
  }

  faults
}

test "no single fault reverses a gear" (sketch: FreewheelSketch) {
  for train in with_any_ends(sketch.train()) {
    before = judge(train).ratio() else continue
    for planted in faults_of(train) {
      after = judge(planted.damage(train)).ratio() else continue
      expect before.is_negative() == after.is_negative()
    }
  }
}

test "without freewheels, no single fault turns one ratio into another" (sketch: TrainSketch) {
  for train in sketch.trains_with_ratios() {
    before = judge(train).ratio()
    for planted in faults_of(train) {
      if judge(planted.damage(train)).ratio() is some(after) { expect before == after }
    }
  }
}

// A stuck rear band makes this gear hold the output too, but the driver is told to say it works.
test "a gear that always stalls the engine doesn't hide the real fault" {
  box = box_file.parse(banded_simpson + stall_gear)
  found = suspects(box, observe(box, [("second", :binds), ("stall", :works)]))
  expect found.has(:stuck(box.control("rear-band")))
  expect predict(box, :slipping(box.control("kickdown-band")), box.gear("stall")).symptom == :slips
}

// Without the clutch, this gear no longer stalls the engine. Without the band, the car rolls.
test "a gear that should hold both shafts slips if it lets one go" {
  box = box_file.parse(banded_simpson + lock_gear)
  real = Fault.slipping(box.control(each("direct-clutch", "rear-band")))
  expect not suspects(box, observe(box, [("lock", :works)])).has(real)
  expect suspects(box, observe(box, [("reverse", :slips), ("lock", :slips)])).has(real)
}

test "a snapped shaft frees only the engine or only the load" {
  box = box_file.parse(banded_simpson + stall_gear + park_gear + lock_gear)
  locked = box.gears.last_items(3)
  expect locked.map(gear => predict(box, :snapped_input, gear).symptom) == [:slips, :works, :slips]
  expect locked.map(gear => predict(box, :snapped_output, gear).symptom) == [:works, :slips, :slips]
}

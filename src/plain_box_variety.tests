// Checks that made-up boxes are varied. Otherwise the comparisons with the model could pass without
// having tried much.
import ./plain_box { PlainBox }
import ./plain_report

fn cells(box: PlainBox) -> List<Text> {
  plain_report.faults(box).flat_map(fault => fault.gears.map(gear => gear.cell()))
}

test "made-up boxes often give each kind of answer" {
  answers =
    List.filled_by(200, seed => plain_report.solutions(PlainBox.from_seed(u64(seed))).join("\n"))
  kinds = [
    ": drive", ": reverse", ": neutral", "lockup,", "(input held)", "(output held)", " free",
    " shared", " and planet", "case planet",
  ]
  for kind in kinds { expect answers.count(answer => answer.contains(kind)) >= 10 }
}

test "made-up boxes with freewheels often coast, brake and hold" {
  answers = List.filled_by(200, seed => {
    plain_report.solutions(PlainBox.with_freewheel_holding(u64(seed)))
      .filter(line => line.ends_with(" holding"))
      .join("\n")
  })

  for kind in [": drive (coasts)", ": reverse (coasts)", ": drive, ", " + freewheel"] {
    expect answers.count(answer => answer.contains(kind)) >= 10
  }
}

test "made-up boxes often give each kind of load" {
  rows = List
    .filled_by(200, seed => plain_report.loads(PlainBox.with_freewheel_holding(u64(seed))))
    .join([])
  part = each("control", "freewheel")
  for kind in [" none", " shared", "/"] {
    expect rows.count(row => row.starts_with(part) and row.contains(kind)) >= 10
  }
}

test "made-up boxes often give each symptom" {
  symptoms = List.filled_by(50, seed => cells(PlainBox.from_seed(u64(seed))))
  usual: List<Text> = ["works", "slips", "binds", "creeps"]
  for symptom in usual { expect symptoms.count(felt => felt.has(symptom)) >= 10 }

  // Only a freewheel can give a wrong ratio.
  expect symptoms.all(felt => felt.all(symptom => usual.has(symptom)))
}

test "made-up boxes with freewheels often give each symptom" {
  symptoms =
    List.filled_by(200, seed => cells(PlainBox.with_freewheel_holding(u64(seed))).join(" "))
  kinds = ["too-low", "too-high", "works+coasts", "works+brakes", "creeps+coasts", "slips", "binds"]
  for kind in kinds { expect symptoms.count(felt => felt.contains(kind)) >= 10 }
}

test "backward freewheels in made-up boxes often give each symptom" {
  symptoms = List.filled_by(200, seed => {
    plain_report.faults(PlainBox.with_freewheel_holding(u64(seed)))
      .filter(fault => fault.name.ends_with("backward"))
      .flat_map(fault => fault.gears.map(gear => gear.cell()))
      .join(" ")
  })

  kinds = ["works", "slips", "binds", "creeps", "too-low", "too-high", "+coasts", "+brakes"]
  for kind in kinds { expect symptoms.count(felt => felt.contains(kind)) >= 5 }
}

test "made-up boxes often have each of the faults that need a certain layout" {
  names = List.filled_by(200, seed => {
    plain_report.faults(PlainBox.with_shared_wheels(u64(seed))).map(fault => fault.name).join("\n")
  })

  for kind in ["-tooth sun", "-tooth ring", "of case", "sheared"] {
    expect names.count(listed => listed.contains(kind)) >= 10
  }
}

// The lines that each command should print for a made-up box, worked out by the model. Columns are
// one space apart.
import ./model { Row, Span }
import ./plain_box { Joint, PlainBox, PlainGear, tie }

type Ratio = (Int, Int)
type Outcome = ratio(Ratio, coasts: Bool) | neutral | input_held | output_held | both_held

fn joints_with(box: PlainBox, applied: [Joint]) -> List<Joint> {
  box.meshes.map(mesh => mesh.joint) + applied + box.couplings.filter(joint => joint.is_freewheel)
}

// Returns the speeds that the member can have when the input has this one.
fn speeds_of(box: PlainBox, joints: [Joint], member: Int, input_speed: Int = 1) -> Span? {
  var rows: List<Row> = [model.row(box.names.size, [(0, 1)])], limits = List<Row>()
  for joint in joints {
    row = model.row(box.names.size, joint.terms)
    if joint.is_freewheel { limits.push(row) } else { rows.push(row) }
  }

  model.span(rows, limits, member, box.input, input_speed)
}

fn outcome_of(box: PlainBox, joints: [Joint]) -> Outcome {
  running = speeds_of(box, joints, box.output) else {
    stalled = speeds_of(box, joints, box.output, input_speed: 0)
    return if stalled?.only_value() == (0, 1) { :both_held } else { :input_held }
  }

  if running.only_value() == (0, 1) { return :output_held }
  (top, bottom) = running.nearest_zero()
  if top == 0 {
    :neutral
  } else {
    :ratio((bottom * top.sign(), top.abs()), running.is_endless())
  }
}

fn describe(outcome: Outcome) -> Str {
  match outcome {
    :ratio((top, _), false) => if top > 0 { "drive" } else { "reverse" }
    :ratio((top, _), true) => if top > 0 { "drive (coasts)" } else { "reverse (coasts)" }
    :neutral => "neutral"
    :input_held => "lockup (input held)"
    :output_held => "lockup (output held)"
    :both_held => "lockup"
  }
}

fn exact(ratio: Ratio) -> Text {
  if ratio.1 == 1 { "{ratio.0}" } else { "{ratio.0}/{ratio.1}" }
}

fn rounded(ratio: Ratio) -> Text {
  (top, bottom) = ratio
  thousandths = (2000 * top.abs() + bottom) / (2 * bottom)
  sign = if top < 0 and thousandths > 0 { "-" } else { "" }
  "{sign}{thousandths / 1000}.{(thousandths % 1000).zero_pad(3)}"
}

fn number_or(number: Ratio?, word: Str) -> Text {
  if number is some(ratio) { "{exact(ratio)} {rounded(ratio)}" } else { word }
}

fn summary(outcome: Outcome) -> Text {
  :ratio(ratio, _) = outcome else return describe(outcome)
  "{describe(outcome)}, ratio {exact(ratio)} ({rounded(ratio)})"
}

fn names_of(applied: [Joint]) -> Text {
  if applied.is_empty() { "nothing" } else { applied.map(joint => joint.part).join(" + ") }
}

pub fn chart(box: PlainBox) -> List<Text> {
  ["gear applies result ratio"] + box.gears.map(gear => {
    outcome = outcome_of(box, joints_with(box, gear.applied))
    line = "{gear.name} {names_of(gear.applied)} {describe(outcome)}"
    if outcome is :ratio(ratio, _) { "{line} {exact(ratio)} {rounded(ratio)}" } else { line }
  })
}

fn subsets_of(joints: [Joint]) -> List<List<Joint>> {
  var sets: List<List<Joint>> = [[]]
  for joint in joints { sets += sets.map(set => set + [joint]) }
  sets
}

pub fn survey(box: PlainBox) -> List<Text> {
  var choices = subsets_of(box.controls)
  choices.sort_by(choice => (choice.size, names_of(choice)))
  choices.map(choice => "{names_of(choice)}: {summary(outcome_of(box, joints_with(box, choice)))}")
}

pub fn solutions(box: PlainBox) -> List<Text> { box.gears.flat_map(gear => solution(box, gear)) }

pub fn solution(box: PlainBox, gear: PlainGear) -> List<Text> {
  joints = joints_with(box, gear.applied)
  outcome = outcome_of(box, joints)
  heading = "{gear.name}: {summary(outcome)}, with {names_of(gear.applied)} applied"
  match outcome {
    :input_held | :both_held => [
      heading,
      "The input can't turn, so there are no speeds or torques.",
    ]
    :neutral | :output_held =>
      [heading] + speeds(box, joints) + ["No torque passes from the input to the output."]
    :ratio(ratio, _) => {
      fixed = joints.filter(joint => not joint.is_freewheel)
      held = holding(box, fixed, ratio)
      load = Joint { part: "the load", terms: [(box.input, ratio.1), (box.output, -ratio.0)] }
      [if held.is_empty() { heading } else { "{heading} and {names_of(held)} holding" }]
        + speeds(box, joints + [load])
        + torques(box, fixed + held)
    }
  }
}

fn holding(box: PlainBox, fixed: [Joint], ratio: Ratio) -> List<Joint> {
  freewheels = box.couplings.filter(joint => joint.is_freewheel)
  enough = subsets_of(freewheels).filter(set => {
    outcome_of(box, fixed + set) is :ratio(given, _) and given == ratio
  })

  lean = enough.filter(set => not set.any(spare => enough.has(set.filter(other => other != spare))))
  freewheels.filter(freewheel => lean.any(set => set.has(freewheel)))
}

fn speeds(box: PlainBox, joints: [Joint]) -> List<Text> {
  var lines: List<Text> = ["part speed"]
  for member in 1..box.names.size {
    speed = speeds_of(box, joints, member)?.only_value()
    lines.push("{box.names[member]} {number_or(speed, "free")}")
  }

  lines
}

// There's an unknown for each source of torque, and the engine's is the first.
fn torques(box: PlainBox, joints: [Joint]) -> List<Text> {
  sources = [Joint { part: "the engine", terms: [(box.input, 1)] }]
    + joints
    + [Joint { part: "the load", terms: [(box.output, 1)] }]
    + [Joint { part: "the mountings", terms: [(0, 1)] }]
  rows = List.filled_by(box.names.size, member => model.row(sources.size, pushes(sources, member)))

  var lines: List<Text> = ["on from torque"]
  for shaft in box.shafts + [0] {
    for part, terms in pushes(sources, shaft).group_by(((at, _)) => "{sources[at].part}") {
      lines.push("{box.names[shaft]} {part} {number_or(model.value(rows, terms, 0), "shared")}")
    }
  }

  lines
}

// Returns (source, coefficient) for each torque on the member.
fn pushes(sources: [Joint], member: Int) -> List<(Int, Int)> {
  var terms = List<(Int, Int)>()
  for at, source in sources {
    for (target, coefficient) in source.terms {
      if target == member { terms.push((at, coefficient)) }
    }
  }

  terms
}

// Searches the solutions, as a member would by hand.
pub fn loads(box: PlainBox) -> List<Text> {
  solved = box.gears.map(gear => solution(box, gear))
  ["part gear torque"] + box.couplings.map(joint => {
    var loads = List<Load>()
    for at, lines in solved {
      loads += lines.filter_map(line => read_load(line, joint.part, box.gears[at].name))
    }

    "{joint.part} {heaviest(loads)}"
  })
}

// There's no size if the torque is shared.
type Load { gear: Text, size: Ratio? }

fn read_load(line: Str, part: Str, gear: Str) -> Load? {
  [_, source, amount, ..] = line.words().list() else return none
  if source != part { return none }
  if amount == "shared" { return Load { gear, size: none } }

  numbers = amount.split('/').map(digits => digits.to_int() else panic("expected a fraction"))
  Load { gear, size: (numbers[0].abs(), numbers.get(1) else 1) }
}

fn heaviest(loads: [Load]) -> Text {
  if loads.first_where(load => load.size is none) is some(load) { return "{load.gear} shared" }

  sizes = loads.filter_map(load => load.size)
  at = sizes.find_where(size => not sizes.any(other => model.is_below(size, other)))
    else return "none"
  "{loads[at].gear} {exact(sizes[at])} {rounded(sizes[at])}"
}

// A fault, and how each of the box's gears behaves with it.
pub data PlainFault { name: Text, gears: List<Felt> }

// An overrun is "coasts" or "brakes", or is empty if the gear doesn't drive.
pub data Felt { symptom: Text, overrun: Text, sound_overrun: Text }

// What a driver says of a gear.
pub type Told = symptom | overrun | both

// Returns the options' names. An overrun can't be told if there's none.
pub fn Felt.words(self, told: Told) -> List<Text> {
  if told is :symptom or @overrun.is_empty() { return [@symptom] }
  if told is :both { [@symptom, @overrun] } else { [@overrun] }
}

pub fn Felt.cell(self) -> Text {
  if @overrun == "coasts" and @sound_overrun != "coasts" { return "{@symptom}+coasts" }
  if @overrun == "brakes" and @sound_overrun == "coasts" { "{@symptom}+brakes" } else { @symptom }
}

pub fn faults(box: PlainBox) -> List<PlainFault> {
  slipping = box.couplings.map(joint => fault(box, "{joint.part} never holds", lost: [joint]))
  stuck = box.couplings.map(joint => {
    fault(box, "{joint.part} never releases", gained: [Joint { ..joint, is_freewheel: false }])
  })

  stripped = box.meshes.map(mesh => {
    name = "teeth stripped between {box.names[mesh.gear]} and {box.names[mesh.planet]}"
    fault(box, name, lost: [mesh.joint])
  })

  broken = box.planets.map(planet => {
    meshes = box.meshes.filter(mesh => mesh.gear == planet.member or mesh.planet == planet.member)
    fault(box, "planet {box.names[planet.member]} is broken", lost: meshes.map(mesh => mesh.joint))
  })

  seized = box.planets.map(planet => {
    pin = tie("pin", planet.member, planet.carrier)
    fault(box, "planet {box.names[planet.member]} is seized on its pin", gained: [pin])
  })

  [slipping, stuck, stripped, broken, seized].join([])
    + stripped_wheels(box)
    + broken_shafts(box)
    + backward_freewheels(box)
}

fn backward_freewheels(box: PlainBox) -> List<PlainFault> {
  box.couplings.filter(joint => joint.is_freewheel).map(freewheel => {
    [(shaft, _), (other, _)] = freewheel.terms else panic("a freewheel has two shafts")
    swapped = Joint { ..tie(freewheel.part, other, shaft), is_freewheel: true }
    fault(box, "{freewheel.part} is fitted backward", lost: [freewheel], gained: [swapped])
  })
}

fn stripped_wheels(box: PlainBox) -> List<PlainFault> {
  wheels = box.meshes.filter(mesh => mesh.keyword != "planet").group_by(mesh => {
    "the {mesh.teeth}-tooth {mesh.keyword} of {box.names[mesh.gear]}"
  })

  var found = List<PlainFault>()
  for wheel, meshes in wheels {
    if meshes.size == 1 { continue }
    found.push(fault(box, "teeth stripped on {wheel}", lost: meshes.map(mesh => mesh.joint)))
  }

  found
}

fn broken_shafts(box: PlainBox) -> List<PlainFault> {
  gearing = box.meshes.map(mesh => mesh.joint)
  everything = joints_with(box, box.controls)
  var found = List<PlainFault>()
  for shaft in box.shafts {
    name = box.names[shaft]
    if shaft == box.input {
      found.push(broken_shaft(box, "input shaft {name} is snapped", shaft, moving: everything))
    } else if shaft == box.output {
      found.push(broken_shaft(box, "output shaft {name} is snapped", shaft, moving: everything))
    } else if acts_on(gearing, shaft) and acts_on(box.couplings, shaft) {
      found.push(broken_shaft(box, "{name} is sheared from its gears", shaft, moving: gearing))
    }
  }

  found
}

fn acts_on(joints: [Joint], member: Int) -> Bool { not pushes(joints, member).is_empty() }

// The joints in `moving` leave the shaft for a new piece, and all else stays behind.
fn broken_shaft(box: PlainBox, name: Str, shaft: Int, moving: [Joint]) -> PlainFault {
  piece = box.names.size
  broken = PlainBox { ..box, names: box.names + ["piece"] }
  gears = box.gears.map(gear => {
    sound = joints_with(box, gear.applied)
    faulty = sound.map(joint => if moving.has(joint) { moved(joint, shaft, piece) } else { joint })
    felt(outcome_of(box, sound), outcome_of(broken, faulty))
  })

  PlainFault { name, gears }
}

fn moved(joint: Joint, from: Int, to: Int) -> Joint {
  terms = joint.terms.map(((member, factor)) => (if member == from { to } else { member }, factor))
  Joint { ..joint, terms }
}

fn fault(box: PlainBox, name: Str, lost: [Joint] = [], gained: [Joint] = []) -> PlainFault {
  gears = box.gears.map(gear => {
    sound = joints_with(box, gear.applied)
    faulty = sound.filter(joint => not lost.has(joint)) + gained
    felt(outcome_of(box, sound), outcome_of(box, faulty))
  })

  PlainFault { name, gears }
}

fn felt(sound: Outcome, faulty: Outcome) -> Felt {
  Felt { symptom: symptom(sound, faulty), overrun: overrun(faulty), sound_overrun: overrun(sound) }
}

fn overrun(outcome: Outcome) -> Text {
  :ratio(_, coasts) = outcome else return ""
  if coasts { "coasts" } else { "brakes" }
}

fn symptom(sound: Outcome, faulty: Outcome) -> Text {
  if faulty == sound { return "works" }
  match (sound, faulty) {
    (_, :neutral) => "slips"
    (:ratio(before, _), :ratio(after, _)) => compare_ratios(before, after)
    (_, :ratio(_, _)) => "creeps"
    (:both_held, _) => "slips"
    (:input_held, :both_held) => "works"
    else => "binds"
  }
}

fn compare_ratios(before: Ratio, after: Ratio) -> Text {
  if before.0.sign() != after.0.sign() { panic("no single fault reverses a gear") }
  if after == before { return "works" }
  if after.0.abs() * before.1 > before.0.abs() * after.1 { "too-low" } else { "too-high" }
}

// Returns the gear's result in the chart, if that result rules out saying these words of it.
pub fn result_against(box: PlainBox, gear: PlainGear, words: [Str]) -> Text? {
  sound = outcome_of(box, joints_with(box, gear.applied))
  needs_ratio = words[0] is "too-low" | "too-high" or words is ["works", "coasts" | "brakes"]
  is_ruled_out = match sound {
    :ratio(_, _) => words.has("creeps")
    :neutral => needs_ratio or words.has("slips")
    :input_held | :both_held => needs_ratio or words.has("binds")
    :output_held => needs_ratio
  }

  if is_ruled_out { describe(sound) } else { none }
}

// The answer to a driver who says each word of the gear with that number. Some fault has to fit.
pub fn diagnosis(box: PlainBox, possible: [PlainFault], report: [(Int, Text)]) -> List<Text> {
  suspects =
    possible.filter(other => report.all(((at, word)) => other.gears[at].words(:both).has(word)))
  count = if suspects.size == 1 { "1 single fault" } else { "{suspects.size} single faults" }
  sound = fault(box, "no fault")
  heading = if report.all(((at, word)) => sound.gears[at].words(:both).has(word)) {
    "Nothing is wrong in those gears, but {count} could hide from them:"
  } else {
    "{count} would explain all the symptoms:"
  }

  [heading, "fault {box.gears.map(gear => gear.name).join(" ")}"]
    + suspects.map(suspect => "{suspect.name} {suspect.gears.map(gear => gear.cell()).join(" ")}")
}

// Words the answers for a person to read.
import unicode
import ./diagnosis { Behavior, Observation, fits_sound_box, predict, suspects }
import ./fault { Fault }
import ./fraction { Fraction }
import ./gearbox { Gear, Gearbox }
import ./holding
import ./peak { Peak }
import ./speed
import ./torque { Torque }
import ./train { Member, Tie, Train, casing }
import ./verdict { Verdict, can_run_away, can_turn, describe, drives, has_ratio, is_neutral, judge }

// A line for each gear, with its ratio if it has one.
pub fn chart(box: Gearbox) -> Text {
  var rows: List<List<Text>> = [["gear", "applies", "result", "ratio"]]
  for gear in box.gears {
    rows.push([gear.name, list_names(gear.applied)] + result_cells(box.train(gear.applied)))
  }

  unicode.format_table(rows, [:left, :left, :left, :right, :right])
}

spec fn words_for_drive(train: Train, ratio: Fraction) -> [u8] {
  match (ratio.numerator.value() > 0, can_run_away(train)) {
    (true, false) => "drive"
    (true, true) => "drive (coasts)"
    (false, false) => "reverse"
    (false, true) => "reverse (coasts)"
  }
}

fn result_cells(train: Train) -> List<Text> {
  // A train that drives shows its exact ratio, and any other shows no number at all.
  claim if drives(train) {
    result.size == 3 and any ratio: Fraction {
      has_ratio(train, ratio)
        and result[1] == ratio.spelling()
        and result[0] == words_for_drive(train, ratio)
    }
  } else if is_neutral(train) {
    result == ["neutral"]
  } else if can_turn(train, train.input) {
    result == ["lockup (output held)"]
  } else if can_turn(train, train.output) {
    result == ["lockup (input held)"]
  } else {
    result == ["lockup"]
  }

  verdict = judge(train)
  ratio = verdict.ratio() else return [describe(verdict)]
  [describe(verdict), ratio.text(), ratio.decimal()]
}

pub fn survey_line(box: Gearbox, applied: [Tie]) -> Text {
  "{list_names(applied)}: {summarize(box.train(applied))}\n"
}

// The full working for one selection.
pub fn solution(box: Gearbox, gear: Gear) -> Text {
  train = box.train(gear.applied)
  loading = holding.under_power(train)
  freewheels = loading?.freewheels else []
  ending = if freewheels.is_empty() { "" } else { " and {list_names(freewheels)} holding" }
  heading = "{gear.name}: {summarize(train)}, with {list_names(gear.applied)} applied{ending}\n"
  if judge(train) is :lockup(:input) | :lockup(:both) {
    return heading + indent("The input can't turn, so there are no speeds or torques.")
  }

  torques = if loading is some(found) {
    torque_table(box, found.torques)
  } else {
    "No torque passes from the input to the output."
  }

  heading + indent(speed_table(box, train)) + indent(torques)
}

fn speed_table(box: Gearbox, train: Train) -> Text {
  var rows: List<List<Text>> = [["part", "speed"]]
  for member, cells in speed_cells(train) {
    if member != casing { rows.push([box.names[member]] + cells) }
  }

  unicode.format_table(rows, [:left, :right, :right])
}

fn speed_cells(train: Train) -> List<List<Text>> {
  claim result.size == train.member_count
  claim every member, cells in result {
    if speed.is_settled(train, member) {
      cells.size == 2 and any exact: Fraction {
        speed.turns_at(train, member, exact) and cells[0] == exact.spelling()
      }
    } else {
      cells == ["free"]
    }
  }

  speed.all(train).map(found => cells_or(found, "free"))
}

// Planets are left out, since their teeth alone turn them and those torques cancel.
fn torque_table(box: Gearbox, torques: [Torque]) -> Text {
  var rows: List<List<Text>> = [["on", "from", "torque"]]
  for torque in torques.sorted_by(torque => (torque.member == casing, torque.member)) {
    if box.planets.any(planet => planet.member == torque.member) { continue }
    source: Text = match torque.source {
      :engine => "the engine"
      :load => "the load"
      :mountings => "the mountings"
      :part(name) => name
    }

    rows.push([box.names[torque.member], source] + cells_or(torque.amount, "shared"))
  }

  unicode.format_table(rows, [:left, :left, :right, :right])
}

// A line for each band, clutch and freewheel, with the gear that works it hardest.
pub fn loads(box: Gearbox) -> Text {
  var rows: List<List<Text>> = [["part", "gear", "torque"]]
  parts = box.couplings()
  for at, found in peak.all(box) { rows.push([parts[at].name] + peak_cells(box, found)) }

  unicode.format_table(rows, [:left, :left, :right, :right])
}

fn peak_cells(box: Gearbox, found: Peak?) -> List<Text> {
  claim if found is some(heaviest) {
    result.size >= 2
      and result[0] == box.gears[heaviest.gear_index].name
      and if heaviest.amount is some(exact) {
        result[1] == exact.abs().spelling()
      } else {
        result[1..] == ["shared"]
      }
  } else {
    result == ["none"]
  }

  heaviest = found else return ["none"]
  [box.gears[heaviest.gear_index].name] + cells_or(heaviest.amount?.abs(), "shared")
}

// Sets a paragraph under its heading.
fn indent(paragraph: Str) -> Text { "\n" + paragraph.lines().map(line => "  {line}\n").join("") }

// Lists the suspects, and how every gear would behave with each, so that the driver can see which
// gear to try next.
pub fn diagnosis(box: Gearbox, observations: [Observation]) -> Text {
  faults = suspects(box, observations)
  has_trouble = not fits_sound_box(box, observations)
  if faults.is_empty() {
    return if has_trouble {
      "No single fault explains all the symptoms.\n"
    } else {
      "Nothing is wrong in those gears, and no single fault could hide from them.\n"
    }
  }

  count = faults.size.with_noun("single fault", "single faults")
  heading = if has_trouble {
    "{count} would explain all the symptoms:\n"
  } else {
    "Nothing is wrong in those gears, but {count} could hide from them:\n"
  }

  var rows: List<List<Text>> = [["fault"] + box.gears.map(gear => gear.name)]
  for fault in faults {
    symptoms = box.gears.map(gear => describe_behavior(predict(box, fault, gear)))
    rows.push([describe_fault(box, fault)] + symptoms)
  }

  heading + indent(unicode.format_table(rows, []))
}

fn describe_behavior(behavior: Behavior) -> Text {
  change = match (behavior.sound_overrun, behavior.overrun) {
    (none | some(:brakes), some(:coasts)) => "+coasts"
    (some(:coasts), some(:brakes)) => "+brakes"
    else => ""
  }

  "{behavior.symptom.word}{change}"
}

fn describe_fault(box: Gearbox, fault: Fault) -> Text {
  match fault {
    :slipping(tie) => "{tie.name} never holds"
    :stuck(tie) => "{tie.name} never releases"
    :stripped(mesh) =>
      "teeth stripped between {box.names[mesh.member]} and {box.names[mesh.planet]}"
    :broken(planet) => "planet {box.names[planet.member]} is broken"
    :seized(planet) => "planet {box.names[planet.member]} is seized on its pin"
    :stripped_wheel(wheel) =>
      "teeth stripped on the {wheel.teeth}-tooth {wheel.kind.name} of {box.names[wheel.shaft]}"
    :snapped_input => "input shaft {box.names[box.input]} is snapped"
    :snapped_output => "output shaft {box.names[box.output]} is snapped"
    :sheared(drum) => "{box.names[drum]} is sheared from its gears"
    :backward(freewheel) => "{freewheel.name} is fitted backward"
  }
}

fn summarize(train: Train) -> Text {
  // As in a chart, only a train that drives shows a number, which is its exact ratio.
  claim if drives(train) {
    any ratio: Fraction {
      has_ratio(train, ratio)
        and result.bytes.starts_with(
          words_for_drive(train, ratio) + ", ratio ".bytes + ratio.spelling() + " (".bytes
        )
    }
  } else if is_neutral(train) {
    result == "neutral"
  } else {
    result is "lockup" | "lockup (input held)" | "lockup (output held)"
  }

  verdict = judge(train)
  ratio = verdict.ratio() else return describe(verdict)
  "{describe(verdict)}, ratio {ratio.text()} ({ratio.decimal()})"
}

fn list_names(ties: [Tie]) -> Text {
  if ties.is_empty() { "nothing" } else { ties.map(tie => tie.name).join(" + ") }
}

// The cells for an exact number and its decimal, or else a word for why there's no number.
fn cells_or(number: Fraction?, word: Str) -> List<Text> {
  claim if number is some(exact) {
    result.size == 2 and result[0] == exact.spelling()
  } else {
    result == [word]
  }

  if number is some(exact) { [exact.text(), exact.decimal()] } else { [word] }
}

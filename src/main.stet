// The command line. This is the only module that reads a file or prints.
import cli
import io
import system
import ./box_file
import ./diagnosis { Observation, Symptom }
import ./gearbox { Gear, Gearbox, UnknownName }
import ./objection
import ./report
import ./subsets
import ./train { Tie }

// Solves a planetary gearbox exactly, and diagnoses its faults. BOX is a file of tooth counts and
// connections, in the format that README.md describes.
type Command =
  | chart(box: cli.File)  // list each gear as drive, reverse, neutral or lockup
  // give the speeds and torques in these gears, or all
  | solve(box: cli.File, gears: List<Text>, Solve)
  | loads(box: cli.File)               // give the most torque on each band, clutch and freewheel
  | survey(box: cli.File)              // try every combination of bands and clutches
  | diagnose(box: cli.File, Symptoms)  // list the single faults that explain how the gears behave

data Solve {
  apply: List<Text>,  // apply just these bands and clutches, in place of naming gears
}

data Symptoms {
  works: List<Text>,     // gears that behave as they should
  slips: List<Text>,     // gears that wrongly free the engine or the output
  binds: List<Text>,     // gears in which the box locks up
  creeps: List<Text>,    // gears that drive but shouldn't, such as neutral
  too_low: List<Text>,   // gears that drive the right way, at too large a ratio
  too_high: List<Text>,  // gears that drive the right way, at too small a ratio
  coasts: List<Text>,    // gears that drive, with no engine braking
  brakes: List<Text>,    // gears that drive, with engine braking
}

Command is cli.Cli
Solve is cli.Cli { apply as "--apply NAME,..." }

Symptoms is cli.Cli {
  works as "--works GEAR,...",
  slips as "--slips GEAR,...",
  binds as "--binds GEAR,...",
  creeps as "--creeps GEAR,...",
  too_low as "--too-low GEAR,...",
  too_high as "--too-high GEAR,...",
  coasts as "--coasts GEAR,...",
  brakes as "--brakes GEAR,..."
}

// Each case holds the message for the user.
type Failure = bad_box(Text) | bad_request(Text) | lost_output(Text)

fn read_box(file: cli.File) -> Gearbox {
  text = io.read_text(file.path()) catch e { fail Failure.bad_request(e.unquoted()) }
  box_file.parse(text) catch mistake {
    line = if mistake.line_number is some(number) { ":{number}" } else { "" }
    fail Failure.bad_box("{file.text()}{line}: {mistake.message}")
  }
}

fn print(text: Str) {
  io.with_stdout(add => add(text)) catch e { fail Failure.lost_output("output was lost: {e}") }
}

// An option that takes names may be repeated, or list them with commas.
fn split_names(values: [Text]) -> List<Text> {
  values.flat_map(value => value.split(',').map(name => "{name}"))
}

fn choose_gears(box: Gearbox, gear_names: [Text], control_names: [Text]) -> List<Gear> {
  var gears = List<Gear>(), applied = List<Tie>()
  for name in split_names(gear_names) { gears.push(box.gear(name)) }
  for name in split_names(control_names) {
    if gearbox.objection_to_applying(name, box.freewheels) is some(reason) {
      fail Failure.bad_request(reason)
    }

    applied.push_unique(box.control(name))
  }

  if not applied.is_empty() { gears.push(Gear { name: "selection", applied }) }
  if gears.is_empty() { box.gears } else { gears }
}

fn solve(file: cli.File, gear_names: [Text], options: Solve) {
  // A gear may have a band's name, so a space for a comma would pass for two selections.
  if not gear_names.is_empty() and not options.apply.is_empty() {
    fail Failure.bad_request(
      "put commas between the names for --apply, or solve gears in a separate run"
    )
  }

  box = read_box(file)
  gears = choose_gears(box, gear_names, options.apply)
  print(gears.map(gear => report.solution(box, gear)).join("\n"))
}

// There may be a great many lines, so each is printed as it's ready.
fn survey(box: Gearbox) {
  for chosen in subsets.of(box.controls.size) {
    print(report.survey_line(box, chosen.map(at => box.controls[at])))
  }
}

// A report with several mistakes is refused for the first in this order, however it was typed.
// Every gear is looked up before any symptom is judged, so unknown names come before the rest.
fn observe(box: Gearbox, symptoms: Symptoms) -> List<Observation> {
  options = [
    (Symptom.slips, symptoms.slips),
    (Symptom.binds, symptoms.binds),
    (Symptom.creeps, symptoms.creeps),
    (Symptom.works, symptoms.works),
    (Symptom.too_low, symptoms.too_low),
    (Symptom.too_high, symptoms.too_high),
    (Symptom.coasts, symptoms.coasts),
    (Symptom.brakes, symptoms.brakes),
  ]

  var observations = List<Observation>()
  for (symptom, gear_names) in options {
    for name in split_names(gear_names) {
      observations.push(Observation { gear: box.gear(name), symptom })
    }
  }

  observations
}

fn diagnose(box: Gearbox, symptoms: Symptoms) {
  observations = observe(box, symptoms)
  if observations.is_empty() {
    fail Failure.bad_request(
      "name at least one gear with --works, --slips, --binds or --creeps, "
        + "or with --too-low, --too-high, --coasts or --brakes"
    )
  }

  if objection.find(box, observations) is some(found) { fail Failure.bad_request(found.text()) }
  print(report.diagnosis(box, observations))
}

fn run() {
  // Help is printed like any other answer, so that losing it gets the same exit code.
  command = cli.read<Command>("epicyclic", prints_help: false) catch e {
    if e.reason is not :help { fail e }
    return print(e.help.map(line => "{line}\n").join(""))
  }

  match command {
    :chart(file) => print(report.chart(read_box(file)))
    :solve(file, gear_names, options) => solve(file, gear_names, options)
    :loads(file) => print(report.loads(read_box(file)))
    :survey(file) => survey(read_box(file))
    :diagnose(file, symptoms) => diagnose(read_box(file), symptoms)
  }
}

fn stop(exit_code: u8, message: Str) -> u8 {
  io.report(exit_code, "epicyclic: {system.unquoted_line(message)}")
}

fn main() -> u8 {
  run() catch e {
    return match e {
      cli.Error(wrong) => cli.report(wrong)
      Failure(:bad_box(message)) => stop(1, message)
      Failure(:bad_request(message)) => stop(2, message)
      UnknownName(unknown) => stop(2, unknown.text())
      Failure(:lost_output(message)) => stop(3, message)
    }
  }

  0
}

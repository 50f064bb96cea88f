// Compares what each command prints for made-up boxes with what the model says that it should.
import server/scenarios { run_command }
import ../main { with_box }
import ../plain_box { Joint, PlainBox, PlainGear }
import ../plain_report { Told }
import ./refusals { advice_to_check_file, refusal, use_commas }

// Runs a command on a made-up box. The fixed answers cover the padding and the blank lines.
fn expect_lines(box: PlainBox, arguments: Str, expected: [Text]) {
  with_box(box.text, () => {
    ran = run_command(arguments)
    lines = ran.stdout.lines().map(line => line.words().list().join(" "))
    expect ran.stderr == "" and ran.exit_code == 0
    expect lines.filter(line => not line.is_empty()) == expected
  })
}

test "a made-up box gets the model's chart" (seed: u64) with scenarios {
  box = each(PlainBox.from_seed(seed), PlainBox.with_freewheels(seed))
  expect_lines(box, "chart box", plain_report.chart(box))
}

test "a made-up box gets the model's survey" (seed: u64) with scenarios {
  box = each(PlainBox.from_seed(seed), PlainBox.with_freewheels(seed))
  expect_lines(box, "survey box", plain_report.survey(box))
}

test "a made-up box gets the model's speeds and torques" (seed: u64) with scenarios {
  box = each(
    PlainBox.from_seed(seed),
    PlainBox.with_freewheels(seed),
    PlainBox.with_freewheel_holding(seed),
  )
  expect_lines(box, "solve box", plain_report.solutions(box))
}

test "a made-up box gets the model's loads" (seed: u64) with scenarios {
  box = each(
    PlainBox.from_seed(seed),
    PlainBox.with_freewheels(seed),
    PlainBox.with_freewheel_holding(seed),
  )
  expect_lines(box, "loads box", plain_report.loads(box))
}

// Returns the words of each line that the command prints, without their signs.
fn unsigned_rows(arguments: Str) -> List<List<Text>> {
  ran = run_command(arguments)
  expect ran.exit_code == 0
  ran.stdout.lines().map(line => line.words().map(word => "{word.trim_prefix("-")}"))
}

test "each load is in its gear's solution, on both of the part's shafts" (seed: u64)
    with scenarios {
  box = each(PlainBox.from_seed(seed), PlainBox.with_freewheel_holding(seed))
  with_box(box.text, () => {
    for load in unsigned_rows("loads box")[1..] {
      if load[1] == "none" { continue }
      rows = unsigned_rows("solve box {load[1]}").filter(row => row.get(1) == load[0])
      expect rows.size == 2 and rows.all(row => row[2..] == load[2..])
    }
  })
}

fn pick_controls(box: PlainBox, picks: [u8]) -> List<Joint> {
  picks.map(pick => box.controls[Int(pick) % box.controls.size])
}

fn solution_with(box: PlainBox, named: [Joint]) -> List<Text> {
  plain_report.solution(box, PlainGear { name: "selection", applied: Set.of(named).keys() })
}

test "a made-up box is solved with any bands and clutches, even if one is named twice" (
  seed: u64,
  picks: [u8; 3],
) with scenarios {
  box = PlainBox.from_seed(seed)
  named = pick_controls(box, picks)
  names = named.map(control => control.part).join(",")
  expect_lines(box, "solve box --apply {names}", solution_with(box, named))
}

test "--apply solves just the one selection that was named, or refuses" (seed: u64, picks: [u8; 3])
    with scenarios {
  box = PlainBox.from_seed(seed)
  named = pick_controls(box, picks)
  lead = each("", "{box.gears[0].name} ")
  gaps = [each(",", " --apply ", " "), each(",", " --apply ", " ")]
  names = "{named[0].part}{gaps[0]}{named[1].part}{gaps[1]}{named[2].part}"
  arguments = "solve box {lead}--apply {names}"
  if lead.is_empty() and not gaps.has(" ") {
    expect_lines(box, arguments, solution_with(box, named))
  } else {
    with_box(box.text, () => { expect run_command(arguments) == refusal(2, use_commas) })
  }
}

test "a fault in a made-up box gets the model's diagnosis" (seed: u64, picks: [u8; 3])
    with scenarios {
  box = each(
    PlainBox.from_seed(seed),
    PlainBox.with_shared_wheels(seed),
    PlainBox.with_freewheels(seed),
    PlainBox.with_freewheel_holding(seed),
  )
  tried = picks.map(pick => (Int(pick) % box.gears.size, Told.all[Int(pick) / box.gears.size % 3]))

  // Faults that feel the same in those gears would give the same command line.
  faults = plain_report.faults(box)
  reports = faults.map(real => {
    tried.flat_map(((at, told)) => real.gears[at].words(told).map(word => (at, "{word}")))
  })

  for said in Set.of(reports) {
    options = said.map(((at, word)) => "--{word} {box.gears[at].name}").join(" ")
    expect_lines(box, "diagnose box {options}", plain_report.diagnosis(box, faults, said))
  }
}

// All that can be said of one gear without contradicting oneself.
fn consistent_reports() -> List<Text> {
  var reports: List<Text> = ["slips", "binds", "coasts", "brakes"]
  for word in ["works", "creeps", "too-low", "too-high"] {
    reports += [word, "{word} coasts", "{word} brakes"]
  }

  reports
}

test "a refusal that rests on a made-up box starts with the gear's result and the chart" (
  seed: u64,
  pick: u8,
) with scenarios {
  box = each(PlainBox.from_seed(seed), PlainBox.with_freewheel_holding(seed))
  gear = box.gears[Int(pick) % box.gears.size]
  with_box(box.text, () => {
    for said in consistent_reports() {
      words = said.words().list()
      ran = run_command("diagnose box {words.map(word => "--{word} {gear.name}").join(" ")}")
      if plain_report.result_against(box, gear, words) is some(result) {
        expect ran.exit_code == 2 and ran.stdout == ""
        expect ran.stderr.starts_with("epicyclic: {advice_to_check_file(gear.name, result)}")
      } else {
        expect ran.exit_code == 0 and ran.stderr == ""
      }
    }
  })
}

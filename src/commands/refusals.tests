// The messages and exit codes for a wrong command line, report or file.
import server/scenarios { CommandResult, run_command, write_file }
import ../main { with_box, with_examples }
import ../sample_boxes { model_t, simpson }

pub fn refusal(exit_code: u8, message: Str) -> CommandResult {
  CommandResult { exit_code, stderr: "epicyclic: {message}\n" }
}

pub const use_commas = "put commas between the names for --apply, or solve gears in a separate run"

test "a space for a comma in --apply is refused" with scenarios {
  with_examples(() => {
    expect run_command("solve wilson --apply first second") == refusal(2, use_commas)
  })
}

test "a freewheel can't be applied" with scenarios {
  with_examples(() => {
    expect run_command("solve simpson --apply forward-clutch,sprag")
      == refusal(2, "'sprag' is a freewheel, which always acts and can't be applied")
  })
}

pub fn advice_to_check_file(gear: Str, result: Str) -> Text {
  "the file's result for '{gear}' is {result}. Check the file with the chart command first."
}

const use_works = "If it's right, the gear does that in a sound box too, so report it with --works"

const use_creeps =
  "If it's right, the gear has no ratio in a sound box, so report it with --creeps if it drives"

const drop_works =
  "If it's right, the gear has no ratio in a sound box, so it doesn't work if it coasts or brakes"

test "symptoms that can't be meant are refused" with scenarios {
  (options, message) = each(
    (
      "",
      "name at least one gear with --works, --slips, --binds or --creeps, "
        + "or with --too-low, --too-high, --coasts or --brakes",
    ),
    ("--slips low --works high,low", "'low' is reported with two different symptoms"),
    ("--slips neutral", "{advice_to_check_file("neutral", "neutral")} {use_works}"),
    ("--creeps low", "{advice_to_check_file("low", "drive")} {use_works}"),
    ("--too-low low --too-high low", "'low' is reported with two different symptoms"),
    ("--too-low low --works low", "'low' is reported with two different symptoms"),
    ("--too-low neutral", "{advice_to_check_file("neutral", "neutral")} {use_creeps}"),
    ("--too-high brake", "{advice_to_check_file("brake", "lockup (output held)")} {use_creeps}"),
    ("--coasts low --brakes low", "'low' is reported with two different symptoms"),
    ("--coasts low --slips low", "'low' is reported with two different symptoms"),
    ("--brakes low --binds low", "'low' is reported with two different symptoms"),
    (
      "--coasts neutral --works neutral",
      "{advice_to_check_file("neutral", "neutral")} {drop_works}",
    ),
    (
      "--brakes brake --works brake --creeps neutral",
      "{advice_to_check_file("brake", "lockup (output held)")} {drop_works}",
    ),
    ("--binds top", "there's no gear named 'top' (the box has low, high, reverse, neutral, brake)"),
  )
  with_examples(() => {
    expect run_command("diagnose model-t {options}") == refusal(2, message)
  })
}

test "a report with several mistakes is refused for its slipping gear first" with scenarios {
  with_examples(() => {
    expect run_command("diagnose model-t --too-low brake --creeps low --slips neutral")
      == refusal(2, "{advice_to_check_file("neutral", "neutral")} {use_works}")
  })
}

test "a report's options are checked in one order, however they're typed" with scenarios {
  order = ["slips", "binds", "creeps", "works", "too-low", "too-high", "coasts", "brakes"]
  at = each(1..order.size)
  with_examples(() => {
    expect run_command("diagnose hub --{order[at]} later --{order[at - 1]} earlier")
      == refusal(2, "there's no gear named 'earlier' (the box has released)")
  })
}

test "a refusal of a real symptom sends the driver to the file's mistake" with scenarios {
  with_box(simpson.replace("ring tailshaft  62 meshes rear 17\n", ""), () => {
    expect run_command("diagnose box --slips reverse --works second") == refusal(
      2,
      "the file's result for 'reverse' is neutral. Check the file with the chart command first. "
        + "If it's right, the gear does that in a sound box too, so report it with --works",
    )
  })
}

test "a neutral can't both work and brake" with scenarios {
  with_examples(() => {
    expect run_command("diagnose simpson --works neutral --brakes neutral")
      == refusal(2, "{advice_to_check_file("neutral", "neutral")} {drop_works}")
  })
}

test "a driver is told both ways to report a gear that always locks up" with scenarios {
  with_box(model_t + "gear lock applies high-clutch brake-band", () => {
    advice = "{use_works}, or with --slips if a shaft that it should hold can turn"
    expect run_command("diagnose box --binds lock")
      == refusal(2, "{advice_to_check_file("lock", "lockup")} {advice}")
  })
}

test "an unknown name is refused, with the names that the box has" with scenarios {
  with_examples(() => {
    known = "first, second, third, top, reverse"
    expect run_command("solve wilson fifth")
      == refusal(2, "there's no gear named 'fifth' (the box has {known}, released)")
    expect run_command("solve wilson --apply top,")
      == refusal(2, "there's no band or clutch named '' (the box has {known})")

    write_file("bare", "input a\noutput b\n")
    expect run_command("solve bare --apply top")
      == refusal(2, "there's no band or clutch named 'top' (the box has none)")
  })
}

test "a file that's wrong or missing is refused" with scenarios {
  with_examples(() => {
    write_file("typo", "input a\nband b holds c\n")
    write_file("empty", "")
    expect run_command("chart typo")
      == refusal(1, "typo:2: no shaft named 'c' comes before this line")
    expect run_command("chart empty") == refusal(1, "empty: the box has no input line")
    expect run_command("chart missing") == refusal(2, "missing: no such file or folder")
    expect run_command("chart").exit_code == 2
  })
}

const ring_too_small = "a ring needs more teeth than the sun inside it"

test "a ring that's no larger than its sun is refused at the later line" with scenarios {
  equal = """
    input engine
    output tailshaft
    shaft drum
    carrier tailshaft carries p
    ring drum 60 meshes p 14
    band low holds drum
    sun engine 60 meshes p 14
    """
  with_examples(() => {
    write_file("typo", simpson.replace("tailshaft  62", "tailshaft  26"))
    write_file("equal", equal)
    expect run_command("chart typo")
      == refusal(1, "typo:13: {ring_too_small}, but the ring has 26 and the sun has 28")
    expect run_command("loads equal")
      == refusal(1, "equal:7: {ring_too_small}, but the ring has 60 and the sun has 60")
  })
}

test "a # in a gear's name is refused" with scenarios {
  (command, name) = each(("chart", "no#2"), ("loads", "second#"))
  with_box(simpson.replace("gear second", "gear {name}"), () => {
    expect run_command("{command} box")
      == refusal(1, "box:23: a word can't hold a '#', and a comment needs a space before it")
  })
}

test "loads fails as a chart does" with scenarios {
  file = each("typo", "empty", "missing")
  with_examples(() => {
    write_file("typo", "input a\nband b holds c\n")
    write_file("empty", "")
    expect run_command("loads {file}") == run_command("chart {file}")
    expect run_command("loads").exit_code == 2
    expect run_command("loads simpson low").exit_code == 2
  })
}

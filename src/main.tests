// Runs the real main on a simulated machine, for the tests in commands/.
import server/scenarios { CommandResult, run_command, start_command }
import ./sample_boxes {
  banded_ravigneaux, banded_simpson, hub, lock_gear, model_t, overdrive, pump, ravigneaux, simpson,
  twin_bands, two_freewheels, two_stage, wilson,
}

pub fn with_examples(scene: fn()) {
  scenarios.run(
    main,
    autostart: false,
    files: [
      ("model-t", model_t),
      ("simpson", simpson),
      ("ravigneaux", ravigneaux),
      ("wilson", wilson),
      ("two-stage", two_stage),
      ("overdrive", overdrive),
      ("two-freewheels", two_freewheels),
      ("pump", pump),
      ("hub", hub),
      ("twin-bands", twin_bands),
      ("banded-simpson", banded_simpson),
      ("banded-ravigneaux", banded_ravigneaux),
      ("simpson-lock", banded_simpson + lock_gear),
    ],
    scene,
  )
}

// Runs the scene on a machine whose only file is named "box".
pub fn with_box(text: Str, scene: fn()) {
  scenarios.run(main, autostart: false, files: [("box", text)], scene)
}

pub fn expect_output(arguments: Str, lines: Str) {
  with_examples(() => {
    expect run_command(arguments) == CommandResult { stdout: "{lines}\n" }
  })
}

test "a reader that goes away ends the tool with 141" with scenarios {
  with_examples(() => {
    process = start_command(each("chart model-t", "loads model-t"))
    process.close_output()
    expect process.wait_for_exit(1m) == 141
  })
}

// These tests run the real main on a simulated machine.
import server/scenarios { CommandResult, run_command, start_command, write_file }
import ./sample_boxes {
  banded_ravigneaux, banded_simpson, hub, lock_gear, model_t, overdrive, pump, ravigneaux, simpson,
  twin_bands, two_freewheels, two_stage, wilson,
}

pub fn with_examples(scene: fn()) {
  scenarios.run(
    main,
    autostart: false,
    files: [
      ("model-t", model_t),
      ("simpson", simpson),
      ("ravigneaux", ravigneaux),
      ("wilson", wilson),
      ("two-stage", two_stage),
      ("overdrive", overdrive),
      ("two-freewheels", two_freewheels),
      ("pump", pump),
      ("hub", hub),
      ("twin-bands", twin_bands),
      ("banded-simpson", banded_simpson),
      ("banded-ravigneaux", banded_ravigneaux),
      ("simpson-lock", banded_simpson + lock_gear),
    ],
    scene,
  )
}

// Runs the scene on a machine whose only file is named "box".
pub fn with_box(text: Str, scene: fn()) {
  scenarios.run(main, autostart: false, files: [("box", text)], scene)
}

fn expect_output(arguments: Str, lines: Str) {
  with_examples(() => {
    expect run_command(arguments) == CommandResult { stdout: "{lines}\n" }
  })
}

test "the Model T's chart" with scenarios {
  expect_output(
    "chart model-t",
    """
      gear     applies       result                ratio
      low      low-band      drive                  11/4   2.750
      high     high-clutch   drive                     1   1.000
      reverse  reverse-band  reverse                  -4  -4.000
      neutral  nothing       neutral
      brake    brake-band    lockup (output held)
      """,
  )
}

// With a sun of S teeth and rings of R, the ratios are 2 + S/R, 1 + S/R, 1 and -R/S.
test "a Simpson box's chart" with scenarios {
  expect_output(
    "chart banded-simpson",
    """
      gear     applies                         result    ratio
      first    forward-clutch + rear-band      drive     76/31   2.452
      second   forward-clutch + kickdown-band  drive     45/31   1.452
      third    forward-clutch + direct-clutch  drive         1   1.000
      reverse  direct-clutch + rear-band       reverse  -31/14  -2.214
      neutral  nothing                         neutral
      """,
  )
}

// With suns of F and S teeth and a ring of R, they are R/F, R(F + S)/F(R + S), 1 and -R/S.
test "a Ravigneaux box's chart" with scenarios {
  expect_output(
    "chart banded-ravigneaux",
    """
      gear     applies                     result     ratio
      first    front-clutch + rear-band    drive      67/28   2.393
      second   front-clutch + front-band   drive    335/231   1.450
      third    front-clutch + rear-clutch  drive          1   1.000
      reverse  rear-clutch + rear-band     reverse   -67/32  -2.094
      neutral  nothing                     neutral
      """,
  )
}

test "a Simpson box's first coasts on its sprag" with scenarios {
  expect_output(
    "chart simpson",
    """
      gear     applies                         result           ratio
      low      forward-clutch + rear-band      drive            76/31   2.452
      first    forward-clutch                  drive (coasts)   76/31   2.452
      second   forward-clutch + kickdown-band  drive            45/31   1.452
      third    forward-clutch + direct-clutch  drive                1   1.000
      reverse  direct-clutch + rear-band       reverse         -31/14  -2.214
      neutral  nothing                         neutral
      """,
  )
}

test "a Ravigneaux box's first coasts on its sprag" with scenarios {
  expect_output(
    "chart ravigneaux",
    """
      gear     applies                     result            ratio
      low      front-clutch + rear-band    drive             67/28   2.393
      first    front-clutch                drive (coasts)    67/28   2.393
      second   front-clutch + front-band   drive           335/231   1.450
      third    front-clutch + rear-clutch  drive                 1   1.000
      reverse  rear-clutch + rear-band     reverse          -67/32  -2.094
      neutral  nothing                     neutral
      """,
  )
}

// The tailshaft turns at (engine + 3 × first drum) / 4. Worked by hand, that drum turns at 1/4 of
// the engine's speed in second, at 13/23 of it in third, and at 98/29 of the tailshaft's in
// reverse.
test "a Wilson box's chart has a gear for each band" with scenarios {
  expect_output(
    "chart wilson",
    """
      gear      applies  result     ratio
      first     first    drive          4   4.000
      second    second   drive       16/7   2.286
      third     third    drive      46/31   1.484
      top       top      drive          1   1.000
      reverse   reverse  reverse  -178/29  -6.138
      released  nothing  neutral
      """,
  )
}

test "solving a gear gives every speed and torque" with scenarios {
  expect_output(
    "solve model-t low",
    """
      low: drive, ratio 11/4 (2.750), with low-band applied

        part          speed
        flywheel          1  1.000
        tailshaft      4/11  0.364
        low-drum          0  0.000
        reverse-drum  27/55  0.491
        triple        18/11  1.636

        on            from           torque
        flywheel      the engine          1   1.000
        flywheel      triple             -1  -1.000
        tailshaft     triple           11/4   2.750
        tailshaft     the load        -11/4  -2.750
        low-drum      triple           -7/4  -1.750
        low-drum      low-band          7/4   1.750
        reverse-drum  triple              0   0.000
        case          low-band         -7/4  -1.750
        case          the mountings     7/4   1.750
      """,
  )
}

test "neutral and lockup get no ratio, and a free part gets no speed" with scenarios {
  expect_output(
    "solve model-t neutral",
    """
      neutral: neutral, with nothing applied

        part          speed
        flywheel          1  1.000
        tailshaft      free
        low-drum       free
        reverse-drum   free
        triple         free

        No torque passes from the input to the output.
      """,
  )
  expect_output(
    "solve model-t --apply low-band,high-clutch",
    """
      selection: lockup, with low-band + high-clutch applied

        The input can't turn, so there are no speeds or torques.
      """,
  )
}

test "planets that mesh with each other put one torque on each shaft" with scenarios {
  expect_output(
    "solve ravigneaux second",
    """
      second: drive, ratio 335/231 (1.450), with front-clutch + front-band applied

        part           speed
        turbine            1   1.000
        tailshaft    231/335   0.690
        forward-sun        1   1.000
        reverse-sun        0   0.000
        cage            7/15   0.467
        short          -7/15  -0.467
        long         343/255   1.345

        on           from              torque
        turbine      the engine             1   1.000
        turbine      front-clutch          -1  -1.000
        tailshaft    short and long   335/231   1.450
        tailshaft    the load        -335/231  -1.450
        forward-sun  short and long        -1  -1.000
        forward-sun  front-clutch           1   1.000
        reverse-sun  short and long  -104/231  -0.450
        reverse-sun  front-band       104/231   0.450
        cage         short and long         0   0.000
        case         front-band      -104/231  -0.450
        case         the mountings    104/231   0.450
      """,
  )
}

test "a transmission brake still gets its speeds, and commas separate gears" with scenarios {
  expect_output(
    "solve model-t brake,neutral",
    """
      brake: lockup (output held), with brake-band applied

        part          speed
        flywheel          1   1.000
        tailshaft         0   0.000
        low-drum       -4/7  -0.571
        reverse-drum    1/5   0.200
        triple            2   2.000

        No torque passes from the input to the output.

      neutral: neutral, with nothing applied

        part          speed
        flywheel          1  1.000
        tailshaft      free
        low-drum       free
        reverse-drum   free
        triple         free

        No torque passes from the input to the output.
      """,
  )
}

test "a band that's named twice is applied once" with scenarios {
  expect_output(
    "solve simpson --apply kickdown-band,direct-clutch --apply kickdown-band",
    """
      selection: lockup (input held), with kickdown-band + direct-clutch applied

        The input can't turn, so there are no speeds or torques.
      """,
  )
}

test "two bands on one drum share its torque" with scenarios {
  expect_output(
    "solve twin-bands hill",
    """
      hill: drive, ratio 11/4 (2.750), with low-band + twin applied

        part          speed
        flywheel          1  1.000
        tailshaft      4/11  0.364
        low-drum          0  0.000
        reverse-drum  27/55  0.491
        triple        18/11  1.636

        on            from           torque
        flywheel      the engine          1   1.000
        flywheel      triple             -1  -1.000
        tailshaft     triple           11/4   2.750
        tailshaft     the load        -11/4  -2.750
        low-drum      triple           -7/4  -1.750
        low-drum      low-band       shared
        low-drum      twin           shared
        reverse-drum  triple              0   0.000
        case          low-band       shared
        case          twin           shared
        case          the mountings     7/4   1.750
      """,
  )
}

test "the sprag holds in first, but not where a band does its job" with scenarios {
  expect_output(
    "solve simpson first low reverse",
    """
      first: drive (coasts), ratio 76/31 (2.452), with forward-clutch applied and sprag holding

        part              speed
        turbine               1   1.000
        tailshaft         31/76   0.408
        front-ring            1   1.000
        sun-shell     -961/1064  -0.903
        rear-carrier          0   0.000
        front         3317/1292   2.567
        rear            961/646   1.488

        on            from            torque
        turbine       the engine           1   1.000
        turbine       forward-clutch      -1  -1.000
        tailshaft     front            45/31   1.452
        tailshaft     rear                 1   1.000
        tailshaft     the load        -76/31  -2.452
        front-ring    front               -1  -1.000
        front-ring    forward-clutch       1   1.000
        sun-shell     front           -14/31  -0.452
        sun-shell     rear             14/31   0.452
        rear-carrier  rear            -45/31  -1.452
        rear-carrier  sprag            45/31   1.452
        case          sprag           -45/31  -1.452
        case          the mountings    45/31   1.452

      low: drive, ratio 76/31 (2.452), with forward-clutch + rear-band applied

        part              speed
        turbine               1   1.000
        tailshaft         31/76   0.408
        front-ring            1   1.000
        sun-shell     -961/1064  -0.903
        rear-carrier          0   0.000
        front         3317/1292   2.567
        rear            961/646   1.488

        on            from            torque
        turbine       the engine           1   1.000
        turbine       forward-clutch      -1  -1.000
        tailshaft     front            45/31   1.452
        tailshaft     rear                 1   1.000
        tailshaft     the load        -76/31  -2.452
        front-ring    front               -1  -1.000
        front-ring    forward-clutch       1   1.000
        sun-shell     front           -14/31  -0.452
        sun-shell     rear             14/31   0.452
        rear-carrier  rear            -45/31  -1.452
        rear-carrier  rear-band        45/31   1.452
        case          rear-band       -45/31  -1.452
        case          the mountings    45/31   1.452

      reverse: reverse, ratio -31/14 (-2.214), with direct-clutch + rear-band applied

        part              speed
        turbine               1   1.000
        tailshaft        -14/31  -0.452
        front-ring    -1064/961  -1.107
        sun-shell             1   1.000
        rear-carrier          0   0.000
        front         -1498/527  -2.843
        rear             -28/17  -1.647

        on            from           torque
        turbine       the engine          1   1.000
        turbine       direct-clutch      -1  -1.000
        tailshaft     front               0   0.000
        tailshaft     rear           -31/14  -2.214
        tailshaft     the load        31/14   2.214
        front-ring    front               0   0.000
        sun-shell     front               0   0.000
        sun-shell     rear               -1  -1.000
        sun-shell     direct-clutch       1   1.000
        rear-carrier  rear            45/14   3.214
        rear-carrier  rear-band      -45/14  -3.214
        case          rear-band       45/14   3.214
        case          the mountings  -45/14  -3.214
      """,
  )
}

test "two freewheels hold together" with scenarios {
  expect_output(
    "solve overdrive released",
    """
      released: drive (coasts), ratio 10/7 (1.429), with nothing applied and sprag + roller holding

        part       speed
        engine         1  1.000
        tailshaft   7/10  0.700
        low-sun        0  0.000
        middle      7/10  0.700
        top-sun     7/10  0.700
        front        7/4  1.750
        rear        7/10  0.700

        on         from           torque
        engine     the engine          1   1.000
        engine     front              -1  -1.000
        tailshaft  rear                0   0.000
        tailshaft  roller           10/7   1.429
        tailshaft  the load        -10/7  -1.429
        low-sun    front            -3/7  -0.429
        low-sun    sprag             3/7   0.429
        middle     front            10/7   1.429
        middle     rear                0   0.000
        middle     roller          -10/7  -1.429
        top-sun    rear                0   0.000
        case       sprag            -3/7  -0.429
        case       the mountings     3/7   0.429
      """,
  )
}

test "with no gear named, all of them are solved" with scenarios {
  with_examples(() => {
    expect run_command("solve wilson")
      == run_command("solve wilson first second third top reverse released")
  })
}

test "a Simpson box's loads" with scenarios {
  expect_output(
    "loads simpson",
    """
      part            gear     torque
      forward-clutch  low           1  1.000
      direct-clutch   reverse       1  1.000
      kickdown-band   second    14/31  0.452
      rear-band       reverse   45/14  3.214
      sprag           first     45/31  1.452
      """,
  )
}

test "a transmission brake has no load, since its gear has no ratio" with scenarios {
  expect_output(
    "loads model-t",
    """
      part          gear     torque
      low-band      low         7/4  1.750
      reverse-band  reverse       5  5.000
      brake-band    none
      high-clutch   high          1  1.000
      """,
  )
}

test "a Wilson box's loads are in its default gears" with scenarios {
  expect_output(
    "loads wilson",
    """
      part     gear     torque
      first    first         3  3.000
      second   second      9/7  1.286
      third    third     15/31  0.484
      top      top       15/46  0.326
      reverse  reverse  207/29  7.138
      """,
  )
}

test "loads are in the file's order, with freewheels among the bands" with scenarios {
  expect_output(
    "loads two-freewheels",
    """
      part          gear  torque
      forward       D1         1  1.000
      direct        R          1  1.000
      intermediate  D2     37/77  0.481
      sprag         D2     37/77  0.481
      roller        D1    114/77  1.481
      front-band    L2     37/77  0.481
      rear-band     R     114/37  3.081
      """,
  )
}

test "a part that's applied may carry 0, but a freewheel that never holds has no load"
    with scenarios {
  expect_output(
    "loads pump",
    """
      part         gear  torque
      sprag        none
      pump-clutch  top        0  0.000
      low-band     low    33/16  2.063
      top-clutch   top    33/49  0.673
      """,
  )
}

test "a box with nothing to load gets the headings alone" with scenarios {
  expect_output("loads hub", "part  gear  torque")
}

test "a band that shares a load gets no number, even from another gear" with scenarios {
  expect_output(
    "loads twin-bands",
    """
      part          gear     torque
      low-band      hill     shared
      reverse-band  reverse       5  5.000
      brake-band    none
      high-clutch   high          1  1.000
      twin          hill     shared
      """,
  )
}

test "a survey tries every combination" with scenarios {
  expect_output(
    "survey banded-simpson",
    """
      nothing: neutral
      forward-clutch: neutral
      direct-clutch: neutral
      kickdown-band: neutral
      rear-band: neutral
      forward-clutch + direct-clutch: drive, ratio 1 (1.000)
      forward-clutch + kickdown-band: drive, ratio 45/31 (1.452)
      forward-clutch + rear-band: drive, ratio 76/31 (2.452)
      direct-clutch + kickdown-band: lockup (input held)
      direct-clutch + rear-band: reverse, ratio -31/14 (-2.214)
      kickdown-band + rear-band: lockup (output held)
      forward-clutch + direct-clutch + kickdown-band: lockup
      forward-clutch + direct-clutch + rear-band: lockup
      forward-clutch + kickdown-band + rear-band: lockup
      direct-clutch + kickdown-band + rear-band: lockup
      forward-clutch + direct-clutch + kickdown-band + rear-band: lockup
      """,
  )
}

test "a ring may be smaller than a sun on another step of its planet" with scenarios {
  stepped = """
    #The steps of p have different pitches. See drawing no#2.
    input engine\t#from the flywheel
    output tailshaft ## part#7
    shaft drum
    carrier tailshaft carries p
    sun engine 60 meshes p 12
    ring drum 50 meshes p 14
    band low holds drum
    """
  with_examples(() => {
    write_file("stepped", stepped)
    expect run_command("survey stepped")
      == CommandResult { stdout: "nothing: neutral\nlow: drive, ratio 12/7 (1.714)\n" }
  })
}

test "freewheels act in every line of a survey, and are never among its choices" with scenarios {
  expect_output(
    "survey overdrive",
    """
      nothing: drive (coasts), ratio 10/7 (1.429)
      direct: drive (coasts), ratio 1 (1.000)
      overdrive: drive (coasts), ratio 15/14 (1.071)
      brake: lockup
      direct + overdrive: drive, ratio 3/4 (0.750)
      direct + brake: lockup
      overdrive + brake: lockup
      direct + overdrive + brake: lockup
      """,
  )
}

test "a diagnosis shows how the other gears would tell its faults apart" with scenarios {
  expect_output(
    "diagnose banded-simpson --slips reverse --works second",
    """
      6 single faults would explain all the symptoms:

        fault                                      first  second  third  reverse  neutral
        direct-clutch never holds                  works  works   slips  slips    works
        rear-band never holds                      slips  works   works  slips    works
        teeth stripped between sun-shell and rear  slips  works   works  slips    works
        teeth stripped between tailshaft and rear  slips  works   works  slips    works
        planet rear is broken                      slips  works   works  slips    works
        rear-carrier is sheared from its gears     slips  works   works  slips    works
      """,
  )
}

test "a neutral that creeps at engine speed has two causes" with scenarios {
  expect_output(
    "diagnose model-t --creeps neutral --binds low,reverse",
    """
      2 single faults would explain all the symptoms:

        fault                               low    high   reverse  neutral  brake
        high-clutch never releases          binds  works  binds    creeps   binds
        planet triple is seized on its pin  binds  works  binds    creeps   binds
      """,
  )
}

test "a stripped common sun or a snapped shaft explains a Simpson box with no drive"
    with scenarios {
  expect_output(
    "diagnose banded-simpson --slips first,second,third,reverse",
    """
      3 single faults would explain all the symptoms:

        fault                                            first  second  third  reverse  neutral
        teeth stripped on the 28-tooth sun of sun-shell  slips  slips   slips  slips    works
        input shaft turbine is snapped                   slips  slips   slips  slips    works
        output shaft tailshaft is snapped                slips  slips   slips  slips    works
      """,
  )
}

test "a transmission brake tells a snapped output from a snapped input" with scenarios {
  expect_output(
    "diagnose model-t --slips low,high,reverse",
    """
      2 single faults would explain all the symptoms:

        fault                              low    high   reverse  neutral  brake
        input shaft flywheel is snapped    slips  slips  slips    works    works
        output shaft tailshaft is snapped  slips  slips  slips    works    slips
      """,
  )
}

test "a sheared sun shell leaves a Simpson box with only first" with scenarios {
  expect_output(
    "diagnose banded-simpson --works first --slips second,third,reverse",
    """
      1 single fault would explain all the symptoms:

        fault                                first  second  third  reverse  neutral
        sun-shell is sheared from its gears  works  slips   slips  slips    works
      """,
  )
}

test "a band and a clutch on a sheared drum still stall the engine" with scenarios {
  expect_output(
    "diagnose simpson-lock --slips second --works first",
    """
      2 single faults would explain all the symptoms:

        fault                                first  second  third  reverse  neutral  lock
        kickdown-band never holds            works  slips   works  works    works    creeps
        sun-shell is sheared from its gears  works  slips   slips  slips    works    slips
      """,
  )
}

test "wheels and then shafts are listed last, and only a drum can shear" with scenarios {
  expect_output(
    "diagnose two-stage --slips low",
    """
      11 single faults would explain all the symptoms:

        fault                                        low    high
        low-band never holds                         slips  works
        teeth stripped between engine and front      slips  works
        teeth stripped between drum and front        slips  works
        teeth stripped between link and rear         slips  works
        teeth stripped between drum and rear         slips  works
        planet front is broken                       slips  works
        planet rear is broken                        slips  works
        teeth stripped on the 60-tooth ring of drum  slips  works
        input shaft engine is snapped                slips  slips
        output shaft tailshaft is snapped            slips  slips
        drum is sheared from its gears               slips  works
      """,
  )
}

test "a shaft with no gearing hides no sheared drum" with scenarios {
  expect_output(
    "diagnose two-stage --works low",
    """
      Nothing is wrong in those gears, but 5 single faults could hide from them:

        fault                    low    high
        near never holds         works  slips
        far never holds          works  slips
        low-band never releases  works  binds
        near never releases      works  works
        far never releases       works  works
      """,
  )
}

test "a broken rear band loses reverse, but the sprag keeps first" with scenarios {
  expect_output(
    "diagnose simpson --works low,first,second,third --slips reverse",
    """
      1 single fault would explain all the symptoms:

        fault                  low           first  second  third  reverse  neutral
        rear-band never holds  works+coasts  works  works   works  slips    works
      """,
  )
}

test "a sprag that went in backward is found" with scenarios {
  expect_output(
    "diagnose simpson --slips first --binds second,third --works low,reverse",
    """
      1 single fault would explain all the symptoms:

        fault                     low    first  second  third  reverse  neutral
        sprag is fitted backward  works  slips  binds   binds  works    works
      """,
  )
}

test "backward freewheels are listed after other faults, in the file's order" with scenarios {
  expect_output(
    "diagnose two-freewheels --binds D3 --works L1",
    """
      5 single faults would explain all the symptoms:

        fault                      D1            D2              D3     L2     L1     R      N
        sprag never releases       works         works+brakes    binds  works  works  works  works
        roller never releases      works+brakes  binds           binds  binds  works  works  works
        rear-band never releases   works+brakes  binds           binds  binds  works  works  works
        sprag is fitted backward   works         too-low+brakes  binds  works  works  works  works
        roller is fitted backward  slips         binds           binds  binds  works  works  works
      """,
  )
}

test "a second that drops to the sprag is too low, and coasts" with scenarios {
  expect_output(
    "diagnose simpson --too-low second --coasts second",
    """
      2 single faults would explain all the symptoms:

        fault                                low    first  second          third           reverse  neutral
        kickdown-band never holds            works  works  too-low+coasts  works           works    works
        sun-shell is sheared from its gears  works  works  too-low+coasts  too-low+coasts  slips    works
      """,
  )
}

test "a first that brakes is a symptom by itself" with scenarios {
  expect_output(
    "diagnose simpson --brakes first",
    """
      6 single faults would explain all the symptoms:

        fault                              low    first            second  third  reverse  neutral
        direct-clutch never releases       binds  too-high+brakes  binds   works  works    works
        kickdown-band never releases       binds  too-high+brakes  works   binds  binds    works
        rear-band never releases           works  works+brakes     binds   binds  works    works
        sprag never releases               works  works+brakes     binds   binds  works    works
        planet front is seized on its pin  binds  too-high+brakes  binds   works  binds    works
        planet rear is seized on its pin   binds  too-high+brakes  binds   works  binds    works
      """,
  )
}

test "nothing is wrong with a first that coasts and a low that brakes" with scenarios {
  expect_output(
    "diagnose simpson --coasts first --brakes low,second,third",
    """
      Nothing is wrong in those gears, but 1 single fault could hide from them:

        fault                          low    first  second  third  reverse  neutral
        forward-clutch never releases  works  works  works   works  binds    creeps+coasts
      """,
  )
}

test "a neutral that coasts is a symptom by itself" with scenarios {
  expect_output(
    "diagnose simpson --coasts neutral",
    """
      1 single fault would explain all the symptoms:

        fault                          low    first  second  third  reverse  neutral
        forward-clutch never releases  works  works  works   works  binds    creeps+coasts
      """,
  )
}

test "to say that a gear with no ratio coasts or brakes is to say that it creeps" with scenarios {
  (start, gear) = each(
    ("simpson", "neutral"),
    ("simpson --works low", "neutral"),
    ("model-t", "neutral"),
    ("model-t", "brake"),
    ("simpson-lock", "lock"),
  )
  alone = "diagnose {start} {each("--coasts", "--brakes")} {gear}"
  with_examples(() => {
    answer = run_command(alone)
    expect answer.exit_code == 0 and answer == run_command("{alone} --creeps {gear}")
  })
}

test "without a freewheel, no fault makes a gear coast" with scenarios {
  expect_output("diagnose model-t --coasts low", "No single fault explains all the symptoms.")
}

test "a neutral that stops the car from rolling only one way still works" with scenarios {
  expect_output(
    "diagnose simpson --binds low,third,reverse --works second,neutral",
    """
      1 single fault would explain all the symptoms:

        fault                         low    first            second  third  reverse  neutral
        kickdown-band never releases  binds  too-high+brakes  works   binds  binds    works
      """,
  )
}

test "a break between two of a drum's gears isn't tried" with scenarios {
  expect_output(
    "diagnose wilson --slips first,second,third,top --works reverse",
    "No single fault explains all the symptoms.",
  )
}

test "symptoms that need two faults get no suggestion" with scenarios {
  expect_output(
    "diagnose banded-simpson --slips first --binds third",
    "No single fault explains all the symptoms.",
  )
}

test "gears that all work may still hide a fault" with scenarios {
  expect_output(
    "diagnose model-t --works low,high --works reverse",
    """
      Nothing is wrong in those gears, but 1 single fault could hide from them:

        fault                   low    high   reverse  neutral  brake
        brake-band never holds  works  works  works    works    slips
      """,
  )
}

test "if every gear works, no fault is left" with scenarios {
  expect_output(
    "diagnose banded-simpson --works first,second,third,reverse,neutral",
    "Nothing is wrong in those gears, and no single fault could hide from them.",
  )
}

test "a reader that goes away ends the tool with 141" with scenarios {
  with_examples(() => {
    process = start_command(each("chart model-t", "loads model-t"))
    process.close_output()
    expect process.wait_for_exit(1m) == 141
  })
}

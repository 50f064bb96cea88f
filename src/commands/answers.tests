// The exact answers of chart, solve, loads and survey, for the sample boxes.
import server/scenarios { CommandResult, run_command, write_file }
import ../main { expect_output, with_examples }

test "the Model T's chart" with scenarios {
  expect_output(
    "chart model-t",
    """
      gear     applies       result                ratio
      low      low-band      drive                  11/4   2.750
      high     high-clutch   drive                     1   1.000
      reverse  reverse-band  reverse                  -4  -4.000
      neutral  nothing       neutral
      brake    brake-band    lockup (output held)
      """,
  )
}

// With a sun of S teeth and rings of R, the ratios are 2 + S/R, 1 + S/R, 1 and -R/S.
test "a Simpson box's chart" with scenarios {
  expect_output(
    "chart banded-simpson",
    """
      gear     applies                         result    ratio
      first    forward-clutch + rear-band      drive     76/31   2.452
      second   forward-clutch + kickdown-band  drive     45/31   1.452
      third    forward-clutch + direct-clutch  drive         1   1.000
      reverse  direct-clutch + rear-band       reverse  -31/14  -2.214
      neutral  nothing                         neutral
      """,
  )
}

// With suns of F and S teeth and a ring of R, they are R/F, R(F + S)/F(R + S), 1 and -R/S.
test "a Ravigneaux box's chart" with scenarios {
  expect_output(
    "chart banded-ravigneaux",
    """
      gear     applies                     result     ratio
      first    front-clutch + rear-band    drive      67/28   2.393
      second   front-clutch + front-band   drive    335/231   1.450
      third    front-clutch + rear-clutch  drive          1   1.000
      reverse  rear-clutch + rear-band     reverse   -67/32  -2.094
      neutral  nothing                     neutral
      """,
  )
}

test "a Simpson box's first coasts on its sprag" with scenarios {
  expect_output(
    "chart simpson",
    """
      gear     applies                         result           ratio
      low      forward-clutch + rear-band      drive            76/31   2.452
      first    forward-clutch                  drive (coasts)   76/31   2.452
      second   forward-clutch + kickdown-band  drive            45/31   1.452
      third    forward-clutch + direct-clutch  drive                1   1.000
      reverse  direct-clutch + rear-band       reverse         -31/14  -2.214
      neutral  nothing                         neutral
      """,
  )
}

test "a Ravigneaux box's first coasts on its sprag" with scenarios {
  expect_output(
    "chart ravigneaux",
    """
      gear     applies                     result            ratio
      low      front-clutch + rear-band    drive             67/28   2.393
      first    front-clutch                drive (coasts)    67/28   2.393
      second   front-clutch + front-band   drive           335/231   1.450
      third    front-clutch + rear-clutch  drive                 1   1.000
      reverse  rear-clutch + rear-band     reverse          -67/32  -2.094
      neutral  nothing                     neutral
      """,
  )
}

// The tailshaft turns at (engine + 3 × first drum) / 4. Worked by hand, that drum turns at 1/4 of
// the engine's speed in second, at 13/23 of it in third, and at 98/29 of the tailshaft's in
// reverse.
test "a Wilson box's chart has a gear for each band" with scenarios {
  expect_output(
    "chart wilson",
    """
      gear      applies  result     ratio
      first     first    drive          4   4.000
      second    second   drive       16/7   2.286
      third     third    drive      46/31   1.484
      top       top      drive          1   1.000
      reverse   reverse  reverse  -178/29  -6.138
      released  nothing  neutral
      """,
  )
}

test "solving a gear gives every speed and torque" with scenarios {
  expect_output(
    "solve model-t low",
    """
      low: drive, ratio 11/4 (2.750), with low-band applied

        part          speed
        flywheel          1  1.000
        tailshaft      4/11  0.364
        low-drum          0  0.000
        reverse-drum  27/55  0.491
        triple        18/11  1.636

        on            from           torque
        flywheel      the engine          1   1.000
        flywheel      triple             -1  -1.000
        tailshaft     triple           11/4   2.750
        tailshaft     the load        -11/4  -2.750
        low-drum      triple           -7/4  -1.750
        low-drum      low-band          7/4   1.750
        reverse-drum  triple              0   0.000
        case          low-band         -7/4  -1.750
        case          the mountings     7/4   1.750
      """,
  )
}

test "neutral and lockup get no ratio, and a free part gets no speed" with scenarios {
  expect_output(
    "solve model-t neutral",
    """
      neutral: neutral, with nothing applied

        part          speed
        flywheel          1  1.000
        tailshaft      free
        low-drum       free
        reverse-drum   free
        triple         free

        No torque passes from the input to the output.
      """,
  )
  expect_output(
    "solve model-t --apply low-band,high-clutch",
    """
      selection: lockup, with low-band + high-clutch applied

        The input can't turn, so there are no speeds or torques.
      """,
  )
}

test "planets that mesh with each other put one torque on each shaft" with scenarios {
  expect_output(
    "solve ravigneaux second",
    """
      second: drive, ratio 335/231 (1.450), with front-clutch + front-band applied

        part           speed
        turbine            1   1.000
        tailshaft    231/335   0.690
        forward-sun        1   1.000
        reverse-sun        0   0.000
        cage            7/15   0.467
        short          -7/15  -0.467
        long         343/255   1.345

        on           from              torque
        turbine      the engine             1   1.000
        turbine      front-clutch          -1  -1.000
        tailshaft    short and long   335/231   1.450
        tailshaft    the load        -335/231  -1.450
        forward-sun  short and long        -1  -1.000
        forward-sun  front-clutch           1   1.000
        reverse-sun  short and long  -104/231  -0.450
        reverse-sun  front-band       104/231   0.450
        cage         short and long         0   0.000
        case         front-band      -104/231  -0.450
        case         the mountings    104/231   0.450
      """,
  )
}

test "a transmission brake still gets its speeds, and commas separate gears" with scenarios {
  expect_output(
    "solve model-t brake,neutral",
    """
      brake: lockup (output held), with brake-band applied

        part          speed
        flywheel          1   1.000
        tailshaft         0   0.000
        low-drum       -4/7  -0.571
        reverse-drum    1/5   0.200
        triple            2   2.000

        No torque passes from the input to the output.

      neutral: neutral, with nothing applied

        part          speed
        flywheel          1  1.000
        tailshaft      free
        low-drum       free
        reverse-drum   free
        triple         free

        No torque passes from the input to the output.
      """,
  )
}

test "a band that's named twice is applied once" with scenarios {
  expect_output(
    "solve simpson --apply kickdown-band,direct-clutch --apply kickdown-band",
    """
      selection: lockup (input held), with kickdown-band + direct-clutch applied

        The input can't turn, so there are no speeds or torques.
      """,
  )
}

test "two bands on one drum share its torque" with scenarios {
  expect_output(
    "solve twin-bands hill",
    """
      hill: drive, ratio 11/4 (2.750), with low-band + twin applied

        part          speed
        flywheel          1  1.000
        tailshaft      4/11  0.364
        low-drum          0  0.000
        reverse-drum  27/55  0.491
        triple        18/11  1.636

        on            from           torque
        flywheel      the engine          1   1.000
        flywheel      triple             -1  -1.000
        tailshaft     triple           11/4   2.750
        tailshaft     the load        -11/4  -2.750
        low-drum      triple           -7/4  -1.750
        low-drum      low-band       shared
        low-drum      twin           shared
        reverse-drum  triple              0   0.000
        case          low-band       shared
        case          twin           shared
        case          the mountings     7/4   1.750
      """,
  )
}

test "the sprag holds in first, but not where a band does its job" with scenarios {
  expect_output(
    "solve simpson first low reverse",
    """
      first: drive (coasts), ratio 76/31 (2.452), with forward-clutch applied and sprag holding

        part              speed
        turbine               1   1.000
        tailshaft         31/76   0.408
        front-ring            1   1.000
        sun-shell     -961/1064  -0.903
        rear-carrier          0   0.000
        front         3317/1292   2.567
        rear            961/646   1.488

        on            from            torque
        turbine       the engine           1   1.000
        turbine       forward-clutch      -1  -1.000
        tailshaft     front            45/31   1.452
        tailshaft     rear                 1   1.000
        tailshaft     the load        -76/31  -2.452
        front-ring    front               -1  -1.000
        front-ring    forward-clutch       1   1.000
        sun-shell     front           -14/31  -0.452
        sun-shell     rear             14/31   0.452
        rear-carrier  rear            -45/31  -1.452
        rear-carrier  sprag            45/31   1.452
        case          sprag           -45/31  -1.452
        case          the mountings    45/31   1.452

      low: drive, ratio 76/31 (2.452), with forward-clutch + rear-band applied

        part              speed
        turbine               1   1.000
        tailshaft         31/76   0.408
        front-ring            1   1.000
        sun-shell     -961/1064  -0.903
        rear-carrier          0   0.000
        front         3317/1292   2.567
        rear            961/646   1.488

        on            from            torque
        turbine       the engine           1   1.000
        turbine       forward-clutch      -1  -1.000
        tailshaft     front            45/31   1.452
        tailshaft     rear                 1   1.000
        tailshaft     the load        -76/31  -2.452
        front-ring    front               -1  -1.000
        front-ring    forward-clutch       1   1.000
        sun-shell     front           -14/31  -0.452
        sun-shell     rear             14/31   0.452
        rear-carrier  rear            -45/31  -1.452
        rear-carrier  rear-band        45/31   1.452
        case          rear-band       -45/31  -1.452
        case          the mountings    45/31   1.452

      reverse: reverse, ratio -31/14 (-2.214), with direct-clutch + rear-band applied

        part              speed
        turbine               1   1.000
        tailshaft        -14/31  -0.452
        front-ring    -1064/961  -1.107
        sun-shell             1   1.000
        rear-carrier          0   0.000
        front         -1498/527  -2.843
        rear             -28/17  -1.647

        on            from           torque
        turbine       the engine          1   1.000
        turbine       direct-clutch      -1  -1.000
        tailshaft     front               0   0.000
        tailshaft     rear           -31/14  -2.214
        tailshaft     the load        31/14   2.214
        front-ring    front               0   0.000
        sun-shell     front               0   0.000
        sun-shell     rear               -1  -1.000
        sun-shell     direct-clutch       1   1.000
        rear-carrier  rear            45/14   3.214
        rear-carrier  rear-band      -45/14  -3.214
        case          rear-band       45/14   3.214
        case          the mountings  -45/14  -3.214
      """,
  )
}

test "two freewheels hold together" with scenarios {
  expect_output(
    "solve overdrive released",
    """
      released: drive (coasts), ratio 10/7 (1.429), with nothing applied and sprag + roller holding

        part       speed
        engine         1  1.000
        tailshaft   7/10  0.700
        low-sun        0  0.000
        middle      7/10  0.700
        top-sun     7/10  0.700
        front        7/4  1.750
        rear        7/10  0.700

        on         from           torque
        engine     the engine          1   1.000
        engine     front              -1  -1.000
        tailshaft  rear                0   0.000
        tailshaft  roller           10/7   1.429
        tailshaft  the load        -10/7  -1.429
        low-sun    front            -3/7  -0.429
        low-sun    sprag             3/7   0.429
        middle     front            10/7   1.429
        middle     rear                0   0.000
        middle     roller          -10/7  -1.429
        top-sun    rear                0   0.000
        case       sprag            -3/7  -0.429
        case       the mountings     3/7   0.429
      """,
  )
}

test "with no gear named, all of them are solved" with scenarios {
  with_examples(() => {
    expect run_command("solve wilson")
      == run_command("solve wilson first second third top reverse released")
  })
}

test "a Simpson box's loads" with scenarios {
  expect_output(
    "loads simpson",
    """
      part            gear     torque
      forward-clutch  low           1  1.000
      direct-clutch   reverse       1  1.000
      kickdown-band   second    14/31  0.452
      rear-band       reverse   45/14  3.214
      sprag           first     45/31  1.452
      """,
  )
}

test "a transmission brake has no load, since its gear has no ratio" with scenarios {
  expect_output(
    "loads model-t",
    """
      part          gear     torque
      low-band      low         7/4  1.750
      reverse-band  reverse       5  5.000
      brake-band    none
      high-clutch   high          1  1.000
      """,
  )
}

test "a Wilson box's loads are in its default gears" with scenarios {
  expect_output(
    "loads wilson",
    """
      part     gear     torque
      first    first         3  3.000
      second   second      9/7  1.286
      third    third     15/31  0.484
      top      top       15/46  0.326
      reverse  reverse  207/29  7.138
      """,
  )
}

test "loads are in the file's order, with freewheels among the bands" with scenarios {
  expect_output(
    "loads two-freewheels",
    """
      part          gear  torque
      forward       D1         1  1.000
      direct        R          1  1.000
      intermediate  D2     37/77  0.481
      sprag         D2     37/77  0.481
      roller        D1    114/77  1.481
      front-band    L2     37/77  0.481
      rear-band     R     114/37  3.081
      """,
  )
}

test "a part that's applied may carry 0, but a freewheel that never holds has no load"
    with scenarios {
  expect_output(
    "loads pump",
    """
      part         gear  torque
      sprag        none
      pump-clutch  top        0  0.000
      low-band     low    33/16  2.063
      top-clutch   top    33/49  0.673
      """,
  )
}

test "a box with nothing to load gets the headings alone" with scenarios {
  expect_output("loads hub", "part  gear  torque")
}

test "a band that shares a load gets no number, even from another gear" with scenarios {
  expect_output(
    "loads twin-bands",
    """
      part          gear     torque
      low-band      hill     shared
      reverse-band  reverse       5  5.000
      brake-band    none
      high-clutch   high          1  1.000
      twin          hill     shared
      """,
  )
}

test "a survey tries every combination" with scenarios {
  expect_output(
    "survey banded-simpson",
    """
      nothing: neutral
      forward-clutch: neutral
      direct-clutch: neutral
      kickdown-band: neutral
      rear-band: neutral
      forward-clutch + direct-clutch: drive, ratio 1 (1.000)
      forward-clutch + kickdown-band: drive, ratio 45/31 (1.452)
      forward-clutch + rear-band: drive, ratio 76/31 (2.452)
      direct-clutch + kickdown-band: lockup (input held)
      direct-clutch + rear-band: reverse, ratio -31/14 (-2.214)
      kickdown-band + rear-band: lockup (output held)
      forward-clutch + direct-clutch + kickdown-band: lockup
      forward-clutch + direct-clutch + rear-band: lockup
      forward-clutch + kickdown-band + rear-band: lockup
      direct-clutch + kickdown-band + rear-band: lockup
      forward-clutch + direct-clutch + kickdown-band + rear-band: lockup
      """,
  )
}

test "a ring may be smaller than a sun on another step of its planet" with scenarios {
  stepped = """
    #The steps of p have different pitches. See drawing no#2.
    input engine\t#from the flywheel
    output tailshaft ## part#7
    shaft drum
    carrier tailshaft carries p
    sun engine 60 meshes p 12
    ring drum 50 meshes p 14
    band low holds drum
    """
  with_examples(() => {
    write_file("stepped", stepped)
    expect run_command("survey stepped")
      == CommandResult { stdout: "nothing: neutral\nlow: drive, ratio 12/7 (1.714)\n" }
  })
}

test "freewheels act in every line of a survey, and are never among its choices" with scenarios {
  expect_output(
    "survey overdrive",
    """
      nothing: drive (coasts), ratio 10/7 (1.429)
      direct: drive (coasts), ratio 1 (1.000)
      overdrive: drive (coasts), ratio 15/14 (1.071)
      brake: lockup
      direct + overdrive: drive, ratio 3/4 (0.750)
      direct + brake: lockup
      overdrive + brake: lockup
      direct + overdrive + brake: lockup
      """,
  )
}

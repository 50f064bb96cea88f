// The exact answers of diagnose, for the sample boxes.
import server/scenarios { run_command }
import ../main { expect_output, with_examples }

test "a diagnosis shows how the other gears would tell its faults apart" with scenarios {
  expect_output(
    "diagnose banded-simpson --slips reverse --works second",
    """
      6 single faults would explain all the symptoms:

        fault                                      first  second  third  reverse  neutral
        direct-clutch never holds                  works  works   slips  slips    works
        rear-band never holds                      slips  works   works  slips    works
        teeth stripped between sun-shell and rear  slips  works   works  slips    works
        teeth stripped between tailshaft and rear  slips  works   works  slips    works
        planet rear is broken                      slips  works   works  slips    works
        rear-carrier is sheared from its gears     slips  works   works  slips    works
      """,
  )
}

test "a neutral that creeps at engine speed has two causes" with scenarios {
  expect_output(
    "diagnose model-t --creeps neutral --binds low,reverse",
    """
      2 single faults would explain all the symptoms:

        fault                               low    high   reverse  neutral  brake
        high-clutch never releases          binds  works  binds    creeps   binds
        planet triple is seized on its pin  binds  works  binds    creeps   binds
      """,
  )
}

test "a stripped common sun or a snapped shaft explains a Simpson box with no drive"
    with scenarios {
  expect_output(
    "diagnose banded-simpson --slips first,second,third,reverse",
    """
      3 single faults would explain all the symptoms:

        fault                                            first  second  third  reverse  neutral
        teeth stripped on the 28-tooth sun of sun-shell  slips  slips   slips  slips    works
        input shaft turbine is snapped                   slips  slips   slips  slips    works
        output shaft tailshaft is snapped                slips  slips   slips  slips    works
      """,
  )
}

test "a transmission brake tells a snapped output from a snapped input" with scenarios {
  expect_output(
    "diagnose model-t --slips low,high,reverse",
    """
      2 single faults would explain all the symptoms:

        fault                              low    high   reverse  neutral  brake
        input shaft flywheel is snapped    slips  slips  slips    works    works
        output shaft tailshaft is snapped  slips  slips  slips    works    slips
      """,
  )
}

test "a sheared sun shell leaves a Simpson box with only first" with scenarios {
  expect_output(
    "diagnose banded-simpson --works first --slips second,third,reverse",
    """
      1 single fault would explain all the symptoms:

        fault                                first  second  third  reverse  neutral
        sun-shell is sheared from its gears  works  slips   slips  slips    works
      """,
  )
}

test "a band and a clutch on a sheared drum still stall the engine" with scenarios {
  expect_output(
    "diagnose simpson-lock --slips second --works first",
    """
      2 single faults would explain all the symptoms:

        fault                                first  second  third  reverse  neutral  lock
        kickdown-band never holds            works  slips   works  works    works    creeps
        sun-shell is sheared from its gears  works  slips   slips  slips    works    slips
      """,
  )
}

test "wheels and then shafts are listed last, and only a drum can shear" with scenarios {
  expect_output(
    "diagnose two-stage --slips low",
    """
      11 single faults would explain all the symptoms:

        fault                                        low    high
        low-band never holds                         slips  works
        teeth stripped between engine and front      slips  works
        teeth stripped between drum and front        slips  works
        teeth stripped between link and rear         slips  works
        teeth stripped between drum and rear         slips  works
        planet front is broken                       slips  works
        planet rear is broken                        slips  works
        teeth stripped on the 60-tooth ring of drum  slips  works
        input shaft engine is snapped                slips  slips
        output shaft tailshaft is snapped            slips  slips
        drum is sheared from its gears               slips  works
      """,
  )
}

test "a shaft with no gearing hides no sheared drum" with scenarios {
  expect_output(
    "diagnose two-stage --works low",
    """
      Nothing is wrong in those gears, but 5 single faults could hide from them:

        fault                    low    high
        near never holds         works  slips
        far never holds          works  slips
        low-band never releases  works  binds
        near never releases      works  works
        far never releases       works  works
      """,
  )
}

test "a broken rear band loses reverse, but the sprag keeps first" with scenarios {
  expect_output(
    "diagnose simpson --works low,first,second,third --slips reverse",
    """
      1 single fault would explain all the symptoms:

        fault                  low           first  second  third  reverse  neutral
        rear-band never holds  works+coasts  works  works   works  slips    works
      """,
  )
}

test "a sprag that went in backward is found" with scenarios {
  expect_output(
    "diagnose simpson --slips first --binds second,third --works low,reverse",
    """
      1 single fault would explain all the symptoms:

        fault                     low    first  second  third  reverse  neutral
        sprag is fitted backward  works  slips  binds   binds  works    works
      """,
  )
}

test "backward freewheels are listed after other faults, in the file's order" with scenarios {
  expect_output(
    "diagnose two-freewheels --binds D3 --works L1",
    """
      5 single faults would explain all the symptoms:

        fault                      D1            D2              D3     L2     L1     R      N
        sprag never releases       works         works+brakes    binds  works  works  works  works
        roller never releases      works+brakes  binds           binds  binds  works  works  works
        rear-band never releases   works+brakes  binds           binds  binds  works  works  works
        sprag is fitted backward   works         too-low+brakes  binds  works  works  works  works
        roller is fitted backward  slips         binds           binds  binds  works  works  works
      """,
  )
}

test "a second that drops to the sprag is too low, and coasts" with scenarios {
  expect_output(
    "diagnose simpson --too-low second --coasts second",
    """
      2 single faults would explain all the symptoms:

        fault                                low    first  second          third           reverse  neutral
        kickdown-band never holds            works  works  too-low+coasts  works           works    works
        sun-shell is sheared from its gears  works  works  too-low+coasts  too-low+coasts  slips    works
      """,
  )
}

test "a first that brakes is a symptom by itself" with scenarios {
  expect_output(
    "diagnose simpson --brakes first",
    """
      6 single faults would explain all the symptoms:

        fault                              low    first            second  third  reverse  neutral
        direct-clutch never releases       binds  too-high+brakes  binds   works  works    works
        kickdown-band never releases       binds  too-high+brakes  works   binds  binds    works
        rear-band never releases           works  works+brakes     binds   binds  works    works
        sprag never releases               works  works+brakes     binds   binds  works    works
        planet front is seized on its pin  binds  too-high+brakes  binds   works  binds    works
        planet rear is seized on its pin   binds  too-high+brakes  binds   works  binds    works
      """,
  )
}

test "nothing is wrong with a first that coasts and a low that brakes" with scenarios {
  expect_output(
    "diagnose simpson --coasts first --brakes low,second,third",
    """
      Nothing is wrong in those gears, but 1 single fault could hide from them:

        fault                          low    first  second  third  reverse  neutral
        forward-clutch never releases  works  works  works   works  binds    creeps+coasts
      """,
  )
}

test "a neutral that coasts is a symptom by itself" with scenarios {
  expect_output(
    "diagnose simpson --coasts neutral",
    """
      1 single fault would explain all the symptoms:

        fault                          low    first  second  third  reverse  neutral
        forward-clutch never releases  works  works  works   works  binds    creeps+coasts
      """,
  )
}

test "to say that a gear with no ratio coasts or brakes is to say that it creeps" with scenarios {
  (start, gear) = each(
    ("simpson", "neutral"),
    ("simpson --works low", "neutral"),
    ("model-t", "neutral"),
    ("model-t", "brake"),
    ("simpson-lock", "lock"),
  )
  alone = "diagnose {start} {each("--coasts", "--brakes")} {gear}"
  with_examples(() => {
    answer = run_command(alone)
    expect answer.exit_code == 0 and answer == run_command("{alone} --creeps {gear}")
  })
}

test "without a freewheel, no fault makes a gear coast" with scenarios {
  expect_output("diagnose model-t --coasts low", "No single fault explains all the symptoms.")
}

test "a neutral that stops the car from rolling only one way still works" with scenarios {
  expect_output(
    "diagnose simpson --binds low,third,reverse --works second,neutral",
    """
      1 single fault would explain all the symptoms:

        fault                         low    first            second  third  reverse  neutral
        kickdown-band never releases  binds  too-high+brakes  works   binds  binds    works
      """,
  )
}

test "a break between two of a drum's gears isn't tried" with scenarios {
  expect_output(
    "diagnose wilson --slips first,second,third,top --works reverse",
    "No single fault explains all the symptoms.",
  )
}

test "symptoms that need two faults get no suggestion" with scenarios {
  expect_output(
    "diagnose banded-simpson --slips first --binds third",
    "No single fault explains all the symptoms.",
  )
}

test "gears that all work may still hide a fault" with scenarios {
  expect_output(
    "diagnose model-t --works low,high --works reverse",
    """
      Nothing is wrong in those gears, but 1 single fault could hide from them:

        fault                   low    high   reverse  neutral  brake
        brake-band never holds  works  works  works    works    slips
      """,
  )
}

test "if every gear works, no fault is left" with scenarios {
  expect_output(
    "diagnose banded-simpson --works first,second,third,reverse,neutral",
    "Nothing is wrong in those gears, and no single fault could hide from them.",
  )
}

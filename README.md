# epicyclic

This command is for people who rebuild planetary gearboxes. You describe a box's tooth counts and connections in a text file, and it works out every ratio, shaft speed and torque as an exact fraction. If you tell it how the gears behave on the road, it lists the single faults that would explain them.

## A first example

Run `stet build` in this folder, which writes the program to `tmp/main`. The examples on this page then run as they're shown.

A box's file names its shafts, its meshes, its bands and clutches, and the gears that a driver can select. This is the whole file for a Ford Model T.

```console
$ cat examples/model-t.box
# Ford Model T. It has no ring gears: three suns mesh with the steps of the
# "triple gears", which are pinned to the flywheel.
input flywheel
output tailshaft
shaft low-drum reverse-drum

carrier flywheel carries triple
sun tailshaft    27 meshes triple 27
sun low-drum     21 meshes triple 33
sun reverse-drum 30 meshes triple 24

band low-band holds low-drum
band reverse-band holds reverse-drum
band brake-band holds tailshaft
clutch high-clutch joins flywheel tailshaft

gear low applies low-band
gear high applies high-clutch
gear reverse applies reverse-band
gear neutral
gear brake applies brake-band
```

The `chart` command says what each gear does. A ratio is the input's turns for one turn of the output. Check this against what you know of the box, since every other answer rests on the same file.

```console
$ tmp/main chart examples/model-t.box
gear     applies       result                ratio
low      low-band      drive                  11/4   2.750
high     high-clutch   drive                     1   1.000
reverse  reverse-band  reverse                  -4  -4.000
neutral  nothing       neutral
brake    brake-band    lockup (output held)
```

Now suppose that the car creeps in neutral, and that the box binds in reverse. The `diagnose` command lists the faults that would do both.

```console
$ tmp/main diagnose examples/model-t.box --creeps neutral --binds reverse
3 single faults would explain all the symptoms:

  fault                               low    high   reverse  neutral  brake
  low-band never releases             works  binds  binds    creeps   binds
  high-clutch never releases          binds  works  binds    creeps   binds
  planet triple is seized on its pin  binds  works  binds    creeps   binds
```

Each row shows how every gear would behave with that fault, so you can see which gear to try next. Here, if low still works, its band is stuck on. To try your own box, copy the nearest file in examples/ and change it.

## How far to trust it

The main rules are proved, for any box that has been read. A ratio satisfies all the meshes together, a selection that locks the box or leaves the output free never gets one, and the torques balance. Of the kinds of fault that the program knows, one is listed exactly when it agrees with all that you reported.

Other things are only tested. They include reading your file, choosing which freewheels hold, and most of what's printed around the numbers. [What's proved, and what's tested](#whats-proved-and-whats-tested) has the full lists.

A right answer can still mislead you in these ways:
- **Most wrong tooth counts go unnoticed,** and give wrong figures.
- **`loads` is for a sound box under power.** So `none` or 0 doesn't mean that a part never bears a load. It may bear one under braking, or when another part slips.
- **A bush that's entered as a clutch needs gear lines** in the file, or it becomes a gear itself. It can also add a sheared shaft to a diagnosis that's no real fault, since only the bush would come off.
- **A neutral that stops the car from rolling only one way still "works".** It binds only if it stalls the engine or holds the car both ways.
- **`--brakes` on a transmission brake says that it drives,** and not that it stops the car. Report a brake that stops the car with `--works`.

## The commands

To run the program from any folder, copy `tmp/main` to your PATH as `epicyclic`.

| Command | What it gives |
|-|-|
| `epicyclic chart BOX` | Each gear as drive, reverse, neutral or lockup, with its ratio |
| `epicyclic solve BOX [GEAR...]` | Every speed and torque, in those gears or in all |
| `epicyclic solve BOX --apply NAME,...` | The same, with any bands and clutches applied together. Put commas between them or repeat `--apply`, and name no gear |
| `epicyclic loads BOX` | The most torque that each band, clutch and freewheel carries, and in which gear |
| `epicyclic survey BOX` | The result of every combination of bands and clutches |
| `epicyclic diagnose BOX` | The single faults that explain the gears that you list after `--works`, `--slips`, `--binds`, `--creeps`, `--too-low`, `--too-high`, `--coasts` and `--brakes`, with commas between them |

The program exits with 0 for any answer, 1 for a mistake in the box's file, 2 for a wrong command line or a file that can't be read, and 3 if its answer or its help couldn't be written. A pipe that closes early, as with `| head`, ends it quietly with 141.

## Describing a box

The folder examples/ has a Ford Model T and boxes in the Simpson, Ravigneaux and Wilson layouts. Each line of a file says one thing, and a name has to be introduced before it's used.

A line's first `#` starts a comment if it's at the start of the line, or after a space of any kind. Anything may follow it. A first `#` anywhere else, as in `no#2`, is a mistake, and the file is refused.

| Line | Meaning |
|-|-|
| `input NAME`, `output NAME` | The shafts that the engine turns and that turn the wheels |
| `shaft NAME...` | Other shafts, drums and carriers. Parts that are fixed together are one shaft. `case` is always there, and never turns |
| `carrier SHAFT carries NAME...` | The planets of one gearset. Name identical planets once, and name planets that mesh with each other on the same line |
| `sun SHAFT TEETH meshes PLANET TEETH` | A gear with outward teeth meshes with a planet. A stepped planet has a different count in each mesh |
| `ring SHAFT TEETH meshes PLANET TEETH` | The same, for a gear with inward teeth |
| `planet PLANET TEETH meshes PLANET TEETH` | Two planets mesh |
| `band NAME holds SHAFT` | When it's applied, the shaft stands still |
| `clutch NAME joins SHAFT SHAFT` | When it's applied, the shafts turn together |
| `freewheel NAME lets SHAFT overrun OTHER` | SHAFT's speed is never less than OTHER's, counting the engine's direction as positive. Either may be `case`. A box can have up to six |
| `gear NAME applies NAME...` | A gear that the driver can select. `gear NAME` alone applies nothing. With no gear lines, each band or clutch is a gear, and so is `released` |

Freewheels always act. They're never default gears or a survey's choices, and applying one is refused, in a gear line or with `--apply`.

A ring needs more teeth than its planet. Where a sun and a ring mesh with the same planet, and both lines give that planet the same count of teeth, the ring needs more teeth than the sun too, or the file is refused at the later line. Nothing more about fit is checked. A ring needn't have the teeth of the sun and two planets, since real boxes often break that rule.

## Solving it

The `solve` command gives the speed of every part in a gear, and the torques on every shaft.

```console
$ tmp/main solve examples/model-t.box low
low: drive, ratio 11/4 (2.750), with low-band applied

  part          speed
  flywheel          1  1.000
  tailshaft      4/11  0.364
  low-drum          0  0.000
  reverse-drum  27/55  0.491
  triple        18/11  1.636

  on            from           torque
  flywheel      the engine          1   1.000
  flywheel      triple             -1  -1.000
  tailshaft     triple           11/4   2.750
  tailshaft     the load        -11/4  -2.750
  low-drum      triple           -7/4  -1.750
  low-drum      low-band          7/4   1.750
  reverse-drum  triple              0   0.000
  case          low-band         -7/4  -1.750
  case          the mountings     7/4   1.750
```

Speeds and torques are multiples of the engine's, at a steady speed with no friction, and are positive in the engine's direction. A planet's speed is as seen from the case. A speed is `free` unless it's the same in every allowed motion with the input at 1, and at the ratio if there's one. A torque is `shared` if it depends on how parts divide a load, as with two bands on one drum.

The result comes from all the speeds that the parts allow the output, with the input at 1:

| The output's speeds | Result |
|-|-|
| None | `lockup (input held)` if the output can turn with the input still, and otherwise `lockup` |
| Only 0 | `lockup (output held)` |
| 0 and others | `neutral`. Only this leaves the output free |
| Any others | `drive` or `reverse`. The load drags the output to the speed nearest 0, which gives the ratio |

If the output could run faster without limit, the gear *coasts*, and reads `drive (coasts)` or `reverse (coasts)`. Any other gear with a ratio *brakes*.

A freewheel *holds* if it's in some set of freewheels that gives the ratio without the others, and has none to spare. So none holds where bands and clutches suffice. A solution's heading names those that do, as in `with forward-clutch applied and sprag holding`. The torques are as if they were clutches applied last, and other freewheels get no rows.

In the Simpson's `low`, the rear band keeps the whole torque and shares none with the sprag, since it has to bear that if the sprag fails.

## Finding the heaviest loads

The `loads` command shows how hard each band, clutch and freewheel has to work.

```console
$ tmp/main loads examples/simpson.box
part            gear     torque
forward-clutch  low           1  1.000
direct-clutch   reverse       1  1.000
kickdown-band   second    14/31  0.452
rear-band       reverse   45/14  3.214
sprag           first     45/31  1.452
```

Each band, clutch and freewheel has a row, in the file's order. It gives the gear in which that part carries the most torque, ignoring sign, and that torque as in the gear's solution, without the sign. Of gears that tie, it's the first in the chart.

Only gears that have a ratio count, and for each part, only those that apply it or in which it holds. A part with no such gear, such as a transmission brake, reads `none`. If a part's torque is `shared` in any of them, its heaviest load isn't settled, so its row gives the first such gear and reads `shared`. It gives no number, since that could lead to too weak a lining.

**The gear beside `shared` needn't be the part's heaviest.** To size that part, solve every gear that uses it.

## Diagnosing it

Tell the `diagnose` command about at least one gear. A gear that you leave out says nothing about a fault.

```console
$ tmp/main diagnose examples/simpson.box --slips reverse --works second
6 single faults would explain all the symptoms:

  fault                                      low           first  second  third           reverse  neutral
  direct-clutch never holds                  works         works  works   too-low+coasts  slips    works
  rear-band never holds                      works+coasts  works  works   works           slips    works
  teeth stripped between sun-shell and rear  slips         slips  works   works           slips    works
  teeth stripped between tailshaft and rear  slips         slips  works   works           slips    works
  planet rear is broken                      slips         slips  works   works           slips    works
  rear-carrier is sheared from its gears     slips         slips  works   works           slips    works
```

Here you'd try first or third next, since those gears tell the faults apart. You're told that nothing is wrong exactly when a sound box fits your whole report, and the table then lists the faults that could hide from those gears.

### The symptoms

A gear *works* if it does what it does in a sound box, coasting and braking aside. Otherwise it has one of these symptoms:
- It's *too low* or *too high* if it drives the right way at a larger or a smaller ratio, ignoring sign.
- It *creeps* if it drives where it shouldn't.
- It *slips* if it wrongly frees the engine or the output.
- It *binds* if it holds one of them that should turn.

A gear that stalls the engine even in a sound box never counts as binding, so it works as long as it holds all that it should. A gear that should hold only the output can bind, which means that it now holds the input.

`--coasts` and `--brakes` say that a gear drives, at any ratio, and coasts or brakes, rightly or wrongly. Either may stand alone, or beside that gear's `--works`, `--too-low`, `--too-high` or `--creeps`. A cell gains `+coasts` where the gear coasts and a sound one doesn't, and `+brakes` where it brakes and a sound one coasts.

**To try engine braking,** find a clear, level road, get up to a moderate speed in the gear, and lift off the throttle, ready to use the foot brake. If the engine drops to idle while the car rolls on, the gear coasts. If the road keeps the engine's speed up and the car slows, it brakes. An automatic may change up as you lift off, so leave both options out unless you're sure that it stayed in the gear.

### Reports that are refused

A report is refused, with exit 2 and the gear's name, in any of these cases:
- It gives one gear two different symptoms, coasting and braking aside.
- It says that a gear both coasts and brakes, or does either while it slips or binds.
- It complains of what the gear does in a sound box, such as a neutral that slips.
- It calls a gear too low or too high, though that gear has no ratio in a sound box.
- It says that a gear with no ratio works, and also coasts or brakes. If such a gear coasts or brakes then it creeps, so the answer is the same with or without its `--creeps`.

If a refusal rests on what a gear does in a sound box, the mistake may be in the file and not in your report. So it says what result the file gives that gear, and tells you first to check the file with `chart`.

### The faults that are tried

The first faults to be listed are a band, a clutch or a freewheel that never holds or never releases, a stripped mesh, and a planet that's broken or seized on its pin. A freewheel that never releases locks both ways. A stripped mesh or a broken planet stands for all the identical planets.

To suspect a bush between two shafts as well, enter it as a clutch that no gear line applies, and read its "never releases" as seized. Its "never holds" is no fault. Mind the [limits of this](#how-far-to-trust-it).

These faults are listed next:
- **A stripped wheel,** which loses all its meshes at once. Two or more `sun` lines with the same shaft and the same count of teeth on that shaft are one wheel. So are two or more such `ring` lines, and the shaft may be `case`. Each mesh keeps its own row, and a wheel with only one mesh gets no other.
- **A snapped input or output,** which parts the engine or the load from its shaft. Everything else on that shaft stays together, bands, clutches and freewheels too. The symptoms are what the engine and the load then feel, so a transmission brake slips once the output has snapped.
- **A sheared drum,** for each shaft of a `shaft` line that has gearing (a sun, a ring, or planets that it carries) and also a band or a clutch. It breaks into two pieces, with all its gearing on one, and all its bands and clutches on the other. So a clutch and a band that are both applied to the loose piece still stall the engine. A freewheel counts as a clutch here.

Wheels are in the order of their first mesh lines, and then shafts of both kinds in the order in which the file introduces them. A file doesn't say where things sit along a shaft, so no other break is tried.

Last comes each **freewheel that's fitted backward,** in the file's order. The box then behaves as if the two shafts on that freewheel's line were swapped.

## What's proved, and what's tested

The proofs are about the answers that the program gives. That it always gives one, and never stops at one of its own checks, is only tested.

Two things are checked on every call, by a check that's proved right. If one of these were ever wrong, the program would stop with an error. The proofs below rest on them:
- A selection whose torques are given can carry a load, and those torques are worked out at the selection's own ratio.
- Dividing by a common factor leaves no remainder.

These are proved of ratios and speeds:
- The solver finds all the solutions of its equations, and no others.
- A ratio satisfies all the meshes, the freewheels and the applied bands and clutches together, and the engine can't turn with the output any slower. Without freewheels, the box can't turn at any other ratio.
- A selection gets no ratio exactly when the input or the output can't turn, or the output is free. Drive, reverse, neutral and lockup are told apart rightly.
- A gear with a ratio coasts exactly when its output can turn with the engine still, which never happens without a freewheel.
- A part's speed is the only one that it can have, at the gear's ratio if there's one. Where the input can turn, a part is `free` only if it can have several.
- Fractions are in lowest terms, and two are equal exactly when their values are.
- A chart spells out the right result and the exact ratio, with no number for neutral or lockup. So do a survey's line and a solution's heading, though there, naming the shaft that's held is only tested. A speed is spelled out exactly, or as `free`.

Torques are worked out on a copy of the selection, in which the freewheels that hold are clutches and the others are taken out. Choosing those freewheels and making that copy are only tested. These are proved of the copy:
- A torque that has a number is that multiple of the engine's, however the parts divide the load. A torque is `shared` only if it really can differ, and the solver leaves none out.
- The torques on every shaft and planet add up to 0. Where some are `shared`, there are values for them that make all the sums 0 at once.
- The load's torque always has a number, and the load takes just the power that the engine gives.
- Of the torques that `loads` collects for a part, it gives the largest, exactly and without its sign, and the first gear that has it. A `shared` torque counts as larger than any number. A part reads `none` exactly when no torque was collected for it. Collecting the same torques that `solve` prints, from just the gears that count, is only tested.

These are proved of diagnoses, for the kinds of fault that are listed above:
- A fault is listed exactly when a box that had it would do all that you reported. Whether a sound box would is decided rightly too.
- A true report of one fault's symptoms is never refused.
- A report is always refused if it gives a gear symptoms that can't go together, or complains of what a sound box does. So is one that calls a gear with no ratio too low or too high, or says that such a gear works and also coasts or brakes.
- No single fault makes a forward gear go backward, or a reverse gear forward. In a box without freewheels, none turns one ratio into another.
- A gear is never said to work if the fault makes it stall the engine, or lets the engine or the load turn where the gear should hold it.
- No gear is said to bind because of a snapped shaft or a sheared drum, and no gear drives once the input or the output has snapped.

These are proved of a box once it has been read:
- Every shaft or planet that a part refers to exists, no mesh is there twice, and no two gears share a name.
- Every ring has more teeth than each sun on the same step of its planet.
- Faults are tried for every band, clutch and freewheel in it, and for every planet that's named after `meshes`.

These are only tested too:
- That the box that's read is the one that the file describes, and reading the command line.
- That a file is refused if a comment would cut a word short, and that a ring that's large enough is accepted.
- The wording of refusals, which of several comes first, and the exit codes.
- The rest of what's printed: the decimals, the other words of the headings, a solution's table of torques, the table of faults, the order of rows, and which name goes at the start of each row.
- Listing the combinations for a survey.
- That a freewheel that holds never slips or pushes the wrong way.

For all that's only tested, made-up boxes of one or two gearsets and up to six freewheels are written out as files, and the lines that all five commands print are compared with a separate model's. For a diagnosis, each of the box's faults is planted in the model. Misplaced comments, rings that are too small, and refusals that rest on a sound box are tried on made-up files too. Other mistakes in a file or a command line, the padding of columns, and larger boxes are tried on fixed examples.

## Changing the program

NOTES.md lists the rules that must always hold, and the small ones that this page leaves out. A change has to pass `stet prove --thorough` and `stet test --thorough --scripts`.

Each module in src/ opens by saying what it's for, and its longer proofs are in src/proofs/. The tests are in these places:
- A module's own tests are beside it, and the boxes and trains that they share are in src/sample_boxes.tests and src/sample_trains.tests.
- The tests in src/commands/ run whole commands on a simulated machine, and the scripts in test/ run the built program.
- Boxes are made up in src/plain_box.tests, and the separate model is src/model.tests with src/plain_report.tests. It repeats the program's work on purpose, as the spec functions do, so don't merge either with the code that it checks.

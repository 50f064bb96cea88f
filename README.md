# epicyclic

Solves every shaft speed and torque in a planetary gearbox as exact fractions, and diagnoses faults from the gears that still work.

Build it with `stet build`, and copy `tmp/main` to your PATH as `epicyclic`.

| Command | What it gives |
|-|-|
| `epicyclic chart BOX` | Each gear as drive, reverse, neutral or lockup, with its ratio |
| `epicyclic solve BOX [GEAR...]` | Every speed and torque, in those gears or in all |
| `epicyclic solve BOX --apply NAME,...` | The same, with any bands and clutches applied together. Put commas between them or repeat `--apply`, and name no gear |
| `epicyclic survey BOX` | The result of every combination of bands and clutches |
| `epicyclic diagnose BOX` | The single faults that explain the gears that you list after `--works`, `--slips`, `--binds` and `--creeps`, with commas between them |

It exits with 0 for any answer, 1 for a mistake in the box's file, 2 for a wrong command line or a file that can't be read, and 3 if its answer couldn't be written. A pipe that closes early, as with `| head`, ends it quietly with 141.

## Describing a box

examples/ has a Ford Model T and boxes in the Simpson, Ravigneaux and Wilson layouts. Each line says one thing, a name has to be introduced before it's used, and `#` starts a comment.

| Line | Meaning |
|-|-|
| `input NAME`, `output NAME` | The shafts that the engine turns and that turn the wheels |
| `shaft NAME...` | Other shafts, drums and carriers. Parts that are fixed together are one shaft. `case` is always there, and never turns |
| `carrier SHAFT carries NAME...` | The planets of one gearset. Name identical planets once, and name planets that mesh with each other on the same line |
| `sun SHAFT TEETH meshes PLANET TEETH` | A gear with outward teeth meshes with a planet. A stepped planet has a different count in each mesh |
| `ring SHAFT TEETH meshes PLANET TEETH` | The same, for a gear with inward teeth |
| `planet PLANET TEETH meshes PLANET TEETH` | Two planets mesh |
| `band NAME holds SHAFT` | When it's applied, the shaft stands still |
| `clutch NAME joins SHAFT SHAFT` | When it's applied, the shafts turn together |
| `gear NAME applies NAME...` | A gear that the driver can select. `gear NAME` alone applies nothing. With no gear lines, each band or clutch is a gear, and so is `released` |

Enter a freewheel as a band, and apply it in the gears where it holds. That's right for a sound box, but a diagnosis doesn't know that a freewheel can take hold by itself. So a gear that it says slips may really drop to a lower ratio. Report such a gear with `--slips`.

## Solving it

```console
$ epicyclic chart examples/model-t.box
gear     applies       result                ratio
low      low-band      drive                  11/4   2.750
high     high-clutch   drive                     1   1.000
reverse  reverse-band  reverse                  -4  -4.000
neutral  nothing       neutral
brake    brake-band    lockup (output held)

$ epicyclic solve examples/model-t.box low
low: drive, ratio 11/4 (2.750), with low-band applied

  part          speed
  flywheel          1  1.000
  tailshaft      4/11  0.364
  low-drum          0  0.000
  reverse-drum  27/55  0.491
  triple        18/11  1.636

  on            from           torque
  flywheel      the engine          1   1.000
  flywheel      triple             -1  -1.000
  tailshaft     triple           11/4   2.750
  tailshaft     the load        -11/4  -2.750
  low-drum      triple           -7/4  -1.750
  low-drum      low-band          7/4   1.750
  reverse-drum  triple              0   0.000
  case          low-band         -7/4  -1.750
  case          the mountings     7/4   1.750
```

A ratio is the input's turns for one turn of the output. Speeds and torques are multiples of the engine's, at a steady speed with no friction, and are positive in the engine's direction. A planet's speed is as seen from the case. A speed is `free` if the part can turn while the input stands still. A torque is `shared` if it depends on how parts divide a load, as with two bands on one drum.

## Diagnosing it

```console
$ epicyclic diagnose examples/simpson.box --slips reverse --works second
6 single faults would explain all the symptoms:

  fault                                      first  second  third  reverse  neutral
  direct-clutch never holds                  works  works   slips  slips    works
  rear-band never holds                      slips  works   works  slips    works
  teeth stripped between sun-shell and rear  slips  works   works  slips    works
  teeth stripped between tailshaft and rear  slips  works   works  slips    works
  planet rear is broken                      slips  works   works  slips    works
  rear-carrier is sheared from its gears     slips  works   works  slips    works
```

The table shows how every gear would behave with each fault, so here you'd try first or third next. A gear *works* if it does just what it does in a sound box. Otherwise it *creeps* if it drives where it shouldn't, *slips* if it wrongly frees the engine or the output, and *binds* if it holds one of them that should turn. A gear that stalls the engine even in a sound box never counts as binding, so it works as long as it holds all that it should.

The faults that are tried are a band or a clutch that never holds or never releases, a stripped mesh, and a planet that's broken or seized on its pin. A stripped mesh or a broken planet stands for all the identical planets. To suspect a bush between two shafts as well, enter it as a clutch that no gear line applies, and read its "never releases" as seized. Its "never holds" is no fault.

These are tried too, and listed after those:
- **A stripped wheel,** which loses all its meshes at once. Two or more `sun` lines with the same shaft and the same count of teeth on that shaft are one wheel. So are two or more such `ring` lines, and the shaft may be `case`. Each mesh keeps its own row, and a wheel with only one mesh gets no other.
- **A snapped input or output,** which parts the engine or the load from its shaft. Everything else on that shaft stays together, bands and clutches too. The symptoms are what the engine and the load then feel, so a transmission brake slips once the output has snapped.
- **A sheared drum,** for each shaft of a `shaft` line that has gearing (a sun, a ring, or planets that it carries) and also a band or a clutch. It breaks into two pieces, with all its gearing on one, and all its bands and clutches on the other. So a clutch and a band that are both applied to the loose piece still stall the engine.

Wheels are in the order of their first mesh lines, and then shafts of both kinds in the order in which the file introduces them. A file doesn't say where things sit along a shaft, so no other break is tried.

## What's proved, and what's tested

The proofs are about the answers that the program gives. That it always gives one, and never stops at one of its own checks, is only tested.

Checked on every call, by a check that's proved right. If one of these were ever wrong, the program would stop with an error:
- A ratio holds in every motion that satisfies all the meshes and the applied bands and clutches. So does each speed, and a part that's free gets none.
- A selection gets no ratio exactly when the input or the output can't turn, or the output is free. Drive, reverse, neutral and lockup are told apart rightly.
- A selection whose torques are given can carry a load.
- Dividing by a common factor leaves no remainder.

Proved, on top of those checks:
- The solver finds all the solutions of its equations, and no others.
- Fractions are in lowest terms, and two are equal exactly when their values are.
- A torque that has a number is that multiple of the engine's, however the parts divide the load. A torque is `shared` only if it really can differ, and the solver leaves none out.
- The torques on every shaft and planet add up to 0. Where some are `shared`, there are values for them that make all the sums 0 at once.
- The load's torque always has a number, and the load takes just the power that the engine gives.
- No single fault, of any kind above, turns one ratio into another. That leaves out a freewheel that takes hold.
- A fault is listed exactly when it's one of the kinds above, and a box that had it would work, slip, bind or creep in each gear as was reported. A true report of one fault's symptoms is never refused as contradictory or normal. One that gives a gear two symptoms, or complains of what a sound box does, always is.
- A gear is never said to work with a fault that makes it stall the engine, or let go of the input or the output where it should hold them. Once a shaft has snapped, that's judged at the engine or the load.
- No gear is said to bind because of a snapped shaft or a sheared drum, and no gear drives once the input or the output has snapped.
- In a box that has been read, every shaft or planet that a part refers to exists, no mesh is there twice, and no two gears share a name. The planet that each mesh line ends with, and each band or clutch that a gear applies, is among the parts whose faults are tried.
- The result and ratio cells of a chart spell out the right result and the exact ratio, with no number for neutral or lockup. So does the summary in a survey's line or a solution's heading, apart from which shaft is held. A speed's cell spells out the exact speed, or says `free`.

Only tested:
- That the box that's read is the one that the file describes, and reading the command line.
- The rest of what's printed: the decimals, the other words of the headings, the tables of torques and of faults, the order of their rows, and which name goes beside which cell or summary.
- Listing the combinations for a survey.

To test those, made-up boxes of one or two gearsets are written out as files, and the lines that all four commands print are compared with a separate model's. For a diagnosis, each of the box's faults is planted in the model. Mistakes in a file or a command line, the padding of columns, and larger boxes are tried on fixed examples.

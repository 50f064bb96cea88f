# Reviews

Points 1, 2, 3, 5 and 8 have since been settled, and README.md says what holds now. The owner has left the others as they are.

## 2027-01-08, after the ticket on loads

No bug was found.

### What was tried
- About 2,100 random boxes, with up to four gearsets, stepped and meshing planets, and up to six freewheels, against a model written for this review. Every chart, speed, torque, holding freewheel and row of `loads` agreed. So did about 16,800 diagnoses of planted faults, and no true report was refused.
- `--coasts` and `--brakes` alone and beside other symptoms, for a neutral, a parking pawl and a transmission brake. Empty, missing and stray arguments.
- The Simpson's file cut at every byte, doubled, linked, piped in, in other encodings and line endings, with wide and accented names, with names such as `none` and `shared`, and with 2^63 - 1 teeth. A full disk and a closed output.
- Twenty gearsets with six freewheels and twelve gears: `loads` took 1 s and `diagnose` 5 s. A survey of 65,536 selections took 18 s.

### For the owner to decide
Each of these is as README.md or NOTES.md says, but could mislead a member. The worst is first. The box is examples/simpson.box unless another is named.

1. **`shared` can hide a part's heaviest load.** Add `band low-band holds rear-carrier` and `gear low2 applies forward-clutch rear-band low-band`. The rear band's row in `loads` goes from `reverse 45/14` to `low2 shared`. The solution of `low2` shows only 45/31 on both bands together, so someone who sizes the lining from there gets less than half of what reverse needs. Should the row give the largest number too? This is the open question in NOTES.md.
2. **A `#` inside a gear's name silently makes it a neutral.** Rename `second` to `no#2`. The rest of the line becomes a comment, so the chart has a neutral named `no`, and `loads` reads `kickdown-band none`, with exit 0. Should a `#` inside a word be refused?
3. **A mistyped tooth count gives wrong figures with no warning.** With 26 for 62 on the rear ring, which makes it smaller than its sun, reverse reads -13/14 in place of -31/14. Should gears that are far from fitting get a warning?
4. **`--brakes` can be misread for a transmission brake.** On examples/model-t.box, `--works low,high,reverse,neutral --brakes brake` sounds like a healthy car, but means that the brake drives. It used to be refused, and now gets "No single fault explains all the symptoms", as the ticket asks. Should the answer say that it took the gear to creep?
5. **A freewheel that's fitted backward isn't among the faults,** though it's an easy slip in a rebuild. Its symptoms, `--slips first --binds second,third --works low,reverse`, get "No single fault explains all the symptoms". Should it be tried?
6. **`none` doesn't mean that a part bears nothing.** The Model T's brake band reads `none`, and so does a freewheel that takes load only under engine braking. Should the table say that braking loads are left out?
7. **README.md's way to suspect a bush needs gear lines.** Add `clutch bush joins engine tailshaft` to examples/wilson.box, which has none, and the bush becomes a gear in `chart`, with a torque of 1 in `loads`. Should a bush have a line of its own?

## 2027-01-08, a second look

No bug was found.

### What was tried
- Boxes in the TH400, 4L60, ZF 6HP, ZF 8HP and Laycock layouts, checked by eye. They add a sun that's fixed to the case, and freewheels in series with a clutch or a band.
- About 4,000 random boxes against a new model, with tiny tooth counts that tie, counts near 2^32 and 2^63, doubled gearsets, chains of three planets, shuffled mesh lines, and keywords as names. About 31,000 survey lines and 5,000 solutions by `--apply` agreed, decimals and row order too.
- About 48,000 reports on those boxes, drawn at random and not from a planted fault. Every refusal, heading and table agreed, and no fault fitted a report that was refused.
- Spaces for commas, mistyped options, odd file names, a folder, a loop of links, and the program's own output as its box.
- A reader that stalls for 70 s, a non-blocking pipe, signals, and a box that's replaced during a survey. A survey of 75 bands and clutches stayed under 1 MB for the 9 s that it ran. Diagnosing 64 gears took 0.1 s, and 100 planets 1.4 s.

### For the owner to decide
These too are as README.md or NOTES.md says, but could mislead a member. The worst is first, and the box is examples/simpson.box unless another is named.

8. **A refusal can talk a member out of a real symptom.** Leave out the line `ring tailshaft 62 meshes rear 17`, which makes reverse a neutral. `--slips reverse --works second` is refused with "'reverse' does that in a sound box too, so report it with --works". Doing so gets "Nothing is wrong in those gears", for a car that has no reverse. Should the message say that the file makes this gear a neutral, and suggest `chart`?
9. **A band in series with a freewheel can read 0 in `loads`.** Add `shaft race`, `band inter holds race`, `freewheel roller lets sun-shell overrun race` and `gear manual2 applies forward-clutch inter kickdown-band`. The rows read `inter manual2 0` and `roller none`, though both carry 14/31 if the kickdown band slips. Should each of two parallel paths be shown with the whole torque, as the rear band is in `low`?
10. **A neutral that locks the car one way "works".** With the kickdown band stuck, it and the sprag stop the car from rolling backward in neutral. `--binds low,third,reverse --works second` finds that fault, but adding `neutral` to `--binds` gets "No single fault explains all the symptoms". Should README.md say that a neutral binds only if it stalls the engine or holds the car both ways?
11. **"No single fault" doesn't say that some breaks aren't tried.** In examples/wilson.box, let `first-drum` snap so that p1's ring and pr's sun part from the rest. That leaves only reverse, but `--slips first,second,third,top --works reverse` gets "No single fault explains all the symptoms". Should the answer name this limit, as README.md does?
12. **A bush can add a sheared shaft that "works" in every gear.** Take two gearsets in a row, joined by a shaft `link` that has no band or clutch, and add `clutch bush` from `link` to the input, as README.md suggests. "link is sheared from its gears" is then listed as a fault that could hide, since only the bush comes off. A real break there would lose the drive. This is another reason for point 7.
13. **`and` is taken as a planet's name.** In examples/ravigneaux.box, write `carrier cage carries short and long`, which is how a solution names that gearset. The ratios stay right, but a diagnosis can list "planet and is broken". Should a planet with no mesh be refused?

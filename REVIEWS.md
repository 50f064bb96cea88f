# Reviews

## 2027-01-08, after the ticket on loads

No bug was found.

### What was tried
- About 2,100 random boxes, with up to four gearsets, stepped and meshing planets, and up to six freewheels, against a model written for this review. Every chart, speed, torque, holding freewheel and row of `loads` agreed. So did about 16,800 diagnoses of planted faults, and no true report was refused.
- `--coasts` and `--brakes` alone and beside other symptoms, for a neutral, a parking pawl and a transmission brake. Empty, missing and stray arguments.
- The Simpson's file cut at every byte, doubled, linked, piped in, in other encodings and line endings, with wide and accented names, with names such as `none` and `shared`, and with 2^63 - 1 teeth. A full disk and a closed output.
- Twenty gearsets with six freewheels and twelve gears: `loads` took 1 s and `diagnose` 5 s. A survey of 65,536 selections took 18 s.

### For the owner to decide
Each of these is as README.md or NOTES.md says, but could mislead a member. The worst is first. The box is examples/simpson.box unless another is named.

1. **`shared` can hide a part's heaviest load.** Add `band low-band holds rear-carrier` and `gear low2 applies forward-clutch rear-band low-band`. The rear band's row in `loads` goes from `reverse 45/14` to `low2 shared`. The solution of `low2` shows only 45/31 on both bands together, so someone who sizes the lining from there gets less than half of what reverse needs. Should the row give the largest number too? This is the open question in NOTES.md.
2. **A `#` inside a gear's name silently makes it a neutral.** Rename `second` to `no#2`. The rest of the line becomes a comment, so the chart has a neutral named `no`, and `loads` reads `kickdown-band none`, with exit 0. Should a `#` inside a word be refused?
3. **A mistyped tooth count gives wrong figures with no warning.** With 26 for 62 on the rear ring, which makes it smaller than its sun, reverse reads -13/14 in place of -31/14. Should gears that are far from fitting get a warning?
4. **`--brakes` can be misread for a transmission brake.** On examples/model-t.box, `--works low,high,reverse,neutral --brakes brake` sounds like a healthy car, but means that the brake drives. It used to be refused, and now gets "No single fault explains all the symptoms", as the ticket asks. Should the answer say that it took the gear to creep?
5. **A freewheel that's fitted backward isn't among the faults,** though it's an easy slip in a rebuild. Its symptoms, `--slips first --binds second,third --works low,reverse`, get "No single fault explains all the symptoms". Should it be tried?
6. **`none` doesn't mean that a part bears nothing.** The Model T's brake band reads `none`, and so does a freewheel that takes load only under engine braking. Should the table say that braking loads are left out?
7. **README.md's way to suspect a bush needs gear lines.** Add `clutch bush joins engine tailshaft` to examples/wilson.box, which has none, and the bush becomes a gear in `chart`, with a torque of 1 in `loads`. Should a bush have a line of its own?

# Notes

## Rules that must always hold
1. Every ratio is an exact fraction that satisfies every mesh and freewheel together, and the engine can't turn with the output any slower.
2. A selection that locks the box or leaves the output free is never given a ratio. The output is free only if it can both stand still and turn while the engine turns.
3. A diagnosis lists every single fault that agrees with all the reported symptoms, and no other.
4. A true report of what one fault does is never refused.
5. No single fault makes a forward gear go backward, or a reverse gear forward. In a box without freewheels, none turns one ratio into another.
6. The torques on every shaft balance, and the box neither makes nor loses power.
7. A speed or a torque that the gears don't settle is never given a number. A freewheel that doesn't hold takes no share, so a band beside it has the whole torque.
8. Each figure in the table of loads agrees with the solution of the gear beside it.
9. A file gets no answer if a comment would cut one of its words short, or if a ring is no larger than a sun on the same step of a planet.

## Other rules
- A box's file is UTF-8. Any of Unicode's spaces separates words, and any of its line breaks ends a line and its comment.
- Names are case-sensitive. They can't begin with a dash, or hold a comma or a control character. Shafts, planets, bands, clutches and freewheels can't share a name, but a gear may share one with any of them.
- A mesh can't be entered twice, a planet can't mesh with itself or its own carrier, and a clutch or a freewheel can't join a shaft to itself.
- A planet needn't have a mesh, so the `and` in `carries short and long` is taken as a planet's name.
- A ring that's too small for both its planet and its sun is refused for its planet.
- The engine never turns backward, so an input that could only do that is held.
- A lockup that holds only the output, as a transmission brake does, still has its speeds given.
- To find which freewheels hold, each set of them is tried as freewheels, with the others taken out. It has to give the same ratio, but needn't coast or brake as the whole box does. So of two that face opposite ways, only the one that takes the load holds.
- Decimals have three places, and halves are rounded away from zero.
- A survey goes from the fewest bands and clutches applied to the most.
- A gear name along with `--apply` is refused before the box is read, so that exits with 2 even if the file has a mistake.
- A report with several mistakes is refused for an unknown gear before any other. Apart from that, it's refused for the first in the order `--slips`, `--binds`, `--creeps`, `--works`, `--too-low`, `--too-high`, `--coasts`, `--brakes`, however it was typed.

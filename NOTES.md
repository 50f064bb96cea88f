# Notes

## Open questions about the spec
- **What is "lockup"?** Some manuals use the word for direct drive. The spec says that a selection that locks the box has no ratio, so here it means that the input or the output can't turn. Direct drive is a drive with the ratio 1.
- **Which faults count as single faults?** The spec lists none. Here they are a band or a clutch that never holds or never releases, a stripped mesh, and a planet that is broken or seized on its pin.
- **Are freewheels needed?** The spec names only bands and clutches, so there are none. A freewheel is entered as a band that is applied in the gears where it holds.

## Rules that must always hold
1. Every ratio is an exact fraction that satisfies all the meshes together.
2. A selection that locks the box or leaves the output free is never given a ratio.
3. A fault is suggested only if it agrees with every symptom that I reported.
4. No single fault that explains all my symptoms is left off the list.
5. The torques on every shaft balance, and the box neither makes nor loses power.
6. A speed or a torque that the gears don't settle is never given a number.

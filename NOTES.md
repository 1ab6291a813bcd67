# Notes

## Open questions
- **May the fit of an ended load be corrected, or a mark removed?** Neither can be. A mistyped sighting that's noticed after the next reload skews that load's spots for good. And `locate` with no names is refused if any one prediction is too large, though the others can be located by name.
- **May marks be added after a reload?** The spec doesn't say. A spot may: it's stored as it was measured, with the number of its load. A landmark may not, since later fits would then rest on an earlier one, and errors could pile up.
- **Should a doubtful fit be refused?** The spec only asks that the misses be reported, so it's accepted, and the operator judges. That goes for large misses, for a scale far from 1, as from millimeters in place of micrometers, and for landmarks that are bunched together. With three that are 5 µm apart, errors of 0.2 µm put a spot 1 mm away off by 40 µm, and no miss shows it.

## Rules that must always hold
1. A position that I noted for a spot or a landmark is never overwritten or lost.
2. A refusal leaves everything stored as it was.
3. A fit is refused, with the reason, if my landmarks are too few, lie on or near one line, or imply a mirror image. Good landmarks aren't refused.
4. An accepted fit is the least-squares one: no affine transform misses my landmarks by less.
5. Errors don't pile up. Where a spot is predicted doesn't depend on the reloads between the one in which I noted it and the latest.
6. Each accepted fit tells me how far every landmark that I gave it misses.
7. Unless I say `--unmoved`, a load in which I've noted a spot never has its sightings replaced by ones that agree with them on fewer than two landmarks.

## Other rules
- Spots and landmarks share one set of names, which are compared exactly. A name or a grid square is any text that isn't blank, and a square is only a label.
- A mark can't be changed or removed. Leave a mistyped landmark out of the fits.
- A position with a digit beyond the third decimal place is refused, and not rounded, since it may be in the wrong unit.
- A fit that would squash the grid by 20 to 1 or more is refused too, since its predictions would lie near one line. Swapping two landmarks can cause that.
- A fit is refused if it names a landmark twice, or names something that isn't one.
- Only `new` creates a file, and it never replaces one.

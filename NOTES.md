# Notes

## Open questions
- **May marks be added after a reload?** The spec doesn't say. A spot may: it's stored as it was measured, with the number of its load. A landmark may not, since later fits would then rest on an earlier one, and errors could pile up.
- **Should a fit with large misses be refused?** The spec only asks that they be reported, so it's accepted, and the operator judges.

## Rules that must always hold
1. A position that I noted is never overwritten or lost.
2. A refusal leaves everything stored as it was.
3. A fit is refused, with the reason, if my landmarks are too few, lie on or near one line, or imply a mirror image. Good landmarks aren't refused.
4. An accepted fit is the least-squares one: no affine transform misses my landmarks by less.
5. Errors don't pile up. Where a spot is predicted doesn't depend on the reloads between the one in which I noted it and the latest.
6. Each accepted fit tells me how far every landmark that I gave it misses.

## Other rules
- Spots and landmarks share one set of names, which are compared exactly. A name or a grid square is any text that isn't blank, and a square is only a label.
- A mark can't be changed or removed. Leave a mistyped landmark out of the fits.
- A position with a digit beyond the third decimal place is refused, and not rounded, since it may be in the wrong unit.
- A fit that would squash the grid by 20 to 1 or more is refused too, since its predictions would lie near one line. Swapping two landmarks can cause that.
- A fit is refused if it names a landmark twice, or names something that isn't one.
- A refused reload isn't recorded, so a mark that's noted next counts as part of the load before it.
- Only `new` creates a file, and it never replaces one.

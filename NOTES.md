# Notes

## Open questions
- **Should the two landmarks that let a refit through have to be far apart?** Any two count. If they're 100 µm apart and the grid turns 5 degrees about their middle, each moves only 4.4 µm. A refit typed in place of a reload is then accepted, and a spot 1 mm away is 87 µm off.

## Rules that must always hold
1. A position that I noted for a spot or a landmark is never overwritten or lost.
2. A refusal leaves everything stored as it was.
3. A fit is refused, with the reason, if my landmarks are too few, lie on or near one line, or imply a mirror image. Good landmarks aren't refused, except by a refit that would break rule 7.
4. An accepted fit is the least-squares one: no affine transform misses my landmarks by less.
5. Errors don't pile up. Where a spot is predicted doesn't depend on the reloads between the one in which I noted it and the latest.
6. Each accepted fit tells me how far every landmark that I gave it misses.
7. Unless I say `--unmoved`, a load in which I've noted a spot never has its sightings replaced by ones that agree with them on fewer than two landmarks.

## Other rules
- Spots and landmarks share one set of names, which are compared exactly. A name or a grid square is any text that isn't blank, and a square is only a label.
- A mark can't be changed or removed. Leave a mistyped landmark out of the fits.
- A spot may be added after a reload, and a landmark may not.
- The sightings of a load that has ended can't be changed, even if one was mistyped.
- Each refit is compared with the sightings that it replaces, and not with the load's first ones, so several moves of 5 µm or less can add up.
- A doubtful fit is accepted, with its misses reported. That goes for large misses, a scale far from 1 and landmarks that are bunched together.
- `locate` is refused if a prediction that it was asked for is too large to represent. With no names, it's asked for all of them.
- A position with a digit beyond the third decimal place is refused, and not rounded, since it may be in the wrong unit.
- A fit that would squash the grid by 20 to 1 or more is refused too, since its predictions would lie near one line. Swapping two landmarks can cause that.
- A fit is refused if it names a landmark twice, or names something that isn't one.
- Only `new` creates a file, and it never replaces one.

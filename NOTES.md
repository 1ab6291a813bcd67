# Notes

## Rules that must always hold
1. A position that I noted for a spot or a landmark is never overwritten or lost.
2. A refusal leaves everything stored as it was.
3. A fit is refused, with the reason, if the landmarks that it would rest on are too few, lie on or near one line, or imply a mirror image. Sightings that are refused as a mirror image with no tolerance are never accepted under one. Otherwise good landmarks aren't refused, except to keep rules 7 to 9.
4. An accepted fit is the least-squares one: no affine transform misses the landmarks that it rests on by less.
5. Errors don't pile up. Where a spot is predicted doesn't depend on the reloads between the one in which I noted it and the latest.
6. Each accepted fit tells me how far every landmark that I gave it misses, even one that's left out.
7. Unless I say `--unmoved`, a load in which I've noted a spot never has its sightings replaced by ones that agree with them on fewer than two landmarks.
8. Under a tolerance, unless I say `--any-miss`, a newly accepted fit rests on at least four landmarks, misses none of those by more than the tolerance, and doesn't stretch or shrink the grid by more than 2% in any direction.
9. A landmark is left out only if it's the sole suspect, and I'm always told. What's stored is then just as if I hadn't given it.
10. A tolerance, with its 2% limit, never alters or rejects a fit that's already stored, even one that `undo` goes back to.
11. `reload` and `undo` reverse each other. An accepted `reload`, followed straight away by `undo`, leaves everything stored, and every prediction, just as it was. Giving the sightings that `undo` dropped straight back to `reload --any-miss`, with the names as I noted them, restores every prediction.

## Other rules
- Spots and landmarks share one set of names, which are compared exactly. A name or a grid square is any text that isn't blank, and a square is only a label.
- An `undo` that would lose spots names the first of them, and no option gets past that refusal.
- If the fit to the others gives a landmark a position that's too large to represent, that counts as missing it by more than the tolerance. If it's the sole suspect, the fit is refused for that position, since rule 6 needs its miss.
- One prediction that's too large to represent gets the whole of a `locate` refused, even when it was given no names.
- A position with a digit beyond the third decimal place is refused, and not rounded, since it may be in the wrong unit.
- "no reload was made" follows an exit with 2 just when the second argument is `reload`. So a misspelled `reload`, one with no FILE and `revisit FILE --any-miss reload` don't get it.
- Only `new` creates a file, and it never replaces one.

# Notes

## Open questions
- **May marks be added after a reload?** The spec doesn't say. A spot may: it's stored as it was measured, with the number of its load. A landmark may not, since later fits would then rest on an earlier one, and errors could pile up.
- **Should a fit with large misses be refused?** The spec only asks that they be reported, so it's accepted, and the operator judges.

## Rules that must always hold
1. A position that I noted is never overwritten or lost.
2. A refusal leaves everything stored as it was.
3. A fit is refused, with the reason, if my landmarks are too few, lie on or near one line, or imply a mirror image. Good landmarks aren't refused.
4. An accepted fit is the least-squares one: no affine transform misses my landmarks by less.
5. Errors don't pile up. Where a spot is predicted doesn't depend on the reloads between the one in which I noted it and the latest.
6. Each accepted fit tells me how far every landmark that I gave it misses.

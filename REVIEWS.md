# Reviews

## 2027-01-06, at fe75aaf
No bug found.

### What I tried
- 8,000 random reloads, refits, undos, spots and tolerances on 200 grids, against my own solver in exact fractions. They included noise, mistyped, mirrored and nearly straight landmarks, and grids far from the origin. Every refusal, miss and prediction agreed, and no refusal changed the file.
- Odd names and numbers, the largest positions, misplaced options, and the edges of the tolerance and of the 5 µm check for a move.
- A file cut short at every byte, doubled, with repeated or unknown keys, or reached through a link or a pipe. Also a write that fails, 180 simultaneous runs, and killing `undo` at 50 different moments. Nothing was lost. A symbolic link is followed, but a change leaves other hard links with the old contents.
- 100,000 spots, 200 landmarks and 200 reloads, where `reload`, `locate` and `undo` each took under 0.5 s. Finding the wrong one of 2,000 landmarks took 7 s.
- A caller of the library. A blank name or a tolerance of 0 panics at the caller's line, since their types rule those out.

### For the owner to decide
README.md or NOTES.md names each of these gaps, so they aren't bugs, but each can misplace a spot. They start from README.md's grid: tear at 0,0, dust at 800,0, crack at 0,800, fold at 800,800 and the spot cell at 250,310.5. TURN stands for `tear=40,-15 dust=40,785 crack=-760,-15 fold=-760,785`.

1. **A reload on the wrong file can't be undone once a spot is noted.** The ticket makes no such exception (see the question in NOTES.md). After a mistaken `reload TURN` and `spot s A 100 200`, `undo` is refused. A real `reload tear=10,0 dust=810,0 crack=10,800` then puts s at 225,-60, and not at 110,200. There's a way out, which neither the refusal nor README.md mentions: before that reload, run `refit --unmoved` with where the landmarks really are. That gave 110,200.
2. **One `undo` too many drops a real load for good.** After `reload TURN` and a refused reload, `undo` takes back TURN, without printing the sightings that it drops or warning you to note nothing. A spot then noted at -160,85 counts in load 1, so typing `reload TURN` again puts it at -45,-175, though the grid never moved.
3. **A mark noted after a refused reload counts in the old load.** `reload tear=100,50 dust=900,50` is refused, with its warning. Note the landmark pit at 100,850 anyway, and reload with all three. There are no misses, and cell is put at 313.471,342.235, and not at 350,360.5.
4. **A refit can hide a move.** Add the landmark pit at 40,0, reload with nothing moved, and note s at 700,700. After a 5° turn, `refit tear=0,0 pit=39.848,3.486 dust=796.956,69.725 crack=-69.725,796.956` is accepted, which leaves s 86 µm off. Three refits that each shift by 5 µm are accepted too, and leave a spot 15 µm off.
5. **A tolerance can pass a wrong fit.** Under `tolerance 5`, with a grid that hasn't moved, each of these is accepted with misses of 0.000 for the landmarks that are kept. Only the printed scales, some 5% from 1, hint at the error.
   - With pit at 200,0 and hole at 500,0, `reload tear=0,0 dust=800,0 pit=200,0 hole=500,0 crack=85,800` puts cell 33 µm off.
   - With pit at 400,0 and hole at 400,400, `reload tear=0,0 dust=800,0 pit=400,0 hole=400,400 crack=85,800 fold=885,800` does the same, and leaves out hole, which is good.
   - With a, b and c bunched at 40,0, 0,40 and 40,40, `reload tear=0,0 a=42,0 b=0,40 c=42,40` turns errors of 2 µm into 40 µm at fold.
6. **Any scale is accepted.** TURN typed in millimeters passes `tolerance 5`, prints "scaled by 0.0010 to 0.0010", and puts cell at -0.270,0.235. A limit of a few percent on the scale would have caught this, and the cases in 3 and 5.
7. **A mistyped sighting becomes permanent once a later load has a spot.** Run `reload tear=0,0 dust=800,0 crack=85,800`, note s at 400,400, reload with `crack=0,800` and note another spot. Now s is put 42.5 µm off, and `undo` can't get back to its load to refit it.

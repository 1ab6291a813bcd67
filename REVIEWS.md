# Reviews

## 2027-01-06, at fe75aaf
No bug found.

### What I tried
- 8,000 random reloads, refits, undos, spots and tolerances on 200 grids, against my own solver in exact fractions. They included noise, mistyped, mirrored and nearly straight landmarks, and grids far from the origin. Every refusal, miss and prediction agreed, and no refusal changed the file.
- Odd names and numbers, the largest positions, misplaced options, and the edges of the tolerance and of the 5 µm check for a move.
- A file cut short at every byte, doubled, with repeated or unknown keys, or reached through a link or a pipe. Also a write that fails, 180 simultaneous runs, and killing `undo` at 50 different moments. Nothing was lost. A symbolic link is followed, but a change leaves other hard links with the old contents.
- 100,000 spots, 200 landmarks and 200 reloads, where `reload`, `locate` and `undo` each took under 0.5 s. Finding the wrong one of 2,000 landmarks took 7 s.
- A caller of the library. A blank name or a tolerance of 0 panics at the caller's line, since their types rule those out.

### For the owner to decide
README.md or NOTES.md names each of these gaps, so they aren't bugs, but each can misplace a spot. They start from README.md's grid: tear at 0,0, dust at 800,0, crack at 0,800, fold at 800,800 and the spot cell at 250,310.5. TURN stands for `tear=40,-15 dust=40,785 crack=-760,-15 fold=-760,785`.

1. **A reload on the wrong file can't be undone once a spot is noted.** The ticket makes no such exception (see the question in NOTES.md). After a mistaken `reload TURN` and `spot s A 100 200`, `undo` is refused. A real `reload tear=10,0 dust=810,0 crack=10,800` then puts s at 225,-60, and not at 110,200. There's a way out, which neither the refusal nor README.md mentions: before that reload, run `refit --unmoved` with where the landmarks really are. That gave 110,200.
2. **One `undo` too many drops a real load for good.** After `reload TURN` and a refused reload, `undo` takes back TURN, without printing the sightings that it drops or warning you to note nothing. A spot then noted at -160,85 counts in load 1, so typing `reload TURN` again puts it at -45,-175, though the grid never moved.
3. **A mark noted after a refused reload counts in the old load.** `reload tear=100,50 dust=900,50` is refused, with its warning. Note the landmark pit at 100,850 anyway, and reload with all three. There are no misses, and cell is put at 313.471,342.235, and not at 350,360.5.
4. **A refit can hide a move.** Add the landmark pit at 40,0, reload with nothing moved, and note s at 700,700. After a 5° turn, `refit tear=0,0 pit=39.848,3.486 dust=796.956,69.725 crack=-69.725,796.956` is accepted, which leaves s 86 µm off. Three refits that each shift by 5 µm are accepted too, and leave a spot 15 µm off.
5. **A tolerance can pass a wrong fit.** Under `tolerance 5`, with a grid that hasn't moved, each of these is accepted with misses of 0.000 for the landmarks that are kept. Only the printed scales, some 5% from 1, hint at the error.
   - With pit at 200,0 and hole at 500,0, `reload tear=0,0 dust=800,0 pit=200,0 hole=500,0 crack=85,800` puts cell 33 µm off.
   - With pit at 400,0 and hole at 400,400, `reload tear=0,0 dust=800,0 pit=400,0 hole=400,400 crack=85,800 fold=885,800` does the same, and leaves out hole, which is good.
   - With a, b and c bunched at 40,0, 0,40 and 40,40, `reload tear=0,0 a=42,0 b=0,40 c=42,40` turns errors of 2 µm into 40 µm at fold.
6. **Any scale is accepted.** TURN typed in millimeters passes `tolerance 5`, prints "scaled by 0.0010 to 0.0010", and puts cell at -0.270,0.235. A limit of a few percent on the scale would have caught this, and the cases in 3 and 5.
7. **A mistyped sighting becomes permanent once a later load has a spot.** Run `reload tear=0,0 dust=800,0 crack=85,800`, note s at 400,400, reload with `crack=0,800` and note another spot. Now s is put 42.5 µm off, and `undo` can't get back to its load to refit it.

## 2027-01-06, a second review, at 2eb42ac
No bug found. I looked where the first review didn't.

### What I tried
- The release build, on simulated grids whose true positions I knew. After 300 reloads with a new spot in each, no spot was ever more than 3 nm off. The printed rotation and scales were right for 1,000 known turns and stretches, and 2,000 noisy mirror images were all refused.
- 4,000 noisy reloads under a tolerance, half of them with one landmark a square off. Shuffling the sightings and using the ordinary build changed no miss or prediction. Gap 9 has the counts.
- Files written by the builds at 521bd95 and 7f03af7. They give the same predictions today, and `undo` works on them. Those builds refuse a file that has a tolerance, and read it again after `tolerance off`.
- A file with a byte-order mark and CRLF, one rewritten with sorted keys, a file name of 255 bytes, names that aren't UTF-8, decimal commas, and closed output.
- A run suspended while it held the file's lock, with the file replaced meanwhile. `locate` still answered, a second writer waited and said why, and all three changes were kept.
- A file keeps its permissions. I ran as root, so I couldn't try one that I may not write.
- In the library: a copy of a registry, a fit's inverse, 101 transforms composed, and 10,000 calls of `locate` after 50 reloads, which took 3 s.

### For the owner to decide
These follow the rules in README.md, so they aren't bugs, but each can misplace a spot. They use the same grid and TURN as above, and a square is 85 µm.

8. **A tolerance can let an upside-down grid through.** Add the landmarks hole at 200,0 and pit at 400,42.5. The grid goes in upside down, so that y becomes -y, and pit is sighted one square off: `reload tear=0,0 dust=800,0 hole=200,0 pit=400,42.5 crack=0,-800`. With no tolerance, that's refused as a mirror image. Under `tolerance 5` it's accepted, and crack, which is good, is left out with a miss of 1600.000. Then cell is put at 250,310.5, and not at 250,-310.5. Both scales are 1.0000, so the limit suggested in 6 wouldn't catch it. It takes an unlucky layout, and sighting fold too gets it refused.
9. **With four landmarks, a tolerance often passes one that's a square off.** This measures gap 5. I scattered landmarks and five spots at random over 1.8 by 1.8 mm, gave the sightings 1 µm of noise, put one 85 µm off, and set `tolerance 5`. Each row has 500 grids. README.md says that four will do, but it took six before no such error got through.

   | Landmarks | Wrong one kept | Wrong one left out | Refused | Worst spot |
   |-|-|-|-|-|
   | 4 | 50 | 0 | 450 | 506 µm off |
   | 5 | 7 | 367 | 126 | 240 µm off |
   | 6 | 0 | 477 | 23 | 19 µm off |
   | 8 | 0 | 500 | 0 | 7 µm off |

   For example, with pit at 400,50, `reload tear=0,0 dust=800,0 pit=400,50 crack=85,800` is accepted, and puts cell 32 µm off.
10. **A refit on the wrong file can't be taken back.** After a real `reload TURN`, with no spot noted since, a stray `refit tear=10,0 dust=810,0 crack=10,800` is accepted, and puts cell at 260,310.5. `undo` then drops the real load, and puts it at 250,310.5. It's really at -270.5,235, and TURN's sightings are gone.
11. **A reload with a malformed operand doesn't warn you to note nothing.** `reload tear=40,-15 dust=40,785 crack=-760.1234,-15` exits with 2, and only exit 1 has the "still in load" line, though the grid has moved just the same. A spot then noted at -160,85 is put at -45,-175 after `reload TURN`.

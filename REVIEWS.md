# Reviews

## 2027-01-07, after `--end-well`
**No bug was found.**

### What was tried
- 6,000 random requests, with and without `--end-well`, against a separate model: the warp, the weft,
  the yards, the exit code, the remarks on edges and ends, and where the weft moves. They mixed
  `--pairs`, `--thinnest`, `--repeats`, `--center` and stocks at or near what's needed. 1,677 were
  refused as too narrow, 1,789 moved, and 2,347 pictures were compared pixel by pixel. All agreed.
  The model took the reduced sett from the printout, so it didn't check the search's choice.
- All 24 of the owner's cases, odd setts, numbers and colors, and the limits of the options.
- Saving through a link, to a pipe, a folder and a missing folder, twice at once, interrupted, and
  cut off by a limit on the file's size. A save that failed always left the old picture whole.
- The largest picture (under 3 s), and 25,000 different yarns on 100,000 threads (under 4 s).

### For the owner to decide
README.md or NOTES.md allows each of these, but each could hurt. The worst comes first.
`LONG` stands for `R72 B8 K12 Y2 K4 W4 K4 G16 R8 K4 R4 W2`, and `SHORT` for `K4 R24 K24 Y4`.

1. **The stock can send a weft to the farther length, and the plan doesn't say why.**
   `LONG --width 8 --length 60 --epi 8 --end-well` gives 61.5 inches. Add `--stock R=104`, and it
   gives **48.5 inches**, with exit code 0. The new length is printed, but not that 4 more yards of
   red would have saved 13 inches. The ticket asks for the nearer length. Should it stay, or say so?
2. **A move has no limit.** `LONG --width 8 --length 72 --epi 8 --end-well` gives 77.0 inches. The
   winding list is the same, but each warp thread is now reckoned 5.5 inches longer. On a warp that's
   on the loom already, that comes out of the waste and the fringe.
3. **If one yarn is short, a move can make another short too.**
   `SHORT --width 9 --length 72 --epi 12 --stock K=265 --stock R=227` is short of K alone. With
   `--end-well`, it's short of R too, by 2 yards. The table does show that.
4. **A move can change the exit code,** though the ticket says that it doesn't.
   `SHORT --width 10 --length 66 --epi 15 --stock R=261` exits with 1, and with `--end-well` with 0,
   since the shorter weft is covered. This is the second open question in NOTES.md.
5. **The stock can cost far more than five points.** `LONG --width 9 --length 66 --epi 12` is off by
   2.7%. With `--stock R=205`, 20 yards too few, it's off by 17.1%. The plan says that the layout was
   changed, but not what the better one was or how much yarn it needs.
6. **After a move, the remark on the stock can be out of date.**
   `SHORT --width 9 --length 72 --epi 12 --stock R=225 --end-well` says that the best-looking layout
   needs more yarn. That's so at 864 picks, but at the 857 that are printed the stock covers it.
7. **A whole repeat that's entered as a sett is mirrored, with no warning.**
   `K4 R24 K24 Y4 K24 R24 --threads 120` takes its last R24 as a pivot, and plans another tartan.
8. **An interrupted save leaves a hidden file,** which can be large. Interrupting
   `SHORT --threads 3535 --out big.ppm` after 0.3 s left one of 115 MB.

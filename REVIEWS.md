# Reviews

## 2027-01-07, after `--end-well`
**No bug was found.**

### What was tried
- 6,000 random requests, with and without `--end-well`, against a separate model: the warp, the weft,
  the yards, the exit code, the remarks on edges and ends, and where the weft moves. They mixed
  `--pairs`, `--thinnest`, `--repeats`, `--center` and stocks at or near what's needed. 1,677 were
  refused as too narrow, 1,789 moved, and 2,347 pictures were compared pixel by pixel. All agreed.
  The model took the reduced sett from the printout, so it didn't check the search's choice.
- All 24 of the owner's cases, odd setts, numbers and colors, and the limits of the options.
- Saving through a link, to a pipe, a folder and a missing folder, twice at once, interrupted, and
  cut off by a limit on the file's size. A save that failed always left the old picture whole.
- The largest picture (under 3 s), and 25,000 different yarns on 100,000 threads (under 4 s).

### For the owner to decide
README.md or NOTES.md allows each of these, but each could hurt. The worst comes first.
`LONG` stands for `R72 B8 K12 Y2 K4 W4 K4 G16 R8 K4 R4 W2`, and `SHORT` for `K4 R24 K24 Y4`.

1. **The stock can send a weft to the farther length, and the plan doesn't say why.**
   `LONG --width 8 --length 60 --epi 8 --end-well` gives 61.5 inches. Add `--stock R=104`, and it
   gives **48.5 inches**, with exit code 0. The new length is printed, but not that 4 more yards of
   red would have saved 13 inches. The ticket asks for the nearer length. Should it stay, or say so?
2. **A move has no limit.** `LONG --width 8 --length 72 --epi 8 --end-well` gives 77.0 inches. The
   winding list is the same, but each warp thread is now reckoned 5.5 inches longer. On a warp that's
   on the loom already, that comes out of the waste and the fringe.
3. **If one yarn is short, a move can make another short too.**
   `SHORT --width 9 --length 72 --epi 12 --stock K=265 --stock R=227` is short of K alone. With
   `--end-well`, it's short of R too, by 2 yards. The table does show that.
4. **A move can change the exit code,** though the ticket says that it doesn't.
   `SHORT --width 10 --length 66 --epi 15 --stock R=261` exits with 1, and with `--end-well` with 0,
   since the shorter weft is covered. This is the second open question in NOTES.md.
5. **The stock can cost far more than five points.** `LONG --width 9 --length 66 --epi 12` is off by
   2.7%. With `--stock R=205`, 20 yards too few, it's off by 17.1%. The plan says that the layout was
   changed, but not what the better one was or how much yarn it needs.
6. **After a move, the remark on the stock can be out of date.**
   `SHORT --width 9 --length 72 --epi 12 --stock R=225 --end-well` says that the best-looking layout
   needs more yarn. That's so at 864 picks, but at the 857 that are printed the stock covers it.
7. **A whole repeat that's entered as a sett is mirrored, with no warning.**
   `K4 R24 K24 Y4 K24 R24 --threads 120` takes its last R24 as a pivot, and plans another tartan.
8. **An interrupted save leaves a hidden file,** which can be large. Interrupting
   `SHORT --threads 3535 --out big.ppm` after 0.3 s left one of 115 MB.

## 2027-01-07, a second look: the search, the options and the files
**No bug was found.**

### What was tried
- 8,000 random requests against a separate model of the search, which the last review left out. It
  checked the sett and pivot that were chosen, the second choice for the stock, the width that's
  named for a scarf that's too narrow, "thin line kept", and the printed repeats and percentage.
  The stock changed over 1,200 of the layouts. All agreed, taking either layout on an exact tie.
- The 201 scales against every scale in their range, for six setts at 40 to 600 threads. The search
  never missed a better edge. It can miss a layout that the stock covers (2, below).
- 1,019 moved wefts, asked for again by their picks. Each gave the same plan. For their inches, see 3.
- About 50 odd ways to write a number, an option or a sett, and 31 ways to write a color.
- Saving to odd names, to standard output, and through hard, dangling and circular links. Printing
  to a closed or full output. Looking at the picture at zooms 2, 3 and 4.
- 20,000 yarns, each with its own `--stock` or `--color` (under 4 s), and the largest yardage.

### For the owner to decide
None of these breaks a written rule, but each could hurt. The worst comes first. `LONG` and `SHORT`
are as above.

1. **"Short by" can be far more than you'd have to buy.** `LONG --width 10 --length 60 --epi 20
   --stock R=360` says that red is **short by 44**. With `R=361` it succeeds, with a smaller sett
   and a narrow stripe at the edge. Should a shortage also name the least that would do?
2. **A shortage can be reported though a layout in the search's range is covered.** `K40 R42
   --width 18 --length 60 --epi 20 --stock R=740` exits with 1, short by 107. `K/40 R/41` is that
   sett at 98.8%, and needs just 740, but it lies between two of the scales that are tried. This is
   rare, and takes a stock just under what the thriftiest tried layout needs, which is 750 here.
3. **The inches of a moved weft can end poorly if you ask for them.** `SHORT --width 11 --length 60
   --epi 30 --end-well` gives 1796 picks and says "It's now 59.9 inches". `--length 59.9` gives 1797,
   and ends in a single pick of black. Of the 1,019 moves, 289 came back with other picks, and 161
   ended poorly. The ticket asks for one decimal, so keep the picks, or add `--end-well` again.
4. **A stray word after an option becomes a stripe.** `SHORT --width 9 --length 72 --epi 12
   --stock R=500 K100`, a slip for `--stock K=100`, adds a pivot of 100 black threads. It plans
   another tartan, leaves black unchecked and exits with 0. The sett's table does show the stripe.
5. **A sett that fits can lose over a quarter of its size, and no option keeps it as it is.**
   `R96 G42 R16 G18 K2 W6 --threads 265` goes from a repeat of 258 to 187, for a good edge. Neither
   `--center` keeps it, and the plan doesn't say that it would have fitted.
6. **`--out scarf.svg` and `--out scarf.png` save a PPM under that name,** with no warning.
7. **The last of two values wins, with no warning.** `--threads 100 --threads 120` plans 120, and
   `--waste 36 --waste 0` allows no waste. A yarn that's given twice in `--stock` is refused.
8. **The plan is lost if it's sent to the picture's file.** `SHORT --threads 100 --out a > a` leaves
   only the picture, and exits with 0.

## What the owner decided
Cases 1, 3 and 5 of the first review, and 4 and 6 of the second, were faults and have been mended.
The other cases stay as they are, and the open questions in NOTES.md were settled.

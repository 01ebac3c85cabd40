# Notes

README.md explains the weaver's words. "I" is the weaver.

## Rules that must always hold
1. No stripe disappears. Each one is in the warp, whole, on both sides of the center. So it is in
   the weft, or else I'm told.
2. A wider stripe never becomes narrower than one it used to exceed, and equal stripes stay equal.
   This is about whole stripes.
3. Pivot stripes are never doubled by mirroring.
4. The winding list totals exactly the number of threads that I asked for.
5. The pattern is centered: its two sides match, but for at most one thread at an edge.
6. With `--pairs`, every count in the sett is even. So is every stripe of the warp and the weft,
   except perhaps the two outermost, which are equal.
7. The picture is the cloth that I'd weave from the plan, over two and under two on a diagonal.
8. The printed plan is never more than five points less true than a layout that was tried and that
   my stock covers.
9. I'm never told that I have enough yarn when the plan needs more.
10. If the layout was changed for my stock, and I add just the yards that the plan names for the
    best-looking one, I get that layout.
11. A weft that was moved ends well, with equal ends and every stripe whole on both sides. So does
    one of the picks that the remark named, if I ask again for those and get the same sett.
12. Only `--end-well` moves the weft. It never changes the sett or the warp, which may be on my loom
    already, and never makes a yarn short that was enough for the length I asked for.
13. A request that's refused prints no plan and touches no file.

## Other rules that a user would notice

### The request
- A sett needs two stripes or more, and neighbors need different yarns. A yarn's code is one or more
  letters, in either case.
- A word that stands apart is the first one after an option that follows some of the sett. The
  message names the word before the gap too, since either may be the slip. `--` isn't an option.
- `--width`, `--length` and `--epi` take up to three decimals. `--stock` and `--waste` take none.
- A width or a length that's halfway between two threads, or pairs, goes up. Nothing is added for
  draw-in, shrinkage in the wash or floating selvedges.
- A count, the width and the length are each at most 100,000 threads, after rounding.
- If an option is given twice, the last value wins, with no warning. But `--stock` or `--color`
  twice for one yarn is refused, as it is for a yarn that isn't in the sett.
- An odd `--threads` with `--pairs` is refused as odd, even if it's too narrow as well.

### The layout
- A sett is never enlarged, and a stripe that's already below `--thinnest` is left as it is, except
  to make an odd count even with `--pairs`.
- In pairs, a share that's exactly odd goes up. No count goes below `--thinnest` or its own count,
  whichever is less, rounded up to even. "thin line kept" marks a stripe that was held above its
  rounded share.
- The Was column and the proportions refer to the sett as it was entered, so in pairs a sett with an
  odd count is never unchanged.
- The search stops at two thirds of the largest scale, even for the stock's sake. A much smaller
  sett is my decision, by `--repeats`.
- The five points are measured before rounding, from the truest layout with any pivot that
  `--center` allows, and exactly five is allowed. In pairs, only layouts in pairs count.
- Within them, the fit prefers good edges, then the sett unchanged, then true proportions and a
  large repeat. If none of them has good edges, the best one is printed with a remark.
- So a sett that fits may still lose over a quarter of its size for a good edge. No option keeps it
  as it is, and the plan doesn't say that it would have fitted.
- Each 1% of truer proportions is worth about 4% of the repeat's size. So is having equal sides, or
  in pairs, even edges.
- A broad stripe has at least average width, both before and after reducing, and hasn't been reduced
  to `--thinnest`. In pairs, an odd `--thinnest` counts as the next even number, a stripe that grew
  hasn't been reduced, and a broad stripe stays broad if a thin line has to grow level with it.
- A good edge is in a broad stripe, and keeps a third of it. If that's under four threads, it keeps
  half.
- An edge may cut a stripe, beyond a whole copy of each, and `--thinnest` is about whole stripes. So
  `K4 R24 K24 Y4` on 16 threads has 1 thread of K24 at each edge, and 2 of each Y4.
- If the two sides can't be equal, the right one has the extra thread.

### The stock
- If the stock doesn't cover the best-looking layout, the choice is made again among the tried
  layouts that it covers, measuring the five points from the truest of those.
- Rarely, a shortage is reported though a scale between two that were tried would be covered.
- The layout is chosen for the length that I asked for. So the plan may say that the best-looking
  one needs more yarn, though the stock would cover it at the length that the weft was moved to.
- The "would be short by" lines are in the order of the printed yarn table. One yard is "1 yard",
  and thousands have no comma.

### The weft
- The weft has the warp's sett, centered along the length. If it's too short to hold every stripe
  whole on both sides, a remark gives the picks that would.
- The lengths that a poor end's remark names are the nearest shorter and longer ones, if there are
  any, with good and equal ends, every stripe whole on both sides and at most 100,000 picks. In
  pairs their ends are even too.
- A weft whose ends are good but unequal or odd ends well, so it isn't moved.
- The line on a move, which gives the new inches to one decimal with a half going up, replaces the
  remark on the poor end. Any lines on a length that's ruled out come next, and are about the
  printed sett. The remark on an odd first stripe comes last.
- The exit code and the picture's limit follow the new length. So a move can turn 1 into 0, and can
  bring a refusal or avoid one.

### The picture
- A color's transparency is ignored. At `--zoom 1` the colors are exact, with no shading.
- The picture goes only to a file. If I send the plan to that file too, the plan is lost, with no
  warning.

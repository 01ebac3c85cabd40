# Notes

## Open questions
None.

## Rules that must always hold
1. No stripe disappears. Each one is in the warp, whole, on both sides of the center. So it is in
   the weft, or else I'm told.
2. A wider stripe never becomes narrower than one it used to exceed, and equal stripes stay equal.
   This is about whole stripes.
3. Pivot stripes are never doubled by mirroring.
4. The winding list totals exactly the number of threads that I asked for.
5. The pattern is centered: its two sides match, but for at most one thread at an edge.
6. The picture is the cloth that I'd weave from that list, over two and under two on a diagonal.
7. I'm never told that I have enough yarn when the plan needs more.
8. The printed plan is never more than five points less true than a layout that was tried and that
   my stock covers.
9. If I ask again for a number of picks that the remark named, and get the same sett, the weft ends
   well.
10. A request that's refused prints no plan and touches no file.
11. With `--pairs`, every count in the sett is even. So is every stripe of the warp and the weft,
    except perhaps the two outermost, which are equal. All the rules above hold in pairs too.
12. A weft that was moved ends well, with equal ends and every stripe whole on both sides.
13. `--end-well` never changes the sett or the warp, which may be on my loom already.
14. Without `--end-well`, the weft is never moved.
15. A move never makes a yarn short that was enough for the length I asked for.
16. If the layout was changed for my stock, and I add just the yards that the plan names for the
    best-looking one, I get that layout.

## Other rules that a user would notice
- Only mirrored setts are read. They need two stripes or more, and neighbors need different yarns.
- A word that stands apart is the first one after an option that follows some of the sett. The
  message names the word before the gap too, since either may be the slip. `--` isn't an option.
- A pivot's count is its whole width, so `K/4` is four threads in the cloth. A sett that gives half
  counts needs its two pivots doubled before it's entered.
- A yarn's code is one or more letters, in either case. Lengths are in inches and yards only.
- `--width`, `--length` and `--epi` take up to three decimals. `--stock` and `--waste` take none.
- A count, the width and the length are each at most 100,000 threads.
- A sett is never enlarged, and a stripe that's already below `--thinnest` is left as it is. The one
  exception is that with `--pairs` an odd count may grow by one thread.
- A scarf that can't hold every stripe at its thinnest is refused, with the width that would do.
- The fit tries about 200 scales for each pivot, from the largest that fits down to two thirds of
  that. It stops there even for the stock's sake. A much smaller sett is my decision, by `--repeats`.
- A layout is set aside if it's off by over five percentage points more than the truest that was
  tried, with any pivot that `--center` allows. That's before rounding, and exactly five is allowed.
- Among the rest, the fit prefers good edges, then the sett unchanged, then true proportions and a
  large repeat. So a sett that fits may still be reduced, if its edges would be poor.
- Each 1% of truer proportions is worth about 4% of the repeat's size, and so is having equal sides.
- A broad stripe has at least average width, both before and after reducing, and hasn't been
  reduced to `--thinnest`.
- A good edge is in a broad stripe, and keeps a third of it. If that's under four threads, it keeps
  half. If no layout within the five points has good edges, the best one is printed with a remark.
- An edge may cut a stripe, beyond a whole copy of each, and `--thinnest` is about whole stripes. So
  `K4 R24 K24 Y4` on 16 threads has 1 thread of K24 at each edge, and 2 of each Y4.
- Without `--pairs`, counts may be odd. If the two sides can't be equal, the right one has the extra
  thread.
- The stock is the yards on hand of each yarn. If it doesn't cover the best plan, the choice is made
  again among the tried layouts that it covers, measuring from the truest of those, and printed with
  a remark. If it covers none, the best plan is printed with its shortages.
- The lines on what the best-looking layout lacks are in the order of the printed yarn table, even
  if that layout has the other pivot in the center.
- In a "would be short by" line, one yard is "1 yard", and thousands have no comma.
- The weft has the warp's sett, centered along the length. Where it ends doesn't affect the fit. If
  it's too short to hold every stripe whole on both sides, a remark gives the picks that would.
- Otherwise the weft's ends are judged as the warp's edges are. If either isn't good, a remark names
  the nearest shorter and longer wefts, if there are any, that have good and equal ends, every stripe
  whole on both sides and at most 100,000 picks. The exit code is the same.
- A width or a length is rounded to the nearest thread, or pair. Nothing is added for draw-in,
  shrinkage in the wash or floating selvedges.
- `--stock` or `--color` for a yarn that isn't in the sett, or twice for one yarn, is refused.
- A color's transparency is ignored. At `--zoom 1` the picture has the exact colors, with no shading.
- The picture is saved whole or not at all, and only to a file. If it can't be, no plan is printed.
- A picture of more than 200,000,000 pixels is refused with exit code 2, before anything is written
  or printed. The message names the largest zoom that would do, or says that none would.

With `--pairs`:
- Each count is the even number nearest its share, and a share that's exactly odd goes up. None goes
  below `--thinnest` or its own count, whichever is less, rounded up to even. "thin line kept" marks
  a stripe that this floor held above its rounded share.
- The Was column and the proportions refer to the sett as it was entered, so a sett with an odd
  count is never unchanged.
- A width or a length that's exactly an odd number of threads goes up, and the limits apply after
  that. An odd `--threads` is refused with exit code 2, even if it's too narrow as well.
- Only layouts in pairs are tried, also for the stock. The largest scale, the five points and the
  width that's named for a scarf that's too narrow are all measured among those.
- In judging a broad stripe, an odd `--thinnest` counts as the next even number, and a stripe that
  grew hasn't been reduced. A broad stripe stays broad if a thin line has to grow level with it.
- The two sides match exactly, even if that leaves an odd stripe at each edge, which gets a remark.
  Even edges are worth as much to the fit as equal sides are without `--pairs`.
- The winding list has a Pairs column, where 7 threads are `3+1` and one is `0+1`.
- An odd end doesn't make a weft end poorly, but a length that's named as ending well has even ends.
  An odd first stripe gets a remark, after any other. Neither remark on odd stripes changes the exit
  code.

With `--end-well`:
- It's refused with exit code 2 if there's no `--length`.
- The sett and the warp are chosen for the length that I asked for. So the layouts that were tried,
  and the remark that the layout was changed for my stock, are about that length.
- A weft that ends poorly moves to the nearer of the lengths that its remark would name, or to the
  longer on a tie. One that ends well stays, even if its ends are unequal or odd. So does one that's
  too short to hold every stripe.
- The lines on a length that's ruled out come straight after the line on the move or the poor end,
  in the yarn table's order. They're about the printed sett, and never appear without `--end-well`.
- The exit code follows the printed plan, so a move to a shorter weft can turn 1 into 0.
- The picture's limit applies to the new length, so a move can bring a refusal or avoid one.
  `--zoom` never changes the plan.
- The line that replaces the remark gives the picks that `--length` came to, and the new picks
  divided by `--epi`, always with one decimal. A half goes up.

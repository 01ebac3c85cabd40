# Notes

## Open questions
- **May a much smaller sett be used to suit the stock?** Here it isn't: the fit stops at two thirds
  of the largest. So a shortage can be reported for a stock that `--repeats 2` would make do with.
- **How much of the proportions is a good edge worth?** Here it comes first, whatever it costs. The
  sett `B24 K4 B4 K4 B4 K24 G24 Y4 G24 K24 B24 K4 B4` is 11.8% off on 98 threads, and 20.7% on 100.
  The alternative is a limit, past which a poor edge is accepted with its remark.
- **Should the length affect the fit?** Here it doesn't, so a sample has the same warp as its scarf.
  But the weft can then end in a sliver with no remark, and a piece that's shorter than it's wide
  can lack stripes in its weft, with one.
- **Should a huge picture be refused?** Here there's no limit, and 20,000 threads make 19 GB. A run
  that's interrupted while it saves leaves its part in a hidden file beside the picture.
- **Is a pivot's count its whole width?** Books differ. Here it is, so `K/4` is four threads in the
  cloth. A sett that gives half counts needs its two pivots doubled before it's entered.
- **What is the yarn stock for?** The spec doesn't say. Here it's the yards on hand of each yarn.
  The fit prefers a layout that the stock covers, and says what's short if it finds none.
- **May the scarf's edge cut a stripe?** Here it may, but only further out than a whole copy of
  every stripe. The rule on wider and narrower stripes is about whole stripes, and so is
  `--thinnest`. So `K4 R24 K24 Y4` on 16 threads has 1 thread of K24 at each edge, and 2 of each Y4.

## Rules that must always hold
1. No stripe disappears. Each one is in the warp, whole, on both sides of the center. So it is in
   the weft, or else I'm told.
2. A wider stripe never becomes narrower than one it used to exceed, and equal stripes stay equal.
3. Pivot stripes are never doubled by mirroring.
4. The winding list totals exactly the number of threads that I asked for.
5. The pattern is centered: its two sides match, but for at most one thread at an edge.
6. The picture is the cloth that I'd weave from that list, over two and under two on a diagonal.
7. I'm never told that I have enough yarn when the plan needs more.

## Other rules that a user would notice
- Only mirrored setts are read. They need two stripes or more, and neighbors need different yarns.
- A yarn's code is one or more letters, in either case. Lengths are in inches and yards only.
- `--width`, `--length` and `--epi` take up to three decimals. `--stock` and `--waste` take none.
- A count, the width and the length are each at most 100,000 threads.
- A sett is never enlarged, and a stripe that's already below `--thinnest` is left as it is.
- A scarf that can't hold every stripe at its thinnest is refused, with the width that would do.
- The fit tries about 200 scales for each pivot, from the largest that fits down to two thirds of
  that. It prefers good edges, then the sett unchanged, then true proportions and a large repeat. So
  a sett that fits may still be reduced, if its edges would be poor.
- Each 1% of truer proportions is worth about 4% of the repeat's size, and so is having equal sides.
- A broad stripe has at least average width, both before and after reducing, and hasn't been
  reduced to `--thinnest`.
- A good edge is in a broad stripe, and keeps a third of it. If that's under four threads, it keeps
  half. If no plan has good edges, the best one is printed with a remark.
- Counts may be odd. If the two sides can't be equal, the right one has the extra thread.
- If the stock doesn't cover the best plan, the best of those plans that it does cover is printed,
  with a remark. If there's none, the best plan is printed with its shortages.
- The weft has the warp's sett, centered along the length. Its two ends fall where they may. If it's
  too short to hold every stripe whole on both sides, a remark gives the picks that would.
- A width or a length is rounded to the nearest thread. Nothing is added for draw-in, shrinkage in
  the wash or floating selvedges.
- `--stock` or `--color` for a yarn that isn't in the sett, or twice for one yarn, is refused.
- A color's transparency is ignored. At `--zoom 1` the picture has the exact colors, with no shading.
- The picture is saved whole or not at all, and only to a file. If it can't be, no plan is printed.

# Notes

## Open questions
- **Is a pivot's count its whole width?** Books differ. Here it is, so `K/4` is four threads in the
  cloth. A sett that gives half counts needs its two pivots doubled before it's entered.
- **What is the yarn stock for?** The spec doesn't say. Here it's the yards on hand of each yarn.
  The fit prefers a layout that the stock covers, and says what's short if there's none.
- **May the scarf's edge cut a stripe?** Here it may, but only further out than a whole copy of
  every stripe. The rule on wider and narrower stripes is about whole stripes.

## Rules that must always hold
1. No stripe disappears. Each one is in the scarf, whole, on both sides of the center.
2. A wider stripe never becomes narrower than one it used to exceed, and equal stripes stay equal.
3. Pivot stripes are never doubled by mirroring.
4. The winding list totals exactly the number of threads that I asked for.
5. The pattern is centered: its two sides match, but for at most one thread at an edge.
6. The picture is the cloth that I'd weave from that list, over two and under two on a diagonal.
7. I'm never told that I have enough yarn when the plan needs more.

# Notes

Each ray that the user lists is a *reading*, with its own position, total and role. "Ray" below means a reading, unless a line speaks of a ray's readings. A *free* cell is one that isn't known.

## Rules that must always hold
1. A known cell comes back with exactly the value that was given, and every other value is within the bounds.
2. A free cell has an estimate exactly when a fitted ray crosses it, and is otherwise unknown.
3. The picture is exactly that of the pass that best predicted the withheld rays, with or without smoothing. No withheld or set-aside total has a part in any pass's picture.
4. Each stretch of a ray inside the grid is counted once, even along a border or through a corner.
5. A ray that's far out of line with the rest is named, and rays that agree on a small flaw aren't blamed for it, as far as the limits under "Rays that are out of line" go.
6. Every ray that's set aside is named. So is a total that's too small or too large, however many other rays agree with it, and at least one of any two readings of a ray that are far apart. The one exception is that an infinite `disagreement_factor` or `tolerance` names no ray and sets none aside.
7. Once the refits have settled or come round in a circle, allowing more never changes the result. They can't settle with `max_refits: 0`, so this counts from 1 up.
8. Smoothing never carries a value into a cell from one that's known, unknown or not linked to it by fitted rays.
9. A confirmed ray is fitted in every fit, if it crosses a free cell.
10. No reading of a ray is withheld while another reading of it is fitted.

## Other rules

### Input
- Coordinates, totals, known values and bounds are within ±1e60, and a cell is at least 1e-60 across, so that nothing overflows. A grid has at most 2^32 cells.
- A known value may be outside the bounds. A cell may be given twice, but not with different values.
- An option that's out of range or NaN is refused, and `smoothing` is checked after the other options.
- The order and repeats in `confirmed` make no difference. A position that no ray has is refused, with the place in the list of the first one. That's checked after all the other input, including the known cells.

### Where a ray lies
- A ray is a segment between its two ends. Whatever lies outside the grid adds nothing to its total, and a ray with no length crosses nothing.
- A point within a billionth of a cell of a border is on it. That margin grows with the rounding of the grid's coordinates, and a grid is refused if it would pass a thousandth of a cell.
- Touching a cell at one point isn't crossing it.
- Two cells get half each of a ray that runs along their border. On the grid's outer edge, the one cell gets all of it.
- Coverage counts every reading that was given, whatever its role. A known cell that no ray crosses is still reported as known.

### Withheld rays
- The number to withhold is `withheld_share` of the readings that cross a free cell, rounded up. A ray's readings are drawn as one, and all those that aren't set aside are withheld together, so the last ray may overshoot that number.
- A ray is passed over if one of its readings is confirmed, or if a free cell would be left with no fitted ray. If too few rays are left, fewer are withheld.
- Confirmed and set-aside rays count toward the number and take part in the draw, so that the draw stays much the same. Deleting a ray from the input draws other rays.
- If more than three quarters of the readings that cross a free cell are confirmed, none is withheld. Each reading counts, so confirming one of two readings of every ray confirms only half.

### The passes
- A ray is fitted once, to the mean of its fitted readings' totals, and a confirmed reading has the same weight as any other. That goes for the starting values and for a picture that leans too.
- A patch is a set of estimated cells that a chain of fitted rays links, each ray sharing a free cell with the next. A patch starts at its own rays' mean value, which is their totals over their lengths, leaving out known cells. So no total gets into a cell that it isn't linked to.
- In a predicted total, an unknown cell counts as the mean value of all the fitted rays, or 0 if there are none, kept within the bounds.
- If passes tie, the later one is returned. So with no ray withheld, every withheld error is 0 and the last pass is returned.

### Smoothing
- With `smoothing` above 0, each pass of every fit ends by smoothing each patch, and the next pass starts from that. The withheld errors, the predicted totals, the judging of rays and the bearing out of a wild total all go by the smoothed picture. Nothing is smoothed afterwards.
- Two cells are neighbors if they're in the same patch and touch by a side or a corner, whatever their shape.
- A patch is smoothed in two rounds, and in each one all its cells move at once:
  - The soft limit is half of the mean difference between neighbors in the patch. A neighbor that differs from a cell by no more than that has a weight of 1. Any other has the limit divided by the difference, so an edge pulls no harder for being high.
  - A cell moves toward the weighted mean of its neighbors and itself, with a weight of 1 for itself. The share of the way that it goes is `smoothing`, times `relaxation` if that's below 1.
- Smoothing never takes a patch further from its starting value. That distance is the root of the sum of each cell's squared difference times the most length that any group of rays has in the cell. If the two rounds raised it, all the differences are scaled down to restore it. Then each value is kept within the bounds.

### Totals that are ruled out
- A ray's least total is what it would read with the known cells at their values and all others at the lower bound. Its greatest total is the same at the upper bound.
- A typical total is the median size of the totals, leaving out those that are 0 or more than twice a greatest total that's above 0. A large total is nine tenths of the way up the same sizes, rounding down. Each reading counts, and both are 0 if none is left.
- The median of an even count is the lower of the two middle numbers, here and below.
- A total is too small if its least total is above 0, and it's less than half of that, and falls short of it by more than `tolerance` times a typical total.
- A total is too large if its greatest total is above 0, and it's more than twice that, and passes it by more than `tolerance` times a typical total.
- A total that's too small or too large is ruled out. Its ray always disagrees, and doesn't count in any cell's median.

### Rays that are out of line
- A fit's rays are judged against its picture, or if that leans, against an evened copy, which is never returned. There, each cell has moved once by the mean of its fitted rays' mismatches per unit of free length, weighted by their lengths in it, within the bounds and with no smoothing.
- A picture leans if the fitted rays that it misses on one side outnumber those that it misses on the other by more than half of the fitted rays whose totals aren't 0. Only mismatches above a fiftieth of a typical total count.
- A ray that isn't ruled out is out of line, and so disagrees, if its mismatch, less what moving it half a cell sideways would explain, is above all of these limits:
  - `disagreement_factor` times the median mismatch, which is the largest of those for all, fitted and withheld rays.
  - `tolerance` times a typical total.
  - Three times the median mismatch in each free cell that it shares with other rays.
- In each median of mismatches, a ray counts once, by the first of its readings that would count there. Withheld, set-aside and confirmed rays count like any other. So a total that's never fitted can still change which rays are.
- The cells set no limit for a ray whose total is further from all that the bounds allow than three typical totals and the other two limits. It's left out of their medians. So rays that agree on a flaw that far outside the bounds are named and set aside.
- A ray that disagrees by more than three typical totals is left out of the cells' medians, and the other rays are judged again. A cell with one ray left sets no limit.
- A ray with several readings that shares no free cell with a different ray is only out of line, or wild, if a total is also further from all that the bounds allow than the limits that don't depend on cells.
- Confirming a ray changes none of these limits, and it's still named if it disagrees.

### Wild totals
- Before the first fit, a ray that isn't ruled out is wild if it's out of line with a uniform picture by more than three typical totals, with the fitted and withheld rays counted together. A low total is only wild by that same limit, since a good ray through empty space reads near 0 too.
- If a wild ray leaves a cell unknown, but the cells that other rays estimated explain a quarter or more of that mismatch, it's borne out, and the first fit is redone with it.

### Readings that are far apart
- Only exactly the same ends make two rays readings of one, but 0 and -0 are the same.
- Two readings of a ray are far apart if they differ by more than a quarter of the mean of their sizes. Each size counts as at least half of a large total, and at least four times `tolerance` times a typical total.
- A reading that's far apart from a confirmed one disagrees, unless it's confirmed too. Then, among the readings that don't disagree for any other reason, both of any two that are far apart do. Readings that agree with each other don't outvote a third.

### Refits
- Unless `max_refits` is 0, the first fit sets aside the totals that are ruled out or wild, and the readings that are far apart, with those two as the other reasons. That doesn't use up a refit, and nor does redoing the first fit. Bringing back the right one of two readings does.
- Each refit sets aside the rays that disagree with the fit before, even one that isn't wild and is the only ray through some cell.
- No fit sets aside a ray that's confirmed, or one that shares no free cell with another ray or with another of its own readings.
- If the next refit would set aside just the rays that an earlier fit did, the refits have come round in a circle, even if none is left to run. A first fit that's redone doesn't count as an earlier fit, but the one that replaces it does.
- The fit in that circle that sets aside the fewest rays is returned, or the earliest of those that tie. If the refits run out first, the last is returned. The returned pass is the best of that fit.
- `disagreeing` lists the rays that disagree with the returned fit and those that are set aside. Being listed only for having been set aside doesn't keep a ray out of the next refit.

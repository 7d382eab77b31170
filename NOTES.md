# Notes

## Open questions about the spec
- Does "three quarters of the rays" count a ray that was read twice once or twice? For now each reading counts, as it does for the withheld share, since `confirmed` lists readings.
- Should a ray that was read many times count once toward a typical total? The ticket doesn't leave repeats out, so for now each reading counts. With no upper bound, a wild ray that makes up over half of the list is then typical.

## Rules that must always hold
1. A cell that I said I know comes back with exactly my value.
2. Every other value is within my bounds.
3. A cell that I didn't give has an estimate exactly when a fitted ray crosses it, and is otherwise unknown.
4. The picture is the one from the pass that best predicted the withheld rays, and those rays weren't fitted.
5. Each stretch of a ray inside the grid is counted once, even along a border or through a corner.
6. A ray that's far out of line with the rest is named, and rays that agree on a small flaw aren't blamed for it, as far as the limits under "Other rules" go.
7. A ray that's set aside has no part in any value of the picture.
8. A total that's too small or too large is always named, however many other rays agree with it.
9. Every ray that's set aside is named.
10. Once the refits have settled or come round in a circle, allowing more never changes the result.
11. Smoothing never carries a value into a cell from one that's known, unknown or not linked to it by fitted rays.
12. With smoothing too, the picture is exactly the best pass's, and no withheld or set-aside total has a part in any pass's picture.
13. With `smoothing` at 0, smoothing has no part in any result, down to the last bit.
14. A confirmed ray is fitted in every fit, if it crosses a cell that isn't known.
15. With no ray confirmed, confirming has no part in any result, down to the last bit.
16. No reading of a ray is withheld while another reading of it is fitted.
17. When two readings of one ray are far apart, at least one is named.

## Other rules
- A grid has two dimensions. What's known of a cell is an exact value, and one pair of bounds covers all the other cells.
- A ray is a segment between its two ends. Whatever lies outside the grid adds nothing to its total, and a ray with no length crosses nothing.
- A point within a billionth of a cell of a border is on it. That margin grows with the rounding of the grid's coordinates, and a grid is refused if it would pass a thousandth of a cell.
- Touching a cell at one point isn't crossing it.
- Two cells get half each of a ray that runs along their border. On the grid's outer edge, the one cell gets all of it.
- Coordinates, totals, known values and bounds are within ±1e60, and a cell is at least 1e-60 across, so that nothing overflows. A bound may be left out. A grid has at most 2^32 cells.
- A known value may be outside the bounds. A cell may be given twice, but not with different values.
- A known cell that no ray crosses is still reported as known, and its coverage shows that no ray crossed it.
- Coverage counts every ray that was given, including those that were withheld or set aside.
- The last fitted ray through a cell that isn't known is never withheld. If no ray can be withheld, the last pass is returned, and the result shows that nothing was withheld.
- A set-aside ray still counts when the withheld rays are drawn, so that the draw stays much the same from one fit to the next. Deleting it from the input draws other rays.
- Rays with exactly the same two ends, either way round, are readings of one ray, and 0 and -0 are the same. Each has its own position and role, and is a ray in these notes unless they say otherwise.
- A ray's readings are drawn as one, and all those that aren't set aside are withheld together. None is if one of them is confirmed, or if a cell would be left with no fitted ray. The draw stops once the share of the readings is reached, so the last ray may overshoot it.
- Two readings of a ray are far apart if they differ by more than a quarter of the mean of their sizes. Each size counts as at least half of a large total, and at least four times `tolerance` times a typical total. A large total is nine tenths of the way up the sizes that a typical total is the median of, rounding down.
- A reading that's far apart from a confirmed one disagrees, unless it's confirmed too. Then, among the readings that don't disagree for any other reason, both of any two that are far apart do. Readings that agree with each other don't outvote a third.
- The same rule picks readings to leave out of the first fit, with the wild and ruled-out totals as the other reasons. That doesn't use up a refit, but bringing back the right reading does.
- A ray is fitted once, to the mean of its fitted readings' totals, whether or not they're confirmed. That goes for the starting values and for a picture that leans too.
- In each median of mismatches, a ray counts once, by the first of its readings that would count there.
- A ray with several readings that shares no free cell with a different ray is only out of line, or wild, if a total is also further from all that the bounds allow than the limits that don't depend on cells. Its readings share their cells with each other, so they can be set aside.
- `confirmed` lists rays by position, and its order and repeats make no difference. A position that no ray has is refused, with the place in the list of the first one. That's checked after all the other input, including the known cells.
- A confirmed ray has the same weight as any other, and is never withheld or set aside, even if its total is wild or ruled out. One that crosses only known cells, or none, has nothing to add.
- Confirmed rays count toward how many rays are withheld. They're drawn along with the others and then passed over, so that the draw stays much the same. If too few of the others can be withheld, fewer are.
- If more than three quarters of the rays that cross a free cell are confirmed, none is withheld, and the last pass is returned.
- Confirming a ray changes none of the limits below. It's judged like any other ray, is named if it disagrees, and has the same say in judging the others, apart from its own other readings.
- By default the picture is fitted again without the rays that disagree, and the returned pass is the best of the fit that's returned.
- A ray that disagrees is set aside even if it isn't wild and is the only one through some cell. But one that's confirmed never is, and nor is one that shares no cell with another ray, apart from known cells.
- Cells that are linked by fitted rays start at those rays' mean value. So no total gets into the value of a cell that it isn't linked to.
- If passes tie, the later one is returned.
- A ray's least total is what it would read with the known cells at their values and all others at the lower bound. A total is too small if its least total is above 0, and it's less than half of that, and falls short of it by more than `tolerance` times a typical total.
- A ray's greatest total is the same at the upper bound. A total is too large if its greatest total is above 0, and it's more than twice that, and passes it by more than `tolerance` times a typical total.
- A typical total is the median size of the totals, leaving out those that are 0 or more than twice a greatest total that's above 0. It's 0 if none is left.
- A total that's too small or too large is ruled out. Its ray always disagrees, and doesn't count in any cell's median. It's set aside from the first fit on, without using up a refit, unless `max_refits` is 0, it's confirmed or it shares no free cell.
- A picture leans if the fitted rays that it misses on one side outnumber those that it misses on the other by more than half of the fitted rays whose totals aren't 0. Only mismatches above a fiftieth of a typical total count. A fit's rays are judged against its picture, or if that leans, against an evened copy, which is never returned. There, each cell has moved once by the mean of its fitted rays' mismatches per unit of free length, weighted by their lengths in it, within the bounds and with no smoothing.
- Any other ray is out of line, and so disagrees, if its mismatch, less what moving it half a cell sideways would explain, is above all of these: `disagreement_factor` times the median mismatch (the largest of those for all, fitted and withheld rays), three times the median in each free cell that it shares with other rays, and `tolerance` times a typical total.
- Those limits may name a good ray. With 12 to 32 sensors and a flaw of one cell, exact totals often get a ray or two named, mostly ones that had been withheld.
- A moderate error on the only withheld ray isn't named, since that ray is its own median, and it still chooses the pass. The same goes for errors on more than half of the withheld rays, which is likelier when many good rays are confirmed.
- A withheld or set-aside total counts in the medians that rays are judged by, apart from a cell's if it's wild or ruled out, and an earlier fit may have used it. So it can change which rays are fitted, though it's never fitted itself.
- The cells set no limit for a ray whose total is further from all that the bounds allow than three typical totals and the other two limits. It's left out of their medians. So rays that agree on a flaw that far outside the bounds are named and set aside. With no bound on that side they're believed, and so are a dead sensor's.
- A ray that disagrees by more than three typical totals is left out of the cells' medians, and the other rays are judged again. A cell with one ray left sets no limit.
- The median of an even count is the lower of the two middle numbers. An infinite `disagreement_factor` or `tolerance` names no ray.
- Before the first fit, a ray whose total isn't ruled out is wild if it disagrees with a uniform picture by more than three typical totals, with the fitted and withheld rays counted together. If it leaves a cell unknown, but the cells that other rays estimated explain a quarter or more of that mismatch, the first fit is redone with it. That doesn't count as a refit.
- A low total is only wild by that same limit, since a good ray through empty space reads near 0 too.
- Each refit sets aside the rays that disagree with the fit before, unless they're confirmed. If the next would set aside just the rays that an earlier fit did, the refits have come round in a circle, even if none is left to run. The fit in that circle that sets aside the fewest rays is returned, or the earliest of those that tie. If the refits run out first, the last is returned.
- A survey can't settle with `max_refits: 0`, so rule 10 counts from 1 refit up. With 0 a wild total is fitted, and the picture may bend so far that no ray is named.
- A first fit that's redone isn't an earlier fit for a circle. Only the fit that replaces it is.
- `disagreeing` lists the rays that disagree with the returned fit and those that are set aside, once each and in rising order. Being listed only for having been set aside doesn't keep a ray out of the next refit.
- `smoothing` is from 0 to 1. Any other value, including NaN, is refused, and it's checked after the other options.
- A patch is a set of estimated cells that a chain of fitted rays links, each ray sharing a cell that isn't known with the next. Two cells are neighbors if they're in the same patch and touch by a side or a corner, whatever their shape.
- With `smoothing` above 0, each pass of every fit ends by smoothing each patch, and the next pass starts from that. The withheld errors, the predicted totals and the judging of rays all go by the smoothed picture (evened for judging, if it leans), as does bearing out a wild total. Nothing is smoothed afterwards.
- A patch is smoothed in two rounds, and in each one all its cells move at once:
  - The soft limit is half of the mean difference between neighbors in the patch. A neighbor that differs from a cell by no more than that has a weight of 1. Any other has the limit divided by the difference, so an edge pulls no harder for being high.
  - A cell moves toward the weighted mean of its neighbors and itself, with a weight of 1 for itself. The share of the way that it goes is `smoothing`, times `relaxation` if that's below 1.
- Smoothing never takes a patch further from its starting value. That distance is the root of the sum of each cell's squared difference times the most length that any group of rays has in the cell. If the two rounds raised it, all the differences are scaled down to restore it. Then each value is kept within the bounds.

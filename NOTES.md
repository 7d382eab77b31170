# Notes

## Open questions about the spec
- **Is a known cell that no ray crosses known or unknown?** The spec says both. It's reported as known, with the user's value, and its coverage shows that no ray crossed it.
- **Which cell gets a ray that runs along a border?** The spec only says that it's counted once. The two cells get half each, so a mirrored survey has mirrored lengths. On the grid's outer edge, the one cell gets all of it.
- **What if no ray can be withheld?** Then no pass predicts better than another. The last pass is returned, and the result shows that nothing was withheld.
- **Should a ray that disagrees still shape the picture?** The spec only says to return it. By default the picture is fitted again without it, since one wild total would spoil every cell. The returned pass is then the best of the last fit.
- **Is a total that's far too small wild?** Only if it's off by more than three typical totals, as for any other. A total near 0 is also what a good ray through empty space reads, and a survey with no ray out of line mustn't change.
- **Are rays that agree on a flaw far outside the bounds believed?** No. They can't be told from a dead sensor's, so they're named and set aside. With no bound on that side they're believed, and then a dead sensor spoils the picture with no ray named.
- **How often may a good ray be named?** Rule 6 is kept only as far as the limits under "Other rules" go. With 12 to 32 sensors and a flaw of one cell, exact totals often get a ray or two named, mostly ones that had been withheld. Looser limits would miss more real errors.
- **Should a moderate error on the only withheld ray be named?** It isn't, since that ray is its own median, and it still chooses the pass. Judging it by the fitted rays would often blame a good ray in a small survey.
- **Is a cell's only ray set aside if it disagrees but isn't wild?** Yes. It's treated like any other ray that disagrees, so a ray that the bounds get named doesn't go on to spoil the picture.
- **Does a set-aside ray still count when the withheld rays are drawn?** Yes, so that the draw stays much the same from one fit to the next. Its total has no part in the picture, but deleting the ray from the input draws other rays to withhold.
- **May a withheld or set-aside total have a say in which other rays are set aside?** It does. It counts in the medians that rays are judged by, apart from a cell's if it's wild, and an earlier fit may have used it. So it can change the picture by changing which rays are fitted, but never by being fitted itself.
- **Can "anything already known" be a range for one cell?** It's taken to mean exact values. One pair of bounds covers all the other cells.
- **Can a grid have three dimensions?** The spec speaks of a picture, so it has two.

## Rules that must always hold
1. A cell that I said I know comes back with exactly my value.
2. Every other value is within my bounds.
3. A cell that I didn't give has an estimate exactly when a fitted ray crosses it, and is otherwise unknown.
4. The picture is the one from the pass that best predicted the withheld rays, and those rays weren't fitted.
5. Each stretch of a ray inside the grid is counted once, even along a border or through a corner.
6. A ray that's far out of line with the rest is named, and rays that agree on a small flaw aren't blamed for it.
7. A ray that's set aside has no part in any value of the picture.
8. A total that's too small is always named, however many other rays agree with it.
9. Every ray that's set aside is named.
10. Once the refits have settled or come round in a circle, allowing more never changes the result.

## Other rules
- A ray is a segment between its two ends. Whatever lies outside the grid adds nothing to its total, and a ray with no length crosses nothing.
- A point within a billionth of a cell of a border is on it. That margin grows with the rounding of the grid's coordinates, and a grid is refused if it would pass a thousandth of a cell.
- Touching a cell at one point isn't crossing it.
- Coordinates, totals, known values and bounds are within ±1e60, and a cell is at least 1e-60 across, so that nothing overflows. A bound may be left out. A grid has at most 2^32 cells.
- A known value may be outside the bounds. A cell may be given twice, but not with different values.
- Coverage counts every ray that was given, including those that were withheld or set aside.
- The last fitted ray through a cell that isn't known is never withheld.
- A ray that disagrees is set aside even if it's the only one through some cell. But one that shares no cell with another ray, apart from known cells, never is.
- Cells that are linked by fitted rays start at those rays' mean value. So no total gets into the value of a cell that it isn't linked to.
- If passes tie, the later one is returned.
- A ray's least total is what it would read with the known cells at their values and all others at the lower bound. A total is too small if its least total is above 0, and it's less than half of that, and falls short of it by more than `tolerance` times a typical total. A typical total is the median size of the totals that aren't 0.
- A ray whose total is too small always disagrees, and doesn't count in any cell's median. It's set aside from the first fit on, without using up a refit, unless `max_refits` is 0 or it shares no free cell.
- Any other ray disagrees if its mismatch, less what moving it half a cell sideways would explain, is above all of these: `disagreement_factor` times the median mismatch (the largest of those for all, fitted and withheld rays), three times the median in each free cell that it shares with other rays, and `tolerance` times a typical total.
- The cells set no limit for a ray whose total is further from all that the bounds allow than three typical totals and the other two limits. It's left out of their medians.
- A ray that disagrees by more than three typical totals is left out of the cells' medians, and the other rays are judged again. A cell with one ray left sets no limit.
- The median of an even count is the lower of the two middle numbers. An infinite `disagreement_factor` or `tolerance` names no ray.
- Before the first fit, a ray whose total isn't too small is wild if it disagrees with a uniform picture by more than three typical totals, with the fitted and withheld rays counted together. If it leaves a cell unknown, but the cells that other rays estimated explain a quarter or more of that mismatch, the first fit is redone with it. That doesn't count as a refit.
- Each refit sets aside the rays that disagree with the fit before. If the next would set aside just the rays that an earlier fit did, the refits have come round in a circle, even if none is left to run. The fit in that circle that sets aside the fewest rays is returned, or the earliest of those that tie. If the refits run out first, the last is returned.
- `disagreeing` lists the rays that disagree with the returned picture and those that are set aside, once each and in rising order. Being listed only for having been set aside doesn't keep a ray out of the next refit.

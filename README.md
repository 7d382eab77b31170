# interiors

A Stet package that reconstructs a flat grid from totals measured along straight rays, such as travel times through a tree trunk or shadows through a casting. It returns the interior, how well each cell was seen, and the rays that disagree with the rest.

A ray's total is taken to be the sum of each cell's value times the ray's length in that cell. So travel times give slowness, and X-ray totals should be `ln(sent / received)`. Use any units.

## Use
Add it to your project with `stet add PATH/TO/THIS/FOLDER lab/interiors`.

```stet
import lab/interiors { Bounds, Grid, Known, Point, Ray }

fn main() {
  // Three columns and two rows, between these corners.
  grid = Grid.new(3, 2, Point.new(0.0, 0.0), Point.new(3.0, 2.0))
  rays = [
    Ray { from: Point.new(0.0, 0.5), to: Point.new(3.0, 0.5) },
    Ray { from: Point.new(0.0, 1.5), to: Point.new(2.0, 1.5) },
    Ray { from: Point.new(0.5, 0.0), to: Point.new(0.5, 2.0) },
    Ray { from: Point.new(1.5, 0.0), to: Point.new(1.5, 2.0) },
    Ray { from: Point.new(2.5, 0.0), to: Point.new(2.5, 1.0) },
    Ray { from: Point.new(0.0, 0.0), to: Point.new(2.0, 2.0) },
  ]

  totals = [6.0, 9.0, 5.0, 7.0, 3.0, 8.485]
  known = [Known { column: 0, row: 0, value: 1.0 }]
  found = interiors.reconstruct(grid, rays, totals, Bounds { low: 0.0, high: 10.0 }, known)

  for row in 0..grid.rows {
    for column in 0..grid.columns {
      match found.cells[grid.index(column, row)] {
        :known(value) => Console.print("{column},{row} is {value}")
        :estimated(value) => Console.print("{column},{row} is about {value.to_fixed(1)}")
        :unknown => Console.print("{column},{row} is unknown")
      }
    }
  }

  Console.print("rays that disagree: {found.disagreeing}")
}
```
```text
0,0 is 1
1,0 is about 2.0
2,0 is about 3.0
0,1 is about 4.0
1,1 is about 5.0
2,1 is unknown
rays that disagree: []
```
demo/main.stet is a fuller program, which draws the rot in a trunk beside a map of its coverage. Build it with `stet build demo/main.stet -o tmp/demo`, and run `tmp/demo`.

| In the result | What it holds |
|-|-|
| `cells` | Each cell's known or estimated value, or `:unknown` if no fitted ray crosses it. They go row by row from the low corner. |
| `coverage` | For each cell, how many rays cross it, their length there, the widest gap between their directions, and the direction that would fill it. Distrust an estimate that has a wide gap or little length. Set-aside rays count, so an unknown cell that has rays here lost them that way. |
| `disagreeing` | The positions of the rays that disagree with the rest, and of every ray that's set aside, in rising order. |
| `rays` | Each ray's predicted total, and whether it was fitted, withheld, set aside or had nothing to add. In a set-aside ray's prediction, an unknown cell counts as the fitted rays' mean value: their totals over their lengths, leaving out known cells (or 0 if none was fitted), kept within your bounds. |
| `withheld_errors`, `best_pass` | Each pass's mean error on the withheld rays, and the position of the pass that was returned. |

`interiors.coverage(grid, rays)` helps to plan a survey before measuring, and `interiors.crossings(grid, ray)` gives one ray's length in each cell. Bad input fails with a `Problem`, which says what was wrong and where.

## How it works
1. A tenth of the rays are withheld, drawn from those that you haven't confirmed. The rest are grouped by direction, and the groups take turns in an order that keeps each far from the last.
2. In each pass, every group spreads its mismatches back along its rays, within the bounds. This is SART with ordered subsets. With smoothing, the pass then draws each cell toward its neighbors.
3. The pass that best predicts the withheld rays is kept, since later ones start to fit the noise.
4. Rays that are far out of line are set aside, and the fit starts again without them. If the last group of a pass has dragged the whole picture its way, they're judged against a copy in which that's evened out. Totals that are wild, too small or too large are left out from the start, and so are readings of one ray that are far apart. A cell that only they cross is unknown. A confirmed ray is never set aside.
5. The refits stop when they settle or run out. If they come round in a circle, the fit in it that sets aside the fewest rays is returned, so its picture may be a little more speckled.

To change a setting, pass `Options` after the known cells. src/options.stet explains them.

| Option | Default | | Option | Default |
|-|-|-|-|-|
| `passes` | 50 | | `disagreement_factor` | 6 |
| `relaxation` | 1 | | `tolerance` | 0.02 |
| `withheld_share` | 0.1 | | `max_refits` | 3 |
| `seed` | 0 | | `smoothing` | 0 |
| `confirmed` | `[]` | | | |

A ray can only be checked by other rays. With a dozen directions or fewer, a moderate error may go into the picture unnoticed. A good ray may be named and set aside if it runs along a thin seam or meets a sharp flaw, and the flaw may then look fainter than it is. So look at the rays that are named, which include all that are set aside. `max_refits: 0` reports them without leaving them out, but a wild total may then go unnamed, since the picture bends to fit it.

**It takes about 24 views to catch one that has failed as a whole,** such as a lost exposure, whichever way it points. A few of its rays that graze an edge may still be fitted. In a made-up casting on 32 by 32, each view in turn read 0 or double, with ten seeds. With 24 views, at least 25 of its 28 bad rays were set aside. With 16 views it could be as few as 8, and the rest spoiled the picture. With 12, a view that read 0 could go unnamed.

The totals can't tell a wild reading from an extreme cell that only one ray sees. It's taken as a wild reading, so the ray is named and the cell is unknown. Measure that ray again and confirm it if it reads the same, or add another through the cell. A ray that shares no cell with another, apart from known cells, can't be checked at all, and is never set aside unless it's read more than once.

A total counts as wild if it's off by more than three typical totals. If just one ray is withheld, a moderate error on it is never named.

A ray's least total is what it would read with the known cells at their values and all others at your lower bound. If that's above 0, a total is too small when it's less than half of it, and short of it by more than `tolerance` times a typical total. Its greatest total is the same at your upper bound. If that's above 0, a total is too large when it's more than twice it, and over it by more than `tolerance` times a typical total. A typical total is the median size of those that aren't 0 or more than twice such a greatest total.

A total that's too small or too large is always named, whatever the others read, unless `disagreement_factor` or `tolerance` is infinite. If more than half of the totals are, the errors among the rest are likely to go unnamed, so leave those out and run it again. Any other low total is seldom wild, so it may go unnoticed like any moderate error.

**Give both bounds, with a true lower bound, and leave out readings that you know have failed.** A dead sensor that your bounds allow may go unnoticed, such as one that reads 0 when the lower bound is 0 or left out. So give the lowest value that the material can really have. Bad totals of much the same size on most of the rays through one cell look like a flaw there. They may spoil the whole picture with no ray named, unless they're too small, too large, or more than three typical totals outside what your bounds allow. Make the bounds wide enough for any real flaw, though, or its rays may be set aside.

On one core, with one refit, a grid of 128 by 128 with 16,000 rays took 1.4 s and 40 MB. One of 256 by 256 with 66,000 rays took 11 s and 290 MB, and one of 512 by 512 with 262,000 rays took two minutes and 2 GB. Smoothing adds about a tenth to the time, or up to nine tenths if the rays are only a few cells long.

## Confirming a ray
A ray that's set aside may have met a real flaw. Measure it again, and if it reads the same, list its position, counted from 0, as in `Options { confirmed: [18, 33, 41] }`. Order and repeats make no difference, and a position that no ray has is refused with `:bad_confirmed`, which says where in the list it is.

**Confirm a ray only after measuring it again, since a wrong total that you confirm goes into the picture.** That holds even if it's wild, too small or too large, and good rays may then be set aside for disagreeing with it.

A confirmed ray is fitted with the same weight as any other, and is never withheld or set aside. If it crosses only known cells, or none, it still has nothing to add. It's still named if it disagrees with the picture or its total is too small or too large, so `disagreeing` may list a ray that was fitted. The other rays are judged as usual.

The usual number of rays are withheld, but from among the others, or fewer if too few of those can be. If more than three quarters of the rays that have something to add are confirmed, none is withheld. Whenever none is, the last pass is returned.

**With three quarters or fewer confirmed, bad rays can still hide among the withheld ones.** Those are drawn from the rays that you haven't confirmed, and they choose the pass. If more than half of them have moderate errors, those go unnamed. Each reading counts as a ray here, so confirming one of two readings of every ray confirms only half. If you suspect many of the rays that are left, set `withheld_share` to 0.

## Measuring a ray more than once
Rays with exactly the same two ends, either way round, are readings of one ray. Each keeps its own position and role, and counts in the coverage, but they don't vouch for each other. The ray is fitted once, to the mean of its fitted readings, and counts once among the rays that judge a mismatch. Its readings are withheld together or not at all, so the number withheld may be a little above the share.

**Two readings are far apart if they differ by more than a quarter of their mean size.** So that noise near 0 isn't blamed, each size counts as at least half of a large total, which is nine tenths of the way up the sizes that a typical total is the median of. For noisier readings, raise `tolerance`: each size also counts as at least four times `tolerance` times a typical total.

At least one of two such readings is named, unless `disagreement_factor` or `tolerance` is infinite. If you've confirmed one, the other is named and set aside. Otherwise the bounds or the other rays may show which is wrong, and if they don't, both are named and set aside. Readings that are closer than that are only judged against the picture, like any ray.

## Smoothing
Use smoothing when there are far fewer rays than cells and the picture is speckled, as with a trunk that has 8 to 16 sensors. Start with `Options { smoothing: 0.5 }`. Go up to 1 for noisy totals or a fine grid, and down to 0.25 or less for a coarse grid or when you're looking for cracks. The same value suits any units.

Each estimated cell is drawn toward those that touch it and are linked to it by fitted rays, but only weakly across an edge. Known and unknown cells take no part. The picture can't bend as far to fit a misread total, so more of those are named, and other rays may be set aside than without smoothing. NOTES.md has the exact rule.

This was measured on a made-up trunk of 0.6, with a radius of 0.3 and a disc of rot of 1.5 with a radius of 0.1. The grid was 20 by 20, the bounds were 0.4 and 3, and the totals were exact. The middle columns are the worst of ten seeds with 12 sensors. For the last, each total of 16 sensors was doubled in turn.

| `smoothing` | Mean error in the sound wood | The rot reads | Doubled totals named, of 120 |
|-|-|-|-|
| 0 | 0.106 | 1.100 | 40 |
| 0.1 | 0.042 | 1.335 | 73 |
| 0.25 | 0.025 | 1.387 | 96 |
| 0.5 | 0.015 | 1.405 | 106 |
| 1 | 0.014 | 1.388 | 111 |

**A crack, or a flaw of a cell or two, looks fainter.** With 24 sensors on 16 by 16, a crack of 3 that was one cell wide and eight long read 2.65 with no smoothing, 1.89 at 0.5 and 1.37 at 1. So make the grid fine enough that a flaw is four or more cells across, and look at the unsmoothed picture too. On a coarse grid, good rays along a sharp edge may be named as well.

**A smooth picture is no sign of good coverage.** A cell that the rays barely see takes after its neighbors, and looks as sure as they do. Check `coverage`, which smoothing doesn't change.

## What's proved
These hold for every call of `reconstruct` that returns or fails, with or without smoothing. Three things that they rest on are only tested:
- **That the picture is a good one.** No proof covers the arithmetic of a pass, of smoothing, of a predicted total or of a mean error.
- **Which rays are bad.** That includes finding the totals that are wild, too small or too large, carrying the bad rays from one fit to the next, and choosing which fit to return.
- **Where a ray lies on the grid.** Below, a ray crosses the cells that `interiors.crossings` lists for it. The last part says how much of that list is proved.

**Cells**
- Each known cell comes back with the value that you gave, and no other cell is called known.
- Every estimated value is within your bounds.
- A cell that you didn't give has an estimate exactly when a fitted ray crosses it, and is otherwise unknown. Only set-aside rays cross an unknown cell.

**The picture**
- Every pass is run, and none has a lower error on the withheld rays than the one that's chosen. A tie goes to the later pass. That any rays are withheld, and how many, is only tested.
- The estimates are the chosen pass's values. The predicted totals come from that pass too, and the rays are judged against it, or against an evened copy of it.
- Only the fitted rays' totals go into a pass. Changing a set-aside total changes no cell, no withheld error and no choice of pass. Changing a withheld total can only change the cells by having another pass chosen. Both hold only while every ray keeps its role, and any total has a say in which rays are set aside.

**Bad rays**
- Every ray that's set aside is named. The only others that are named are those found to disagree in that judging, which includes comparing a ray's readings. Each is listed once, in rising order.
- A ray is only set aside if it isn't confirmed and it shares a cell that isn't known with another ray, or with another of its own readings. With `max_refits: 0`, none is.
- A total that's found to be too small or too large is named, whatever the other rays read. It's set aside too, where the rule above allows. Any other ray that's named may still have been fitted, so check its role.

**Readings of one ray**
- No reading of a ray is withheld while another reading of it is fitted, in any fit.
- When two readings of a ray are far apart, at least one is named, unless `disagreement_factor` or `tolerance` is infinite. It's only tested that the limit is worked out as above, that the wrong one is chosen, and that it's set aside.

**Confirmed rays**
- A confirmed ray is never withheld or set aside, and is fitted if it crosses a cell that isn't known. That holds in every fit, and not just the one that's returned. It doesn't mean that the picture matches the ray's total, so check its predicted total.
- If more than three quarters of the rays that cross a cell that isn't known are confirmed, no ray is withheld in any fit.

**Smoothing**
- Smoothing works on patches of estimated cells. It changes no cell outside them, and reads no other cell while it smooths a patch. No known or unknown cell is in a patch, and with `smoothing` at 0 there are no patches.
- It's only tested that a patch is just the cells that fitted rays link, that its starting value comes from its own rays, and that each smoothed value goes back to the right cell. So it's tested, and not proved, that no value reaches a cell that it isn't linked to.

**Bad input**
- Input is refused exactly when a ray, a total, a bound, a known cell or an option is out of range, there isn't one total for each ray, a cell is given two different values, or a confirmed position isn't a ray's. NOTES.md and src/options.stet give the ranges. Which problem you get is only tested.
- `Grid.new` refuses a bad count of cells, and corners that are out of range or order. It's only tested that it refuses cells that are too small, and accepts every other grid.

**Each stretch of a ray is counted once**

This is proved in part. It's only tested that a ray is put in the right place on the grid, that its length is scaled to your units, and that two cells divide a stretch in the right proportion. The rest is proved:
- The ray is cut into a piece for each column, or each row if it's steep. Within the grid, the pieces have no gap or overlap.
- A cell is listed exactly when a piece passes through it or runs along its border, and is never listed twice. Its length is its share of that piece.
- The cells' shares of a piece add up to the part of it that's inside the grid. That's exact for a piece along a row or a column, even on a border. For a sloping piece, rounding adds at most 1e-14 for each cell of the grid's side. That proof needs the piece to rise by at least 1e-30 of a cell and lie within 1e10 cells of the grid, and it's only tested that those in the grid always do.
- The fit is given each ray's own total, and each of its lengths once.

## What's tested
- Crossings match an exact model in whole numbers, including rays along borders and through corners. On grids of up to 256 by 256, the lengths of generated rays add up to their length inside the grid, even if they only just miss a border.
- Made-up objects are recovered, and noise averages out. Without smoothing, no pass moves away from a picture that fits every ray.
- The rays that disagree, and those whose totals are wild, too small or too large, match a plain model of the rules in NOTES.md on generated surveys. Each limit in those rules has an example on either side of it.
- The seed and the share choose the withheld rays. Each refit sets aside the rays that disagreed with the fit before and aren't confirmed, and the fit that's returned matches a plain model, whether the refits settle, run out or come round in a circle. A circle ends quickly, and with the same result, however many more are allowed.
- In examples with 16 directions or more, misread rays are named and don't spoil the picture, while noise, edges and a small flaw aren't blamed on rays.
- In scans of a casting with 24 to 40 views, turned any way and with or without smoothing, any one view that reads 0, double or triple is set aside, apart from its rays near the edge. So is one doubled view of 128.
- On sound trunks with 4 to 16 sensors, one total that's 100 or more times too large is named and set aside, whichever ray it's on. From 1,000 times up, its size makes no difference to the result, roles included.
- With 6 to 16 sensors, up to three wild totals are all caught if their rays don't meet or their sizes are far apart. So are all of a dead sensor's, if they're far outside the bounds.
- With 6 to 16 sensors, wood of 0.6 and a lower bound of 0.4, any number of sensors that read 0 have just their own rays named and set aside, and leave a sound trunk sound. So do any number that read 10 or more, with an upper bound of 3.
- A total has no part in a pass's values for cells that no chain of rays links it to. With smoothing that still holds, and nor has a known value that those cells' rays don't cross, or the guess for an unknown cell.
- A patch is smoothed as a plain model of the rule in NOTES.md says. Made-up trunks with 10 to 24 sensors lose their speckle and keep their flaws, and a uniform one stays uniform. On a grid of 128 by 128 with 16,000 rays, smoothing at most doubles the time.
- With `smoothing` at 0, four surveys give the results that were recorded before there was any smoothing, to the last bit.
- With no ray confirmed, those four surveys and two smoothed ones give the results that were recorded before rays could be confirmed, to the last bit.
- Confirmed rays count toward how many are withheld. Their order and repeats make no difference, and coverage doesn't change. Confirming every ray gives exactly the result of withholding none and allowing no refits. When all the other rays are confirmed, a wild total is caught, and so is a doubled one on at least 100 of the 120 rays of 16 sensors. Most of the other tests of catching bad rays confirm none.
- On a sound trunk of 12 sensors, a total that's doubled or worse is set aside, and no other, if its ray has a true reading too. Noise of about a fiftieth of a large total doesn't put a scan's readings far apart.
- On noisy trunks with misread totals, listing every reading both ways changes no cell, role or name, and repeating some readings gives them no more pull on the picture.
- With smoothing, bad rays are otherwise only tested for one wild total, one doubled total, one failed view and one dead sensor. The other tests of them have none.
- Coverage gaps match a count by degrees, the missing direction is in the middle of the widest, and successive groups are far apart.
- The extremes of the accepted numbers don't overflow. That's also checked on every update, where a NaN would panic. Indexes and counts are checked at run time where they aren't proved.

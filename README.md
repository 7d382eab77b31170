# interiors

This Stet package works out what's inside an object from totals that were measured along straight rays, such as travel times through a tree trunk or shadows through a casting. You give it a flat grid, the rays and their totals. It returns a value for each cell, how well the rays saw that cell, and the rays that disagree with the rest.

A ray's total is taken to be the sum of each cell's value times the ray's length in that cell. So travel times give slowness, and X-ray totals should be `ln(sent / received)`. Any units will do.

## Reconstructing a grid
In your own project, run `stet add PATH/TO/THIS/FOLDER lab/interiors`. Save this program as src/main.stet, and run `stet run src/main.stet`.

```stet
import lab/interiors { Bounds, Grid, Known, Point, Ray }

fn main() {
  // Three columns and two rows, between these corners.
  grid = Grid.new(3, 2, Point.new(0.0, 0.0), Point.new(3.0, 2.0))
  rays = [
    Ray { from: Point.new(0.0, 0.5), to: Point.new(3.0, 0.5) },
    Ray { from: Point.new(0.0, 1.5), to: Point.new(2.0, 1.5) },
    Ray { from: Point.new(0.5, 0.0), to: Point.new(0.5, 2.0) },
    Ray { from: Point.new(1.5, 0.0), to: Point.new(1.5, 2.0) },
    Ray { from: Point.new(2.5, 0.0), to: Point.new(2.5, 1.0) },
    Ray { from: Point.new(0.0, 0.0), to: Point.new(2.0, 2.0) },
  ]

  totals = [6.0, 9.0, 5.0, 7.0, 3.0, 8.485]
  known = [Known { column: 0, row: 0, value: 1.0 }]
  found = interiors.reconstruct(grid, rays, totals, Bounds { low: 0.0, high: 10.0 }, known)

  for row in 0..grid.rows {
    for column in 0..grid.columns {
      match found.cells[grid.index(column, row)] {
        :known(value) => Console.print("{column},{row} is {value}")
        :estimated(value) => Console.print("{column},{row} is about {value.to_fixed(1)}")
        :unknown => Console.print("{column},{row} is unknown")
      }
    }
  }

  Console.print("rays that disagree: {found.disagreeing}")
}
```
```text
0,0 is 1
1,0 is about 2.0
2,0 is about 3.0
0,1 is about 4.0
1,1 is about 5.0
2,1 is unknown
rays that disagree: []
```

The bounds are the lowest and highest value that the material can have, apart from the cells that you already know. You may leave either out, but bad totals are caught far better with both. Bad input fails with a `Problem`, which says what was wrong and where.

| In the result | What it holds |
|-|-|
| `cells` | Each cell is known or estimated, or unknown if no fitted ray crosses it. They go row by row from the low corner. |
| `coverage` | For each cell, it gives how many rays cross it, their length there, the widest gap between their directions, and the direction that would fill it. |
| `disagreeing` | It lists the positions of the rays that are *named*, which are those that disagree with the rest or were set aside. Always look at these. |
| `rays` | For each ray, it gives the predicted total, and whether the ray was fitted, withheld, set aside or had nothing to add. |
| `withheld_errors`, `best_pass` | These are each pass's mean error on the withheld rays, and the position of the pass that was returned. |

To plan a survey before you measure, call `interiors.coverage(grid, rays)`. For one ray's length in each cell, call `interiors.crossings(grid, ray)`. For a fuller program, which draws the rot in a trunk, run `stet run demo/main.stet` in this folder.

## How it works
1. A tenth of the rays are withheld, and the rest are grouped by direction.
2. In each pass, the groups take turns to spread their mismatches back along their rays, within the bounds. This method is known as SART with ordered subsets.
3. The pass that best predicts the withheld rays is kept, since later ones start to fit the noise.
4. Rays that are far out of line are set aside, and the fit starts again without them. Totals that are wildly off, or far too small or too large for the bounds, are left out from the start.

NOTES.md has the exact rules.

## Options
To change a setting, pass `Options` after the known cells, as in `Options { smoothing: 0.5 }`. src/options.stet gives each one's range.

| Option | Default | What it does |
|-|-|-|
| `passes` | 50 | It says how many passes to run. |
| `relaxation` | 1 | It says how much of a mismatch each update corrects. |
| `withheld_share` | 0.1 | It says what share of the rays to withhold. |
| `seed` | 0 | It chooses which rays are withheld. |
| `disagreement_factor` | 6 | A ray is only out of line if it's off by this many times the usual mismatch. |
| `tolerance` | 0.02 | A mismatch below this share of a typical total is let pass. Raise it for noisy totals. |
| `max_refits` | 3 | It says how often to start again. At 0, bad rays are named but still fitted. |
| `smoothing` | 0 | It says how strongly each cell is drawn toward its neighbors, from 0 to 1. |
| `confirmed` | `[]` | It lists the rays that must be fitted, by their positions from 0. |

**Smooth a speckled picture.** Speckle comes from having far fewer rays than cells, as with a trunk that has 8 to 16 sensors. Start at 0.5. Go up to 1 for noisy totals or a fine grid, and down to 0.25 or less for a coarse grid or for cracks. On a made-up trunk with 12 sensors, 0.5 cut the mean error in the sound wood from 0.106 to 0.015.

**Confirm a ray that you've measured again.** A ray that's set aside may have met a real flaw. If it reads the same a second time, list it in `confirmed`. It's then never withheld or set aside, though it may still be named.

**List a ray as often as you measured it.** Rays with the same two ends, either way round, are *readings* of one ray, which is fitted once to their mean. If two readings differ by more than about a quarter, at least one is named. Both are set aside unless the bounds, the other rays or `confirmed` show which is right.

## Limits
The figures here come from made-up objects.

### The picture may mislead
- An estimate is weak if its coverage has a wide gap or little length. Smoothing hides that, since such a cell takes after its neighbors. Coverage counts set-aside rays too.
- The first pass may be chosen, and a flaw of one cell then nearly vanishes, even on a confirmed ray. A `withheld_share` of 0 shows it.
- Smoothing makes a crack or a small flaw fainter. A crack of 3 read 2.65 without it, and 1.89 at 0.5. Make the grid fine enough that a flaw is four cells across, and look at the unsmoothed picture too.
- A wrong total that you confirm goes into the picture, however wild it is, and good rays may be set aside for disagreeing with it.

### A bad ray may go unnamed
- Only other rays can check a ray. One that shares no cell with another, apart from known cells, is never set aside unless it's read more than once. With a dozen directions or fewer, a moderate error may go unnoticed.
- With many bad totals, almost none may be named. In a scan of 32 views, 119 of 128 are named if every seventh ray reads 0, but 2 of 179 if every fifth does. If over half of the totals are too small or too large for the bounds, leave those out and run it again to find the other errors.
- It takes about 24 views to catch one that has failed as a whole, such as a lost exposure. With 24, at least 25 of its 28 bad rays were set aside. With 16 it could be as few as 8, and with 12, none.
- A dead or stuck sensor may pass for a flaw if your bounds allow what it reads, and so may any bad totals that agree about one cell. Give both bounds, with a true lower bound, and leave out readings that you know have failed.
- With no upper bound, a wild ray whose readings are over half of the list may be believed.
- Near a very dense known part, a doubled total may go unnamed, and a good ray be named instead.
- Moderate errors go unnamed if they're on more than half of the withheld rays, or on the only one, and they then choose the pass. That's likelier when many good rays are confirmed, so set `withheld_share` to 0 if you suspect the rest.
- With `max_refits` at 0, the picture may bend so far to fit a wild total that no ray is named.

### A good ray may be set aside
- A ray that runs along a thin seam or meets a sharp flaw may be set aside, and the flaw then looks fainter. Even exact totals often get a ray or two named beside a flaw of one cell. Smoothing on a coarse grid can add more.
- With two directions, good rays through a thin object may be set aside, and all of them if the air reads faint noise.
- An extreme cell that only one ray sees looks like a wild reading, so the ray is set aside and the cell is unknown. Confirm that ray, or add another through the cell.
- The rays through a real flaw may be set aside if it's far outside your bounds, so make them wide enough.

### A large grid takes time
On one core, with one refit, a grid of 128 by 128 with 16,000 rays took 1.4 s and 40 MB. One of 256 by 256 with 66,000 rays took 11 s and 290 MB, and one of 512 by 512 with 262,000 rays took two minutes and 2 GB. Smoothing adds about a tenth to the time, or up to nine tenths if the rays are only a few cells long.

## What's proved
These hold for every call of `reconstruct` that returns or fails. Its claims in interiors.stet go by the first six headings.

**Bad input.** Input is refused exactly when something in it is out of range, there isn't one total for each ray, or a cell is given two different values. `Grid.new` refuses a bad count of cells, and corners that are out of range or order.

**Cells.** Each known cell comes back with your value, and no other cell is called known. Every estimate is within your bounds. Any other cell has an estimate exactly when a fitted ray crosses it, and only set-aside rays cross an unknown one.

**The picture.** Every pass is run, and none has a lower error on the withheld rays than the one that's chosen. A tie goes to the later pass. The estimates and the predicted totals come from that pass, and the rays are judged against it or an evened copy of it. So long as every ray keeps its role, changing a set-aside total changes no cell, withheld error or choice of pass, and changing a withheld total can only change the cells by having another pass chosen.

**Bad rays.** Every ray that's set aside is named, and the only others that are named are those that the judging found to disagree. Each is listed once, in rising order. A ray is only set aside if it isn't confirmed, it shares a cell that isn't known with another ray or reading, and `max_refits` is above 0. A total that's found to be too small or too large is always named, and is set aside where that rule allows.

**Readings of one ray.** No reading is withheld while another of the same ray is fitted, in any fit. Of two readings that are found to be far apart, at least one is named, unless `disagreement_factor` or `tolerance` is infinite.

**Confirmed rays.** In every fit, a confirmed ray is neither withheld nor set aside, and is fitted if it crosses a cell that isn't known. If more than three quarters of the readings that cross such a cell are confirmed, none is withheld.

**Smoothing.** It works on patches of estimated cells, changes no cell outside them, and reads no other cell while it smooths a patch. With `smoothing` at 0 there are no patches.

**Counting each stretch once.** A ray is cut into a piece for each column, or each row if it's steep, with no gap or overlap inside the grid. A cell is listed just once, and exactly when a piece passes through it or runs along its border. The cells' shares of a piece add up to its part inside the grid, even on a border. For a sloping piece, rounding adds at most 1e-14 for each cell of the grid's side. Each reading keeps its own total, and has each of its lengths once.

## What's only tested
- **No proof says that the picture is a good one.** That covers the arithmetic of passes, smoothing, averaged readings, predictions and errors. The tests recover made-up trunks and castings, compare smoothing with a plain model, and check that no value reaches a cell that rays don't link it to. Six surveys have to give their recorded results to the last bit.
- **No proof says which rays are bad.** That covers finding the totals that are out of line, wild, too small or too large, working out what counts as far apart, and choosing among the refits. These match plain models of NOTES.md on generated surveys, with examples on either side of each limit. Other tests catch mistyped totals, dead sensors, failed views and misread repeats, mostly with no smoothing and no confirmed rays.
- **No proof says where a ray lies on the grid.** Above, a ray crosses the cells that `interiors.crossings` lists. Those lengths match an exact model in whole numbers, including along borders and through corners. The bound on rounding needs a piece to rise by at least 1e-30 of a cell and lie within 1e10 cells of the grid, which is only tested too.
- **The rest is tested with examples and generated input.** That includes how many rays are withheld, the coverage figures, which `Problem` you get, which cells are too small for `Grid.new`, and that the largest accepted numbers don't overflow. Indexes and counts are checked at run time where they aren't proved.

## Working on the package
Run `stet test` as you work. A change is done when `stet prove --thorough` and `stet test --thorough --scripts` pass.

To read the code, start at `reconstruct` in interiors.stet. It builds a `Survey` (src/survey.stet), and hands that to src/refitting.stet. For each fit, src/roles.stet says which rays to use, src/passes.stet runs the solver, and src/disagreement.stet judges the rays. Each module's tests are beside it, tests/ has those of whole surveys, and test/ has two scans at full size.

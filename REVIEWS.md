# Reviews

## 2027-01-09, after `confirmed` was added
Trunks are those of tests/trunks.tests, with exact totals and bounds of 0.4 and 3. Options are the defaults unless they're given.

### Bug: adding a correct second reading of a misread ray hides the misreading
- **Input.** A sound trunk with 16 sensors on 20 by 20, and `smoothing` of 0.5. Ray 65, from sensor 10 to sensor 11, is tripled and reads 0.2107. It's named and set aside, and every estimate is 0.6. Now measure it again, add the same ray as ray 120 with its true total of 0.0702, and give `confirmed: [120]`.
- **Right answer.** Ray 65 is still named and set aside, and the trunk is still sound. SPEC.md promises the rays that disagree with the rest. No picture can give one ray two totals, and the other 120 totals all fit sound wood exactly, including the one that's to be believed.
- **What it did.** No ray is named, ray 65 is fitted, and a cell reads 2.53. So the sound trunk shows rot, with no warning. The ray goes unnamed with 9 of the seeds from 0 to 9.
- **How often.** It's the same without `confirmed`. With no smoothing, each total was tripled in turn on 20 by 20. The second reading hid one that had been named on 7 of the 120 rays of 16 sensors, and on 18 of the 66 of 12 sensors. It also happens with 24 sensors on 16 by 16 (ray 54, `smoothing` of 0.5, a cell of 2.97).
- The limits in NOTES.md allow this, but README.md only warns of missed errors with a dozen directions or fewer, and never says that a new reading has to replace the old one.

### Gaps for the owner to decide
These all follow the written rules, but each could hurt a user.
1. **A ray that's rightly confirmed may be far from matched, and not be named.** Take 12 sensors on 12 by 12, an upper bound of 1,000, and 100 in the cell at column 1, row 1. Only ray 35 crosses it, and is set aside. Once it's confirmed, as README.md advises, the first pass is returned. The cell reads 9.5, four sound cells read 2.9 to 3.7, and the ray is predicted at 0.57 against its total of 1.47. With `withheld_share` of 0 the cell reads 73.
2. **Confirming all the good rays hides a bad one, which then chooses the pass.** Take the rotten trunk with 16 sensors on 20 by 20 and `smoothing` of 0.5, and double each total in turn. With none confirmed, 106 of the 120 are named. With the other 119 confirmed, none is, and 75 return the first pass. For ray 64, the rot of 1.5 then reads 1.01 in place of 1.37.
3. **With two directions, faint noise in the air can remove the object.** Take 32 by 32 from (-1, -1) to (1, 1), bounds of 0 and 10, and a ray along the middle of each row and column. Columns 8 to 23 of rows 15 to 17 are 1, and the rest is 0. If the rays that miss read 0, three rays are set aside. If they read 0.000001, all 19 that cross the plate are, and its 48 cells are unknown. They're named. I didn't see this with three directions or more.
4. **Bad totals spoil a picture with no ray named, as README.md warns.** On a sound trunk with 12 sensors on 12 by 12, sensor 3 reading 0 with a lower bound of 0 puts 60 cells off by more than 0.1. Reading 9999 with bounds of 0 and none above, it spoils all 132. On 20 by 20 with those bounds and `max_refits: 0`, ray 20 times 1,000 gives a cell of 600.

### Tried, with nothing found
- The crossings of 30,000 rays against exact fractions, with borders, corners, thin cells and map coordinates.
- 12,000 trunks with one wild total, and 4,000 with a dead sensor too, over a range of noise, smoothing and confirmed rays. The second set gave the same results with 50 refits and a trillion.
- Other units, negated values, no rays, a ray with no length, equal bounds, and rays that miss the grid.
- Time with equal, zero and heavy-tailed totals on 128 by 128, 200,000 copies of one ray, a strip of 200,000 cells, 24 sensors on 1,000 by 1,000, and 330,000 entries in `confirmed`. None took over 5 s.
- The demo, and the last column of README.md's table on smoothing.

## 2027-01-09, a second look, mostly at scans with many views
A scan is `casting` from tests/surveys.tests on `square(32)`, with `views(32, 32)`, exact totals from `measure_discs`, and bounds of 0 and 3. Its mean error against `picture_of` is 0.072. Trunks are as above, and options are the defaults unless they're given.

### Bug: a failed view goes into the picture with no ray named, depending on its direction
- **Input.** The scan, with view 13 (rays 416 to 447) reading 0, as a lost exposure would. 28 of those rays cross the casting, and the other 992 totals are exact.
- **Right answer.** Those rays are named and set aside, apart from a couple that graze the edge. SPEC.md promises the rays that disagree with the rest, and 31 other views contradict them. The program agrees if the same totals are given with every ray turned a quarter turn, from (x, y) to (-y, x), which is the same problem on this grid: it names 26. For any view but 12 or 13 it names 26 to 28, and the mean error is at most 0.076.
- **What it did.** No ray is named, and the mean error is 0.158. Away from its edges, the solid metal of 1 reads 0.78 on average, and as little as 0.43. With view 12 in its place, just 4 are named, and that metal reads from 0 to 2.96. Allowing 100 refits changes neither.
- **How often.** None of view 13's rays is named with 6 of the seeds from 0 to 9, or with 9 of them if its totals are doubled instead. With 16 views, views 6 and 7 go unnamed with all ten seeds. `smoothing` of 0.5 doesn't help. On `square(128)` with `views(128, 128)`, doubling view 49 names no ray and gives a mean error of 0.207. Turned, all 108 are named, and doubling view 48 gives an error of 0.033.
- The limits in NOTES.md allow this, and README.md says that a low total may go unnoticed. But it happens to high totals too, with far more than a dozen directions, and it shouldn't matter which way the axes point.

### Gaps for the owner to decide
These all follow the written rules, but each could hurt a user.
1. **Totals far above the bounds go unnamed once they're more than half of the rays.** On a sound trunk with 8 sensors on 12 by 12, let sensors 0, 3 and 5 read 9999, where no ray could read more than 1.8. No ray is named, and the mean error is 2.0. It's the same with 2 sensors of 6, or 4 of 12. If they read 0, all their rays are named. README.md's advice to give both bounds doesn't help, since 9999 is now a typical total.
2. **One stuck detector looks like a flaw.** In the scan, let ray 15 of every view read 0. No ray is named, and the four middle cells read 0 to 0.14 in place of 1. If it reads 9, they read about 3, and the mean error is 0.37. README.md warns of this. Ray 10 of every view is caught.
3. **With many bad totals, almost none is named.** In the scan, let every fifth ray read 0. Just 2 of the 179 wrong totals are named, and the mean error is 0.33. With every seventh, 119 of 128 are. README.md gives no share of bad rays that's too many.
4. **A small flaw can nearly vanish, with exact totals and no ray named.** Take 24 sensors on 16 by 16, with 3 in the cell at column 9, row 7. The first pass is returned, and the cell reads 0.97. With `withheld_share` of 0 it reads 2.37. The first pass is returned with no ray named for 18 of the 124 inner cells, and for none with `smoothing` of 0.5, though README.md only warns that smoothing makes such a flaw fainter.
5. **Listing each reading both ways, from a to b and from b to a, weakens the checks.** Take 16 sensors on 20 by 20, and triple each reading in turn. 116 of 120 are named if each is listed once, and 38 if twice. On the rotten trunk with noise of 0.01, the withheld error falls from 0.020 to 0.001 for a picture that's hardly better, and the last pass is always returned. This may be akin to the first review's bug.
6. **A very dense known part hides bad totals that pass near it.** Take `square(16)` and `views(16, 16)`, bounds of 0 and 3, and 1 everywhere but the 8 cells whose centers are within 0.2 of (0.2, 0), which are known to be 300. Ray 100 times 10 reads 21.6, where the bounds allow 6.5. No ray is named, and cells of 1 read 3. With the part at 30, every tenfold total is named, but 25 doubled ones of 256 aren't. At 3, all are.
7. **Good rays along a crack are set aside, as README.md warns.** With 32 sensors on 32 by 32, and 1.5 in columns 8 to 23 of row 12, four rays are named. The crack reads 0.84, against 1.28 with `max_refits: 0`.

### Tried, with nothing found
- One wild total in each of 3,000 parallel, fan, ring, cross-hole, narrow-angle and random surveys with 16 directions or more, some with long cells. And 8,000 sparse ones, many with known cells: an error of ten typical totals or more was always named, if the ray could be checked.
- A single ray reading 0 in each view of the scan, and a blank scan with one wild total.
- Coverage against a separate model on 200 surveys with many ties and border rays. Swapping each ray's ends changed nothing in their results.
- Time with 300 refits allowed on noisy scans of 64 by 64, and the extremes of `relaxation`, `passes`, `withheld_share` and `tolerance`.
- README.md's example, from another project that adds this package.

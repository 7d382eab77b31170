# Reviews

## 2027-01-09, after `confirmed` was added
Trunks are those of tests/trunks.tests, with exact totals and bounds of 0.4 and 3. Options are the defaults unless they're given.

### Bug: adding a correct second reading of a misread ray hides the misreading
- **Input.** A sound trunk with 16 sensors on 20 by 20, and `smoothing` of 0.5. Ray 65, from sensor 10 to sensor 11, is tripled and reads 0.2107. It's named and set aside, and every estimate is 0.6. Now measure it again, add the same ray as ray 120 with its true total of 0.0702, and give `confirmed: [120]`.
- **Right answer.** Ray 65 is still named and set aside, and the trunk is still sound. SPEC.md promises the rays that disagree with the rest. No picture can give one ray two totals, and the other 120 totals all fit sound wood exactly, including the one that's to be believed.
- **What it did.** No ray is named, ray 65 is fitted, and a cell reads 2.53. So the sound trunk shows rot, with no warning. The ray goes unnamed with 9 of the seeds from 0 to 9.
- **How often.** It's the same without `confirmed`. With no smoothing, each total was tripled in turn on 20 by 20. The second reading hid one that had been named on 7 of the 120 rays of 16 sensors, and on 18 of the 66 of 12 sensors. It also happens with 24 sensors on 16 by 16 (ray 54, `smoothing` of 0.5, a cell of 2.97).
- The limits in NOTES.md allow this, but README.md only warns of missed errors with a dozen directions or fewer, and never says that a new reading has to replace the old one.

### Gaps for the owner to decide
These all follow the written rules, but each could hurt a user.
1. **A ray that's rightly confirmed may be far from matched, and not be named.** Take 12 sensors on 12 by 12, an upper bound of 1,000, and 100 in the cell at column 1, row 1. Only ray 35 crosses it, and is set aside. Once it's confirmed, as README.md advises, the first pass is returned. The cell reads 9.5, four sound cells read 2.9 to 3.7, and the ray is predicted at 0.57 against its total of 1.47. With `withheld_share` of 0 the cell reads 73.
2. **Confirming all the good rays hides a bad one, which then chooses the pass.** Take the rotten trunk with 16 sensors on 20 by 20 and `smoothing` of 0.5, and double each total in turn. With none confirmed, 106 of the 120 are named. With the other 119 confirmed, none is, and 75 return the first pass. For ray 64, the rot of 1.5 then reads 1.01 in place of 1.37.
3. **With two directions, faint noise in the air can remove the object.** Take 32 by 32 from (-1, -1) to (1, 1), bounds of 0 and 10, and a ray along the middle of each row and column. Columns 8 to 23 of rows 15 to 17 are 1, and the rest is 0. If the rays that miss read 0, three rays are set aside. If they read 0.000001, all 19 that cross the plate are, and its 48 cells are unknown. They're named. I didn't see this with three directions or more.
4. **Bad totals spoil a picture with no ray named, as README.md warns.** On a sound trunk with 12 sensors on 12 by 12, sensor 3 reading 0 with a lower bound of 0 puts 60 cells off by more than 0.1. Reading 9999 with bounds of 0 and none above, it spoils all 132. On 20 by 20 with those bounds and `max_refits: 0`, ray 20 times 1,000 gives a cell of 600.

### Tried, with nothing found
- The crossings of 30,000 rays against exact fractions, with borders, corners, thin cells and map coordinates.
- 12,000 trunks with one wild total, and 4,000 with a dead sensor too, over a range of noise, smoothing and confirmed rays. The second set gave the same results with 50 refits and a trillion.
- Other units, negated values, no rays, a ray with no length, equal bounds, and rays that miss the grid.
- Time with equal, zero and heavy-tailed totals on 128 by 128, 200,000 copies of one ray, a strip of 200,000 cells, 24 sensors on 1,000 by 1,000, and 330,000 entries in `confirmed`. None took over 5 s.
- The demo, and the last column of README.md's table on smoothing.

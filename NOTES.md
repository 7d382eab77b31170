# Notes

## Open questions about the spec
- **Is a known cell that no ray crosses known or unknown?** The spec says both. It's reported as known, with the user's value, and its coverage shows that no ray crossed it.
- **Which cell gets a ray that runs along a border?** The spec only says that it's counted once. The two cells get half each, so a mirrored survey has mirrored lengths. On the grid's outer edge, the one cell gets all of it.
- **What if no ray can be withheld?** Then no pass predicts better than another. The last pass is returned, and the result shows that nothing was withheld.
- **Can "anything already known" be a range for one cell?** It's taken to mean exact values. One pair of bounds covers all the other cells.
- **Can a grid have three dimensions?** The spec speaks of a picture, so it has two.

## Rules that must always hold
1. A cell that I said I know comes back with exactly my value.
2. Every other value is within my bounds.
3. A cell that no ray crosses is reported as unknown, and is never given a guess.
4. The picture is the one from the pass that best predicted the withheld rays, and those rays had no part in making it.
5. Each stretch of a ray inside the grid is counted once, even along a border or through a corner.
6. A ray that's far out of line with the rest is named, and rays that agree on a small flaw aren't blamed for it.

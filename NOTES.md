# Notes

## Open questions
None.

## Rules that must always hold
1. Every resident is counted in exactly one village. So a cell's parts add up to its population, and the urban, fringe and rural totals add up to the whole population.
2. By area, a sliver never gets a resident. Each other share's part is less than one resident from its exact proportion among the shares that aren't slivers.
3. `least_share_percent` never changes the split of a cell that has no sliver. At 0, or left out, no share is a sliver.
4. If every boundary runs along cell edges, both settings of `cut_cells` give the same tables.
5. A village that is urban by connection has a chain of neighbors that leads to a qualifying center.
6. A chain crosses only the gaps that the thresholds permit, and none that is too wide. It passes an uninhabited cell that is marked as a gap only by bridging it in that way.
7. The order of the input never changes a label.
8. Listing or leaving out a cell that has no residents, no building and no gap never changes a label in a year that's accepted both ways.
9. Redrawing boundaries is never reported as growth, and growth is never blamed on boundaries. So under either setting of `cut_cells`, an unchanged grid shows no growth, and unchanged boundaries show no change by boundaries. README.md says what the input can't tell about land on or beyond the township's edge.
10. A grid of two or more cells is never accepted from its files with a `cell_size` below its true one.
11. No year is accepted from its files with a village that lies on no listed cell.
12. A warning never changes a table or an exit code.

## Other rules
### Boundaries and shares
- A midpoint that is exactly on a boundary goes to the village on its east, or on its north if the boundary runs from west to east. Boundaries are rounded to the millimeter first. The same goes for the midpoints of a cell's small squares.
- A sliver is measured against the whole cell, however little of the cell the township has. A village's separate pieces of one cell are one share.
- By area, a square that is in three villages counts once toward a cell's overlap, and one that is in two pieces of the same village isn't an overlap.

### Links and labels
- People who live in a bridged gap aren't connected.
- A center may span a bridged gap.
- In a survey that the library's caller builds, a kind of gap that `gap_meters` doesn't list is never bridged.
- A chain may pass through any village, whatever its label, and over built-up land that is in none.
- A village's chain is the one with the fewest links to any cell where it has residents. Ties go by position on the map.
- A threshold of 0% connected still takes one connected resident.

### Reports
- Villages are listed in the order of their ids, as text. A cell of CSV that a spreadsheet would run as a formula gets a `'` before it.
- `explain` rounds the percentage of connected residents down to two places, or to six if two would put it below a threshold that it meets.
- By area, when shares tie for a cell's name in `explain`, the first id gets it. The line about the center always goes by the largest share, even if the chain ends on that cell.
- By midpoint, `cuts` lists a cell whose midpoint is in a village too thin to have a share, even if another village's share is 100%.

### Comparisons
- Two years' villages are matched by id. One that is in only one year began or ended by "boundaries".
- By area, if a gained cell that wasn't a gap is left out of the later grid, its clearing is "growth" and the loss of its residents is "boundaries", just as if it were listed with zeros.
- A village may lie on no listed cell in a comparison's inner steps.

### Refusals and warnings
- A year is refused for a cell or a village that is listed twice, cells that don't line up, a village that lacks a boundary or a farm share, an unknown setting, or a `fringe_percent` above `urban_percent`. A boundary that is empty, or is only points and straight lines, counts as lacking.
- A command gives only its first refusal, and no warnings with it. It checks the earlier year's files and then its overlaps and residents, and does the same for the later year. Then come an unknown id and the refusals of a comparison, in the order that README.md lists them. Last comes a village on no listed cell, the earlier year's first.
- If both `cut_cells` and `least_share_percent` differ between two years, the refusal names both.
- Of several new kinds of gap, the refusal names the first in the order of text. For this and for a warning about its width, a grid uses a kind if any cell is marked with it, even an inhabited one.
- Of several gaps that are left out, the refusal names the first from south to north, then west to east. Any marked cell counts, even one that is inhabited, is of a forbidden kind, or is outside the township in both years.
- Of several villages that lie on no listed cell, the refusal names the first in the order of ids.
- A warning that can't be written is dropped.

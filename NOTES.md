# Notes

## Open questions
None.

## Rules that must always hold
1. Every resident is counted in exactly one village.
2. The urban, fringe and rural totals add up to the whole population.
3. A village that is urban by connection has a chain of neighbors that leads to a qualifying center.
4. A chain crosses only the gaps that the thresholds permit, and none that is too wide.
5. The order of the input never changes a label.
6. Redrawing boundaries is never reported as growth, and growth is never blamed on boundaries. Decisions 3, 6 and 7 say what the input can't tell.
7. A grid of two or more cells is never accepted from its files with a `cell_size` below its true one.
8. No chain passes through an uninhabited cell that is marked as a gap, except by bridging it within its permitted width.
9. Listing or leaving out a cell that has no residents, no building and no gap never changes a label in a year that's accepted both ways.
10. A cell's parts add up to its population, and by area each is less than one resident from its exact proportion. That is taken among the shares that aren't slivers, and is 0 for a sliver.
11. If every boundary runs along cell edges, both settings of `cut_cells` give the same tables.
12. Under either setting, an unchanged grid shows no growth, and unchanged boundaries show no change by boundaries.
13. With `least_share_percent` at 0 or left out, no share is a sliver, and every table is what it was before there was such a setting.
14. `least_share_percent` never changes the split of a cell that has no sliver.
15. A warning never changes a table or an exit code.
16. No year is accepted from its files with a village that lies on no listed cell.
17. A sliver never gets a resident.

## Other rules
The owner has decided these, which keep the numbers that they had as questions. README.md gives their limits.

- Decision 1: A qualifying center is a linked group of dense built-up cells with enough residents.
- Decision 2: A well-connected village that mostly farms is fringe, and a large one that hardly farms is urban even with no connection.
- Decision 3: `cut_cells` says who gets a cell that a boundary cuts: the village that holds its midpoint, or all that have a share of its area. By area, a cell is gained or given up only if the township's share rises from nothing, falls to nothing, or moves by more than 10% of the cell. In any other cell, a change of residents is "growth".
- Decision 4: A center outside the township counts only if the villages around it are supplied too.
- Decision 5: A change in a farm share is "work", even if the village was redrawn.
- Decision 6: The residents of land that is gained or given up count as "boundaries". Building or clearing there is "growth", if the grid lists that land.
- Decision 7: Land that is outside in both years, and listed in only one, is empty in the other. But the later year can't leave out a gap.
- Decision 10: Gaps are measured in whole cells.
- Decision 12: The tables are plain UTF-8, with ids as given.
- Decision 13: A cell's largest share is never a sliver, and nor is one that ties with it.

The rest:

- A midpoint that is exactly on a boundary goes to the village on its east, or on its north if the boundary runs from west to east. Boundaries are rounded to the millimeter first. The same goes for the midpoints of a cell's small squares.
- A share that isn't a cell's largest is a sliver if it's below `least_share_percent` of the whole cell, however little of the cell the township has. A village's separate pieces of one cell are one share.
- A sliver gets no residents and gives no chain. It still counts toward an overlap and the township's share, and `cuts` lists it.
- By area, the residents left over by rounding down go one each to the villages with the largest fractions. Ties go to the first id.
- By area, a square that is in three villages counts once toward a cell's overlap, and one that is in two parts of the same village isn't an overlap.
- By area, `explain` names a cell for the village with the largest share, ties to the first id, but the chain's last cell for the village being explained. The line about the center always goes by the largest share, even if the chain ends on that cell.
- By midpoint, `cuts` lists a cell whose midpoint is in a village too thin to have a share, even if another village's share is 100%.
- Cells that only touch at a corner aren't linked.
- A gap of several kinds is bridged if each kind is within its own width, so the widths add up.
- People who live in a bridged gap aren't connected.
- Land that the grid doesn't list is never bridged, and nor is a cell with a blank `gap`.
- A center may span a bridged gap.
- A chain may pass through any village, whatever its label, and over built-up land that is in none.
- A village's chain is the one with the fewest links to any cell where it has residents. Ties go by position on the map.
- `explain` rounds the connected share down to two places, or to six if two would put it below a threshold that it meets.
- A threshold of 0% connected still takes one connected resident.
- All of a village's residents count toward its class, whether or not they're connected.
- The command refuses a kind of gap that `gap_meters` doesn't list, in case it's misspelled. A width of 0 forbids a kind. In the library, a kind that isn't listed is never bridged.
- Also refused: a cell or a village that is listed twice, cells that don't line up, a village that lacks a boundary or a farm share, an unknown setting, a `fringe_percent` above `urban_percent`, and a `least_share_percent` that isn't from 0 to 25, or is above 0 by midpoint.
- A boundary that is empty, or is only points and straight lines, counts as lacking.
- Villages are listed in the order of their ids, as text. A cell of CSV that a spreadsheet would run as a formula gets a `'` before it.
- Two years' villages are matched by id. One that is in only one year began or ended by "boundaries".
- "Growth" is any change in the grid, including decline. On land that is gained or given up, two things count as "boundaries" instead: its residents, and any cell that the grid doesn't list in the year when it's outside. By area, that's the year of the township's smaller share.
- By area, if a gained cell that wasn't a gap is left out of the later grid, its clearing is "growth" and the loss of its residents is "boundaries", just as if it were listed with zeros.
- Two years can't be compared if their `cut_cells` or `least_share_percent` differ, if their cells differ in size or don't line up, or if the earlier boundaries overlap on a cell that the later grid adds. If both settings differ, the command names both.
- A comparison that is refused for several new kinds of gap names the first, in the order of text. For this and for a warning about its width, a grid uses a kind if any cell is marked with it, even an inhabited one.
- A comparison that is refused for several gaps that are left out names the first from south to north, then west to east. Any marked cell counts, even one that is inhabited, is of a forbidden kind, or is outside the township in both years.
- A command that is refused prints its refusal alone, with no warnings. A warning that can't be written is dropped.
- Of several villages that lie on no listed cell, the refusal names the first, in the order of ids. A comparison's inner steps may have such a village.
- A command makes every other refusal first, in either year, then that of a gap that's left out, and last that of a village on no listed cell, the earlier year's first.

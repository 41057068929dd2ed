# Notes

## Open questions
SPEC.md is a brief, so these were decided here. The owner should check them against the official rules.

1. **What is a qualifying center?** Here it's a connected group of dense built-up cells with enough residents. Some official rules name the seat of government instead.
2. **How do connection and work combine?** Here a well-connected village that mostly farms is fringe, and a large village that hardly farms is urban even with no connection.
3. **Who gets a cell that a boundary cuts?** Here the village that holds the cell's midpoint gets all of its residents. A village that is smaller than a cell may get none.
4. **May a center lie outside the township?** Only if the villages around it are supplied too, and then they are in the totals, since a resident outside every village is refused.
5. **Is a redrawn village's new farm share due to the redrawing?** The input can't tell, so a change in the share is reported as a cause of its own, "work".

## Rules that must always hold
1. Every resident is counted in exactly one village.
2. The urban, fringe and rural totals add up to the whole population.
3. A village that is urban by connection has a chain of neighbors that leads to a qualifying center.
4. A chain crosses only the gaps that the thresholds permit, and none that is too wide.
5. The order of the input never changes a label.
6. Redrawing boundaries is never reported as growth, and growth is never blamed on boundaries.

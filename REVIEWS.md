# Reviews
The owner has since settled gaps 1 and 9 to 12 below. README.md has the rules and their limits.

## 2027-01-08, at e97b580
**No bug found.**

### What was tried
- The built command against a model written for this review, on about 12,000 random years and 5,800
  comparisons: labels, counts, `cuts`, the length of a chain, causes and refusals. They had both
  settings of `cut_cells`, slivers, slanted edges through midpoints, overlaps, land gained and given
  up, and coordinates near the limits. Every answer agreed.
- About 120 odd files: byte-order marks, line endings, empty, doubled or cut short, misspelled and
  repeated columns and keys, odd numbers, ids and names, and the edges of `least_share_percent`.
  Also linked folders and files, and a full disk.
- The library from a new project, with ties, shares on and just below the setting, empty rings, and
  cells of 0 to 4,294,967,295 residents.
- A million cells, with a boundary of 300,000 points, with 19,600 holes, and with 62,500 villages.
  The slowest `classify` took 3.3 s, and the slowest `compare` 22 s, in under 800 MB.

### For the owner to decide
Each of these follows README.md and NOTES.md, but can mislead with no warning. All were seen, and
the most serious come first. Cells are 100 m, and years go by area.

1. **A stray boundary can still make a village urban, in a cell that has only slivers** (question 13).
   At a `least_share_percent` of 25, a connected cell on the township's edge has 200 residents. Market
   Town holds 20% of it, and Reed Marsh, which has no houses, strays in by 2%. Reed Marsh gets 18
   residents and is urban, which is what the ticket set out to stop. If Market Town holds 25%, Reed
   Marsh gets nobody and is rural. So a higher setting protects fewer cells on the edge. Giving such a
   cell to its largest share would settle this case. It wouldn't help where the stray 2% is the only
   share: there, at a setting of 5, Reed Marsh got all 1,000 residents. Should that be refused?
2. **A high setting moves many real residents.** At 25, shares of 24%, 24%, 24% and 28% split 1,000
   residents as 0, 0, 0 and 1,000. A village that is a 40 m strip along the line between two cells goes
   from 380 residents and urban to nobody and rural. By midpoint it gets nobody too.
3. **On the township's edge, growth and boundaries can be swapped** (decision 3).
   - A village's share of an edge cell goes from 89% to 100% in the year that 500 people move into new
     houses there. Its rise to urban and all 500 are put down to boundaries. From 90%, they're growth.
   - A share that goes from 50% to 60% takes in 100 people who already lived there. That is growth.
   - The township gives up a cell's empty south half, and gains its north half, where 100 people
     already lived. Its share is still 50%, so that is growth too. README.md's limit on shifts within
     10% of a cell doesn't warn of this one, in which the whole cell changed hands.
4. **A grid.csv that has lost its last lines is accepted,** since empty land can be left out. Without
   its last four, sample/2025 has 540 fewer residents, and Kiln Works falls from urban to rural. The
   input has no expected population to check against.
5. **An overlap of up to 10% of a cell passes.** A 30 m square village that lies wholly inside another,
   whose boundary lacks the hole, gets 83 of the cell's 1,000 residents and is urban.
6. **A label can rise by "growth" when nothing was built.** Each of these took a village from rural to
   urban: listing built-up land outside the township in the later year only (decision 7), giving zeros
   to outside land that is later gained, and renaming half of a 200 m river as a canal when each may
   be bridged for 100 m.
7. **One resident opens a forbidden road.** A paved `motorway` cell with one resident links the village
   beyond it, though its width is 0. `explain` doesn't say that the chain crosses a motorway.
8. **A merger can lower a label by "work"** (decision 5). A town with a farm share of 5% takes in a
   village with 80%, for 40% in all. It's reported as `work: urban > fringe`.

## 2027-01-08, at ae9b553
**No bug found.** This review looked where the one above didn't.

### What was tried
- 17,910 runs of `explain` on 4,000 random years, against a new model of centers and links: the
  counts, the printed share, the center, and each link with its widths. Also `totals`, and
  `compare --totals` against the villages' rows on 2,000 pairs. Every answer agreed.
- The command as it was before the ticket (c782cb5), on 1,328 pairs of years with no
  `least_share_percent`. All five commands printed the same.
- The command line: odd folder names, `-`, a closed output, a named pipe, one year inside another, and
  the output of `classify` used as farm_shares.csv. Also long ids, and numbers spelled in other ways.
- A chain of half a million links (1 s), 10,000 villages tied in one cell, and boundaries made of
  250,000 separate squares. The slowest was 31 s, to compare a million scattered 1 m cells by area.

### For the owner to decide
These add to the eight above. All were seen, each exits with 0 and no warning, and the most serious
come first.

9. **Leaving out a river's cells cuts off the villages beyond it.** README.md says that empty land can
   be left out, and only NOTES.md says that unlisted land is never bridged. Drop the six river rows of
   sample/2025, which have no residents and no building, and Eastbank falls from urban to rural, and
   Willow Ford and Millbrook from fringe to rural. `compare` puts all three down to growth.
10. **By area, a village whose shape is wrong can lose everyone to its neighbor.** In a 500 m cell of
    1,000 residents, a 300 m square hamlet fills a hole in the town. It gets 360 and is urban. It gets
    nobody and is rural if its boundary alone is in longitude and latitude, if its ring is listed twice,
    or if it has collapsed to a bent line with no area. A straight line is refused, and by midpoint so
    were the other three. Should a village that has no share of any listed cell be refused?
11. **Shares written as fractions are taken as percentages.** With 0.9 for 90 throughout the sample's
    grid, there's no center, and three villages fall to rural. No report says that no center was found.
    With 0.42 for 42 throughout its farm shares, Millbrook rises from fringe to urban.
12. **A permitted width below `cell_size` permits nothing** (decision 10). With 500 m cells and
    `"river": 200`, a village that is one river cell from the center is rural, however narrow the
    river. At 500 it's urban. The settings are accepted, though that width can never apply.
13. **A street that runs diagonally isn't linked,** since corners don't count. Three built-up cells of
    100 residents each are urban in a row from the center, and rural on a diagonal from it. Only
    NOTES.md gives this outright.
14. **A farm_shares.csv that is cut short in its last number is accepted,** much as in 4. If the sample's
    ends in `104,4` for `104,42`, Millbrook rises from fringe to urban.
15. **By area, a grid whose x and y are midpoints, and not corners, is accepted.** In the sample,
    Eastbank goes from 200 residents to 310, and Millbrook from 80 to 40. By midpoint it was refused.

# Urban or Rural Villages

Each year, a township's statistical station must label its villages as urban, fringe or rural for the
census tables. This program does that from a grid of population and built-up land, the villages'
boundaries, how many of their workers farm, and the official thresholds. It gives the reason for each
label. Given two years, it says which changes came from growth and which from redrawn boundaries. It
is a library, with a small command that drives it.

It's proved that every resident is counted in exactly one village, that the classes add up to the
whole population, and that a village which is urban because it's joined to a town has an unbroken
chain of neighbors to show for it. Reading the files, measuring the boundaries and printing the
reports are only tested. "What's proved" and "What's only tested", below, give the details.

## Labeling a year
The folder sample/ has two years of a made-up township. From the top of this project, build the
command and label the first year:

    stet build
    tmp/main classify sample/2025

That prints a row for each village, as CSV:

    id,name,label,reason,residents,connected,farm_percent
    101,Market Town,urban,connected,1860,1840,4
    102,Eastbank,urban,connected,200,180,18.5
    103,Willow Ford,fringe,partly_connected,200,60,25
    104,Millbrook,fringe,connected_but_farming,80,60,42
    105,Stone Ridge,rural,not_connected,80,0,71
    106,Kiln Works,urban,standalone,750,0,6
    107,Reed Marsh,rural,not_connected,20,0,45

`connected` is how many of the village's residents live on built-up land that is joined to a town's
center. `farm_percent` is its **farm share**, which is the percentage of its workers who farm. "How a
village gets its label" explains each reason.

These are the other commands:

| Command | What it prints |
|-|-|
| `tmp/main totals sample/2025` | It adds up the villages with each label, and all their residents. |
| `tmp/main explain sample/2025 103` | It says why one village has its label, and how it's joined to a center. |
| `tmp/main cuts sample/2025` | It shows who is counted where in the cells that boundaries cut. The sample has none. |
| `tmp/main compare sample/2025 sample/2026` | It lists each village's changes, with their causes. |
| `tmp/main compare sample/2025 sample/2026 --totals` | It lists each label's change of residents, by cause. |

The command exits with 1 if it refuses the input, 2 for a wrong command line or a file that it can't
read, and 3 if its output was lost.

## The input
A year is a folder of four UTF-8 files. The land is divided into a grid of square **cells**. A cell
may be marked as a **gap**, which is something that interrupts built-up land, such as a river.

| File | What it holds |
|-|-|
| grid.csv | It has a row for each cell, with the columns `x,y,population,built_up_percent,gap`. x and y are the cell's south-west corner, in whole meters. `gap` is blank, or a kind of gap such as `river`. |
| boundaries.geojson | It has a Polygon or MultiPolygon feature for each village, with the properties `id` and `name`. |
| farm_shares.csv | It has a row for each village, with the columns `id,farm_percent`. |
| settings.json | It has `cell_size`, which is a cell's side in meters, and the `thresholds` of the next section. The sample's aren't official. It may also have the two settings under "Cells that a boundary cuts". |

All coordinates are meters in one map projection, and not longitude and latitude. Every percentage is
from 0 to 100, with up to six decimal places. Empty land can be left out of the grid, but gaps must be
listed, since unlisted land is never bridged. The files can't be links that lead out of their folder.

## How a village gets its label
The names in this section are those of the `thresholds`. A value that is exactly on one meets it.

- A cell is **built-up** if at least `built_up_percent` of it is. But one with no residents isn't
  if it has no building, even at a threshold of 0, or if it's marked as a gap, however paved it is.
- Built-up cells are **linked** if they have a side in common, or face each other along a row or a
  column with only gaps between them, which are then **bridged**. `gap_meters` gives the greatest
  width of each kind, and 0 forbids a kind. Gaps are measured in whole cells, so a width below
  `cell_size` bridges nothing.
- A **center** is a group of linked cells that each have `center_density` residents per square
  kilometer, and together have `center_population`.
- A **settlement** is all that can be reached from a center by links. Its residents are **connected**.
- A village's **chain** is the series of links from a center to some of its residents.

The first row that applies gives a village its label:

| Reason | Label | When |
|-|-|-|
| no_residents | rural | It has no residents. |
| connected | urban | `urban_percent` of them are connected, and its farm share is at most `urban_farm_percent`. |
| standalone | urban | It has `standalone_population` residents, and its farm share is at most `standalone_farm_percent`. |
| connected_but_farming | fringe | `urban_percent` of them are connected. |
| partly_connected | fringe | `fringe_percent` of them are connected. |
| barely_connected | rural | Some are connected. |
| not_connected | rural | None are. |

`explain` compares a village with these thresholds, and ends with its chain:

    Center: 1600 residents around (500000, 3400100), in Market Town (101)
    Chain: Market Town (101) > Eastbank (102) > Willow Ford (103)
      (500100, 3400100)  Market Town (101)  in the center
      (500200, 3400100)  Market Town (101)
      (500500, 3400100)  Eastbank (102)     across 200 m of river
      (500600, 3400100)  Eastbank (102)
      (500800, 3400100)  Willow Ford (103)  across 100 m of railway

## Cells that a boundary cuts
The setting `cut_cells` says who gets the residents of a cell that lies in several villages. It's
`"midpoint"` or `"area"`, and `"midpoint"` if it's left out.

**By midpoint,** a cell belongs to the village that holds its **midpoint**, which is the point in the
very middle of it.

**By area,** a cell is measured as 100 by 100 small squares. A village's **share** of the cell is the
percentage of them whose midpoints it holds, and the township's is the percentage that any village
holds.

- All of the cell's residents go to the villages with a share, in proportion. Each village's **part**
  is rounded down, and the residents left over go to the largest fractions, with ties to the first id
  in the order of text.
- A cell is still built-up, dense and linked as a whole. A village's part of a cell in a settlement is
  connected, but a share that gets no residents gives no chain.
- `explain` names a cell for its largest share, and a chain's last cell for the village it explains.

A boundary that is drawn slightly off can give a village a few of a town's residents, and so decide
its label. The setting `least_share_percent` prevents that. A share is a **sliver** if it's below that
percentage and another village has more of the cell. The setting is from 0 to 25, and 0 if it's left
out. By midpoint it must be 0.

- A sliver gets none of the cell's residents, and so gives no chain. The other shares split them. With
  the setting at 5, shares of 60%, 36% and 4% split 101 residents as 63, 38 and 0.
- So a cell's largest share is never a sliver, nor is one that ties with it, and nobody goes
  uncounted. With the setting at 25, shares of 10%, 3% and 10% split 101 residents as 51, 0 and 50.
- A sliver still counts toward an overlap and the township's share, and `cuts` still lists it.

By midpoint or by area, `cuts` prints `x,y,population,id,name,area_percent,residents` for each
village with a share or residents in an inhabited cell, unless one village holds that cell whole and alone.

## Comparing two years
`compare` starts from the earlier year, and brings in the later year's inputs in four steps. Each
step is a cause of change:

1. **Growth** is the later grid. It covers any change there, including decline.
2. **Boundaries** are the later boundaries.
3. **Work** is the later farm shares, even for a village that was redrawn.
4. **Thresholds** are the later thresholds.

It reports each step that moves a label, even if a later one moves it back. A change that needs two
of them is put down to the later one. If the township's outer edge has moved, see "Land that the
township gains or gives up".

## Refusals and warnings
A refusal says what is wrong, and prints no table. Besides a file that is malformed, a year is
refused in these cases:

- The grid uses a kind of gap that `gap_meters` doesn't list, since it may be misspelled.
- A grid of two or more cells would line up at a size above `cell_size`, which is when every distance
  between their corners is a multiple of that size. This may refuse a tiny, sparse grid that is right.
  Listing one empty cell beside another cures it.
- Villages **overlap**. By midpoint, that's when two hold the midpoint of a listed cell. By area, it's
  when more than 10% of a listed cell is in two or more.
- A cell has residents, but no village holds its midpoint or, by area, has a share of it.
- A village has neither a share nor the midpoint of any listed cell, under either setting of
  `cut_cells`, since its boundary is probably broken. A sliver is enough. If the village is really
  empty, list one of its cells.

A comparison is also refused in these cases:

- The years' `cut_cells` or `least_share_percent` differ, or their cells differ in size or don't line
  up.
- The later grid uses a kind of gap that only the later settings name. Add it to the earlier settings,
  with 0 if it wasn't permitted then. If it was only renamed, give it the width that its old name had,
  or the renaming will count as growth.
- The earlier boundaries overlap on a cell that the later grid adds.
- The earlier grid marks a cell as a gap and the later grid leaves it out, unless the township gives
  up that cell. List it, with a blank `gap` if the gap is gone.

Some input looks like a slip, but may be true. A command that accepts it prints a line on standard
error for each of these, with the year's folder. They come in this order, the earlier year's first,
and never change a table or an exit code.

- **Values look like fractions,** such as 0.9 for 90, because a group's largest is above 0 and
  at most 1. The groups are the grid's `built_up_percent` values, the farm shares, and the five
  `thresholds` that are percentages.
- **A permitted width can never apply,** because it's above 0 and below `cell_size`. There's one
  for each such kind of gap that the grid uses, in the order of text.

## Limits
Some mistakes in the input aren't noticed:

- A grid.csv or farm_shares.csv that is cut short can be accepted. Check `totals` against the known
  population, and the last farm share against its source.
- By area, a grid whose x and y are midpoints, and not corners, can be accepted, and puts residents in
  the wrong villages.
- A gap that a single year, or only the earlier year, leaves out can't be noticed. It cuts off the
  villages beyond it, and listing it in the later year then counts as **growth**.
- A broken boundary isn't noticed if any of it still has a share or the midpoint of a listed cell.
- By area, an overlap within 10% of a cell passes unnoticed.

The rules can give a label that surprises you:

- Cells that touch only at a corner aren't linked, so a diagonal street can be cut off.
- A marked cell that has residents and is built-up isn't a gap, so one resident opens a way over a
  forbidden road.
- By midpoint, a village that is smaller than a cell may get nobody, and is then rural.
- By area, residents are assumed to be evenly spread over a cell. A cell on the township's edge must
  count only the township's residents, since all of them are shared out.
- People who really live on a sliver are counted in a neighboring village. So a village that has
  nothing but slivers may get nobody, and is then rural.
- A stray boundary that is alone in a cell, or has its largest share, still gets all its residents.
- A center is found by its density and residents. A seat of government isn't one for that alone.
- Connection alone doesn't make a farming village urban, and a standalone one has no chain to show
  unless some of its residents are connected.
- A center outside the township counts only if the villages around it are supplied too, and then
  they're in the totals.

A comparison can name the wrong cause:

- By area, a shift of the township's edge within 10% of a cell passes unnoticed. So if such a shift
  takes in houses, their residents count as **growth**.
- By area, if the township gives up one half of a cell and gains the other, its share is unchanged, so
  a change of residents there counts as **growth**.
- Each kind of gap is bridged within its own width, so the widths add up. Renaming only part of a gap
  can therefore count as **growth**.
- The input can't tell why a farm share changed. So a merger with a farming village can lower a label
  by **work**, though nobody changed jobs.
- A grid that is clipped to the township must leave the outside cells out, and not give them zeros.
  One that is cut to a box around it can show false **growth** when a new boundary enlarges the box.

The tables are plain UTF-8, with ids as given. Excel may garble names that aren't ASCII, and alter ids
that are long or begin with 0.

A million cells take about a second to classify, or two by area. That grows with the boundaries'
length, to half a minute if 2,500 villages each run the whole way from south to north.

## Land that the township gains or gives up
Where the township gains or gives up land, one of the two surveys knows less about it:

- Its residents come and go by **boundaries**, since nobody is counted outside the township. So does
  a center that needs them, or a link through a cell that is only built-up with them.
- Building on it or clearing it is **growth**, if the grid lists it in the year when it's outside.
  So list such land, even if it's bare. If it's left out, nothing says what was there, and all that
  it connects is put down to **boundaries**.
- A cell that is listed is believed. Leave out land that wasn't surveyed, and don't give it zeros.

By area, a cell is gained if the township's share rises from nothing, or by more than 10% of the cell,
and given up if it falls to nothing, or by more than that. It's taken to be outside in the year of its
smaller share. In any other cell, a change of residents is **growth**, split by the earlier
boundaries, and a change of shares is **boundaries**.

Land that is outside the township in both years, and is listed in only one, is taken to be empty in
the other. That counts as **growth** even if nothing was built or cleared, so list the same such land
in both.

NOTES.md has the rules that are finer still, such as how ties are broken and which of several
refusals is given.

## The library
Add it to a project with `stet add DIR census/urban_rural`, where DIR is this folder.
urban_rural.stet lists all that it offers, and none of it touches files. Get a `Survey` from `parse`,
which takes the four files' text, or build one as below. Only `parse` refuses a `cell_size` that looks
too small, or a village that lies on no listed cell, though it leaves such a village's survey to
`classify` if that will refuse it. Pass the survey to `classify`, and pass two results to `compare`.
`warnings` takes a result, and returns each warning's file and message.

`cut_cells` and `least_share_percent` belong to the grid, as in `Grid.new(100, cells, :area, 5)`.
Passing a least share above 0 with `:midpoint` is the caller's mistake, and panics, while `parse`
fails with an `InputError`. `cuts` takes a result and returns the rows of that command, and the
result's `parts` has every cell's split. `compare` fails with `different_cells` if the years differ in
either setting, or if the later one leaves out a gap. `explain_refusal` takes that failure and the two
results, and names the setting, or the cell and its kind.

```stet
import census/urban_rural {
  Cell, Grid, Point, Polygon, Position, Survey, Thresholds, Village, Villages,
}

fn main() {
  cells: List<Cell> = [
    Cell { corner: Position { x: 0, y: 0 }, population: 1500, built_up: 90 },
    Cell { corner: Position { x: 100, y: 0 }, population: 40, built_up: 60 },
  ]

  // A boundary's points are in millimeters.
  outline = [(0, 0), (200, 0), (200, 100), (0, 100)][..]
    .map(((x, y)) => Point { x: x * 1000, y: y * 1000 })
  elm = Village { id: "1", name: "Elm", farm_percent: 12, boundary: [Polygon { rings: [outline] }] }
  thresholds = Thresholds {
    built_up_percent: 50,
    gap_meters: Map.of_pairs([("river", 200)]),
    center_density: 30_000,
    center_population: 1500,
    urban_percent: 60,
    urban_farm_percent: 30,
    fringe_percent: 20,
    standalone_population: 700,
    standalone_farm_percent: 10,
  }

  survey = Survey { grid: Grid.new(100, cells), villages: Villages.new([elm]), thresholds }
  classified = urban_rural.classify(survey)
  for index, village in classified.villages.all {
    Console.print("{village.name} is {classified.label(index).name}")
    if classified.chain(index) is some(chain) {
      Console.print("  {chain.links.size} links from a center")
    }
  }
}
```

## What's proved
These hold whenever the library accepts its input and returns an answer. Apart from the rule under
Input, they don't cover reading the files or printing the reports.

Measuring the map is only tested: which cells a boundary holds, each village's and the township's
share of a cell, and the limit on overlaps. The rules below take those as they were measured.

**Input**
- A grid of two or more cells that was read from its files lines up at no size above `cell_size`, so
  that is never below its true size. That the refusal names the right size is only tested.

**Counts**
- Every resident of the grid is counted in exactly one village: a cell's parts add up to its
  population, and a village's residents are the sum of its parts.
- By midpoint, a cell's residents all go to the one village that holds its midpoint.
- By area, a sliver never gets a resident. A cell's largest share isn't one, however small it is.
- By area, each part is less than one resident from its exact proportion among the shares that split
  the cell. Who gets those left over, and that no village gets two parts of a cell, are only tested.
- `least_share_percent` never changes the split of a cell that has no sliver, and at 0 no share is a
  sliver. That the setting changes nothing else is only tested.
- No village has an empty boundary. Telling an empty one from a thin one is only tested.
- A village's connected count is just its parts of the cells inside a settlement, so it's never
  more than its residents.
- Each class's total is the number and the residents of the villages with that label. The three add
  up to the whole population, and to the number of villages.

**Settlements and labels**
- A settlement holds its center and every cell that links lead to from there, and each of its cells
  has a chain. Each center that was found qualifies. That none is missed is only tested.
- A village has a chain exactly when some of its residents are connected, as they are if it's urban by
  connection or fringe. The chain leads unbroken from a qualifying center to a cell where some of
  them live. Each link runs straight, ends on built-up land, and crosses only permitted kinds of gap,
  within their widths.
- A chain passes a marked cell that has no residents only by bridging it in that way. It never
  passes an unmarked cell that has no residents and no building.
- An empty village is rural. One with nobody connected is rural unless it's standalone. With the
  same residents, having more of them connected or fewer farming never lowers a label. That's proved
  of the labeling rule. That it's given each village's own counts and farm share is only tested.
- The percentage of connected residents that's worked out for `explain` meets just the thresholds
  that the true percentage meets.
- Cells or villages that are given in another order make an identical grid or list of villages, which
  is all that labeling and comparing see of them.

**Two years**
- Each village of either year is reported, starting and ending with its own years' labels and counts.
- Years are compared only if they have the same `cut_cells` and `least_share_percent`.
- A comparison is refused if the later grid uses a kind of gap that only the later settings name.
  Which kind the refusal names is only tested.
- A comparison is refused if the later grid leaves out a gap of the earlier one that the township
  doesn't give up. Which cell the refusal names is only tested.
- If the grid is the same, no change is put down to growth, however the villages are redrawn. That
  still holds if the grids differ only in the residents of cells that were gained or given up. By
  area, a small shift of the township's edge doesn't count as that (see Limits).
- If the villages' ids and boundaries are the same, no change is put down to boundaries.
- If the grid and the boundaries both change, but the township gains and gives up no listed cell,
  growth is exactly what the later grid would have done alone.
- The grid that is made for measuring growth has the later year's building on every cell that both
  years list. It has their later residents too, but the earlier ones where a cell was gained or given
  up. The causes that are then reported for such a year are only tested.

## What's only tested
Random townships are compared with a plain model. They vary in cell size, position, `cut_cells`,
`least_share_percent` and every threshold, and their villages have slanted edges, holes and separate
parts. These things are only tested:

- That valid input is accepted, that each cell's village and every center are found, that chains are
  the shortest, and that labels and reasons follow the table.
- That a year's files are refused if a village lies on no listed cell, which is checked on every call.
- The shares and overlaps, which are compared with a visit to every square, and the rows of `cuts`.
- That midpoint and area give the same tables if every boundary runs along cell edges.
- Years in which land is gained or given up while the grid changes too, or is listed in only one of
  them. So are the steps for work and thresholds, and the list of causes that's made from the steps.
- That the order of the files' rows, columns, features and keys, of a boundary's points, or of the
  kinds of gap, changes no report, of one year or of two.
- That listing or leaving out empty land changes no label or explanation of a year that's accepted.
- Which of several refusals is given, and its words.
- Which warnings each command prints, their order, and that they change no table or exit code.
- Reading the files and writing the reports. The tables are compared with the model, and each chain
  that `explain` prints is followed over its township. The rest of `explain` is tested on examples.

A script runs each command on a million cells, and another uses the library from a new project.

The program isn't proved never to panic. Its indexes, its arithmetic and the ranges of its input are
checked at run time, wherever the compiler couldn't rule a mistake out.

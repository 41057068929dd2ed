// Explains one village's label in words, with the chain of neighbors behind it.
import printf
import unicode
import ./census { Census }
import ./grid { CutCells, Grid }
import ./labels { Headcount, Reason }
import ./links { Link }
import ./settlements { Chain }
import ./thresholds { Thresholds }
import ./units { SixPlaces }

pub fn explain(census: Census, village: Size) -> Text {
  require village < census.villages.all.size

  reason = census.reason(village)
  why = sentence(reason, census.settlements.grid.cut_cells)
  heading = "{village_name(census, village)} is {reason.label.name}: {why}."
  chain = census.chain(village).map(found => describe_chain(census, found, village))
    else "No chain leads from a qualifying center to any of its residents.\n"
  "{heading}\n\n{describe_measures(census, village)}\n{chain}"
}

table sentence(reason: Reason, cut_cells: CutCells) -> Str {
  :no_residents          | :midpoint => "no inhabited cell has its midpoint in the village"
  :no_residents          | :area     => "it gets no residents from any cell"
  :connected             | _         => "enough residents are connected, and few enough farm"
  :standalone            | _         => "it's large enough, and few enough farm, to need no connection"
  :connected_but_farming | _         => "enough residents are connected to be urban, but too many farm"
  :partly_connected      | _         => "enough residents are connected to be fringe, but not urban"
  :barely_connected      | _         => "too few residents are connected, and it isn't urban by itself"
  :not_connected         | _         => "no residents are connected, and it isn't urban by itself"
}

fn describe_measures(census: Census, village: Size) -> Text {
  count = census.count(village)
  limits = census.settlements.thresholds
  share = shown_share(count, limits).map(shown => " ({percent(shown)})") else ""
  rows: List<List<Text>> = [
    ["", "has", "urban", "urban by itself", "fringe"],
    ["residents", "{count.residents}", "", ">= {limits.standalone_population}"],
    [
      "connected",
      "{count.connected}{share}",
      ">= {percent(limits.urban_percent)}",
      "",
      ">= {percent(limits.fringe_percent)}",
    ],
    [
      "farm share",
      percent(census.villages.all[village].farm_percent),
      "<= {percent(limits.urban_farm_percent)}",
      "<= {percent(limits.standalone_farm_percent)}",
    ],
  ]
  unicode.format_table(rows, [])
}

// Returns the connected share as it's printed, or none if there are no residents.
fn shown_share(count: Headcount, limits: Thresholds) -> SixPlaces? {
  // Rounding never makes it seem to meet a threshold that it misses, or to miss one that it meets.
  claim if result is some(shown) {
    every least in [limits.urban_percent, limits.fringe_percent] {
      (shown >= least) == (count.connected * 100_000_000 >= count.residents * least.units)
    }
  }

  long = try SixPlaces.from_ratio(count.connected * 100, count.residents, :down)
  short = try long.round(2, :down)
  is_misleading = short < limits.urban_percent <= long or short < limits.fringe_percent <= long
  if is_misleading { long } else { short }
}

fn percent(value: SixPlaces) -> Text { "{value.text().without_trailing_zeros()}%" }

fn describe_chain(census: Census, chain: Chain, village: Size) -> Text {
  land = census.settlements.grid
  center = census.settlements.centers[chain.center]
  heart = center.heart(land)
  var rows: List<List<Text>> = [step(census, chain.start, "in the center")]
  for link in chain.links { rows.push(step(census, link.to, describe_gap(land, link))) }

  // The chain ends among this village's residents, even if another has more of that cell.
  rows[chain.links.size][1] = village_name(census, village)

  var neighbors = rows.map(row => row[1])
  neighbors.dedup()
  "Center: {center.population} residents around {land.cells[heart].corner}, "
    + "in {owner_name(census, heart)}\n"
    + "Chain: {neighbors.join(" > ")}\n"
    + unicode.format_table(rows, [])
}

fn step(census: Census, cell: Size, note: Str) -> List<Text> {
  ["  {census.settlements.grid.cells[cell].corner}", owner_name(census, cell), note]
}

fn describe_gap(land: Grid, link: Link) -> Text {
  kinds = Set.of(link.gap.filter_map(at => land.cells[at].gap))
  if kinds.is_empty() { return "" }
  widths = kinds.keys().map(kind => "{links.width(land, link.gap, kind)} m of {kind}")
  "across {widths.join(" and ")}"
}

fn owner_name(census: Census, cell: Size) -> Text {
  census.owners[cell].map(village => village_name(census, village)) else "no village"
}

fn village_name(census: Census, index: Size) -> Text {
  village = census.villages.all[index]
  printf.replace_control_chars("{village.name} ({village.id})")
}

// Lists how the cells that boundaries cut were split, so that staff can check them.
import ./census { Census }
import ./shares { whole_cell }
import ./units { Percent, Position }

// What one village has of one cell. `village` is an index of `Villages.all`. `area_percent` is the
// same under either setting, and `residents` is what the census counted.
pub data Cut {
  corner: Position,
  population: u32,
  village: Size,
  area_percent: Percent,
  residents: Size,
}

// Covers each inhabited cell, except one that a single village holds whole and alone. The order is
// that of the grid, and then of the villages.
pub fn list(census: Census) -> List<Cut> {
  land = census.settlements.grid
  all_shares = census.villages.shares(land, whole_cell) catch _ {
    panic("no overlap is more than the whole cell")
  }

  var cuts = List<Cut>()
  for parts in census.parts.chunks_by(part => part.cell) {
    cell = land.cells[parts[0].cell]
    held = all_shares[parts[0].cell]

    // A village can hold the cell's midpoint, and get its residents, without holding any square's.
    var villages = (held.map(share => share.village) + parts.map(part => part.village)).sorted()
    villages.dedup()
    if villages.size == 1 and held.any(share => share.squares == whole_cell) { continue }

    for village in villages {
      cuts.push(Cut {
        corner: cell.corner,
        population: cell.population,
        village,
        area_percent: held.first_where(share => share.village == village)?.percent() else 0,
        residents: parts.first_where(part => part.village == village)?.residents else 0,
      })
    }
  }

  cuts
}

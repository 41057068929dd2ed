// Small townships whose boundaries cut through cells.
import ./drafts { Draft, drawn }
import ./grid { CutCells }
import ./polygons { Polygon }
import ./shapes { across, polygon, rectangle, with_hole }
import ./villages { Village }

// One cell of 1,000 residents is enough for a center.
pub fn year(cut_cells: CutCells?, rows: [Text], villages: [Village]) -> Draft {
  var draft = Draft { rows, villages, cut_cells }
  draft.thresholds.center_population = 1000
  draft
}

// Eastbank's boundary strays into Market Town's cell, as far west as `border`.
pub fn with_stray_boundary(
  cut_cells: CutCells?,
  border: Int = 97,
  population: Int = 1000,
) -> Draft {
  year(
    cut_cells,
    ["0,0,{population},90,", "100,0,40,10,"],
    [drawn(1, "Market Town", 5, across(0, border)), drawn(2, "Eastbank", 20, across(border, 200))],
  )
}

// Mill Yard is an enclave inside one cell, and Reed Marsh overlaps a corner of Market Town.
pub fn with_mill_yard() -> Draft {
  yard = rectangle(210, 10, 230, 60)
  year(
    :area,
    ["0,0,1000,90,", "100,0,200,80,", "200,0,50,10,", "300,0,30,10,"],
    [
      drawn(1, "Market Town", 5, across(0, 170)),
      drawn(2, "Eastbank", 20, with_hole(across(170, 330), yard)),
      drawn(3, "Mill Yard", 20, yard),
      drawn(4, "Reed Marsh", 60, rectangle(0, 99, 4, 200)),
    ],
  )
}

// The boundary runs from corner to corner of the second cell.
pub fn with_diagonal(cut_cells: CutCells?) -> Draft {
  year(
    cut_cells,
    ["0,0,1000,90,", "100,0,200,80,", "200,0,50,10,"],
    [
      drawn(1, "Market Town", 5, polygon([(0, 0), (100, 0), (200, 100), (0, 100)])),
      drawn(2, "Eastbank", 20, polygon([(100, 0), (300, 0), (300, 100), (200, 100)])),
    ],
  )
}

pub fn with_wide_overlap() -> Draft {
  year(
    :area,
    ["700,0,1000,90,", "800,0,200,80,"],
    [drawn(1, "Market Town", 5, across(700, 731)), drawn(2, "Eastbank", 20, across(720, 900))],
  )
}

// The first of Market Town's two 500 m cells has this hole, which Millbrook should fill.
pub const millbrook_hole = rectangle(100, 100, 400, 400)

pub fn with_millbrook(shape: Polygon) -> Draft {
  town = drawn(1, "Market Town", 5, with_hole(rectangle(0, 0, 1000, 500), millbrook_hole))
  var draft =
    year(:area, ["0,0,1000,90,", "500,0,1000,90,"], [town, drawn(2, "Millbrook", 20, shape)])
  draft.cell_size = 500
  draft.thresholds.center_density = 1000
  draft
}

// Splits a cell by area, without a sliver and with one.
import census/urban_rural { Grid, Survey }
import ./township { cells, survey, village }

fn print_cuts(year: Survey) {
  classified = urban_rural.classify(year)
  for cut in urban_rural.cuts(classified) {
    name = classified.villages.all[cut.village].name
    share = cut.area_percent.text().without_trailing_zeros()
    Console.print("{name} has {share}% of {cut.corner}, and gets {cut.residents}")
  }
}

fn main() {
  // Elm has only half of its second cell, and still gets everyone there.
  print_cuts(survey(Grid.new(100, cells, :area), [village("1", "Elm", 0, 150)]))

  // Elm has a fifth of that cell, and Oak has the rest. At 25, that fifth is a sliver.
  villages = [village("1", "Elm", 0, 120), village("2", "Oak", 120, 240)]
  print_cuts(survey(Grid.new(100, cells, :area, 25), villages))
}

// Labels and compares the sample's years, and tries the earlier one with slips.
import census/urban_rural { Census, Texts }

const earlier_files = embed "../sample/2025/"
const later_files = embed "../sample/2026/"

fn text_of(files: [(Str, [u8])], wanted: Str) -> Text {
  (_, bytes) = files.first_where(((name, _)) => name == wanted) else panic("a sample has each file")
  bytes.utf8_lossy()
}

fn texts_of(files: [(Str, [u8])]) -> Texts {
  Texts {
    settings: text_of(files, "settings.json"),
    grid: text_of(files, "grid.csv"),
    boundaries: text_of(files, "boundaries.geojson"),
    farm_shares: text_of(files, "farm_shares.csv"),
  }
}

fn classify_year(texts: Texts) -> Census { urban_rural.classify(urban_rural.parse(texts)) }

fn without_rows(texts: Texts, part: Str) -> Texts {
  Texts { ..texts, grid: texts.grid.lines().filter(row => not row.contains(part)).join("\n") }
}

fn try_slips(texts: Texts) {
  sound = classify_year(texts)
  narrow = classify_year(Texts { ..texts, settings: texts.settings.replace(": 200", ": 50") })
  for warning in urban_rural.warnings(sound) + urban_rural.warnings(narrow) {
    Console.print("warning: {warning.file.file_name}: {warning.message}")
  }

  dry = classify_year(without_rows(texts, "river"))
  _ = urban_rural.compare(sound, dry) catch e {
    Console.print(urban_rural.explain_refusal(e, sound, dry))
  }

  _ = urban_rural.parse(without_rows(texts, "500700,3400000")) catch e { Console.print(e.message) }
}

fn main() {
  try_slips(texts_of(earlier_files))
  earlier = classify_year(texts_of(earlier_files))
  Console.print("{earlier.totals().urban.residents} urban residents")
  Console.print(urban_rural.explain(earlier, 2))
  for history in urban_rural.compare(earlier, classify_year(texts_of(later_files))) {
    Console.print("{history.id}: {history.causes().map(cause => cause.name).join("+")}")
  }
}

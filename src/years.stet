// Reads years for the command and for the library. Of several refusals, both give the first in this
// order, and the earlier year goes through 1 and 2 before the later year is read:
//
// 1. A file can't be read, or `input.decode` finds a mistake in one.
// 2. `census.classify` finds an overlap, or residents who are in no village.
// 3. There's no answer, because an id is unknown or `changes.compare` refuses the years.
// 4. A village lies on no listed cell.
//
// The two routes differ only in when they check for 4. The command waits for its answer, but the
// library can't know what its caller will ask, so it checks at once and gives way only to 2.
import ./census { Census, Survey }
import ./grid { Grid }
import ./input { InputError, Texts, is_at_true_size }
import ./villages { Villages }

// `name` is the folder as the user wrote it.
pub data Folder { name: Text, path: Path }
pub data Year { folder: Text, census: Census }

// The message is ready to print.
pub data Refused { message: Text }

// The command's route. It returns the answer, and the years that it was made from.
pub fn answer_then_check<E>(
  folders: [Folder],
  read: fn(Path) -> Texts fails E,
  answer: fn([Year]) -> Text fails Refused,
) -> (Text, List<Year>) {
  years = folders.map(folder => classify_year(folder, read))
  output = answer(years)
  for year in years {
    check_on_grid(year.census.villages, year.census.settlements.grid) catch e {
      fail refusal(year.folder, e)
    }
  }

  (output, years)
}

// The files are read here, so that their text is freed before the census is made.
fn classify_year<E>(folder: Folder, read: fn(Path) -> Texts fails E) -> Year {
  texts = read(folder.path)
  survey = input.decode(texts) catch e { fail refusal(folder.name, e) }
  classified = census.classify(survey) catch e { fail Refused { message: "{folder.name}: {e}" } }
  Year { folder: folder.name, census: classified }
}

fn refusal(folder: Str, error: InputError) -> Refused {
  Refused { message: "{folder}/{error.file.file_name}: {error.message}" }
}

// The library's route. An InputError can't hold a refusal of `classify`, so a survey that would get
// one is returned for it to refuse.
pub fn decode_then_check(texts: Texts) -> Survey {
  // The cells line up at their true size, whatever it is, so `cell_size` is never below that.
  claim if succeeds { is_at_true_size(result.grid) }

  survey = input.decode(texts)
  check_on_grid(survey.villages, survey.grid) catch off_grid {
    if census.can_classify(survey) { fail off_grid }
  }

  survey
}

// A village whose shape is broken would lose everyone to its neighbors, and pass for a rural one.
fn check_on_grid(township: Villages, land: Grid) {
  village = township.first_off_grid(land) else return
  message = "village {village.id} ({village.name}) lies on no listed cell. "
    + "Check its boundary, or list one of its cells if it's really empty"
  fail InputError { file: :boundaries, message }
}

// The sample township's files, for the tests that start from text.
import ./input { Texts }

const earlier_files = embed "../sample/2025/"
const later_files = embed "../sample/2026/"

pub fn texts() -> Texts { texts_of(earlier_files) }
pub fn later_texts() -> Texts { texts_of(later_files) }

fn texts_of(files: [(Str, [u8])]) -> Texts {
  Texts {
    settings: text_of(files, :settings),
    grid: text_of(files, :grid),
    boundaries: text_of(files, :boundaries),
    farm_shares: text_of(files, :farm_shares),
  }
}

fn text_of(files: [(Str, [u8])], file: input.File) -> Text {
  (_, bytes) =
    files.first_where(((name, _)) => name == file.file_name) else panic("a sample has each file")
  bytes.utf8_lossy()
}

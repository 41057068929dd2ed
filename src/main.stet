// The command that drives the library. Only this module touches files.
import cli
import io
import printf
import system
import ./census { Census }
import ./changes
import ./explanation
import ./input { Texts }
import ./tables
import ./warnings
import ./years { Folder, Refused, Year }

// Labels villages as urban, fringe or rural. A year is a folder that holds settings.json, grid.csv,
// boundaries.geojson and farm_shares.csv.
type Command =
  | classify(year: cli.File)  // list each village's label and reason
  | totals(year: cli.File)  // add up the villages and residents in each class
  | explain(year: cli.File, id: Text)  // show why one village has its label, and its chain
  | cuts(year: cli.File)  // list how the cells that boundaries cut are split
  | compare(earlier: cli.File, later: cli.File, Compare)  // list the changes and their causes

data Compare {
  totals: Bool,  // list them for each class, and not for each village
}

Command is cli.Cli
Compare is cli.Cli

type IoFailure = read_failed(Text) | write_failed(Text)

// Returns the years that the command reads, the earlier one first.
fn Command.folders(self) -> List<Folder> {
  named: List<cli.File> = match self {
    :classify(year) | :totals(year) | :explain(year, _) | :cuts(year) => [year]
    :compare(earlier, later, _) => [earlier, later]
  }

  named.map(folder => Folder { name: "{folder.setting()}", path: folder.path() })
}

fn read_file(year: Path, file: input.File) -> Text {
  io.read_text("{year}/{file.file_name}") catch e { fail IoFailure.read_failed("{e.unquoted()}") }
}

fn read_texts(year: Path) -> Texts {
  Texts {
    settings: read_file(year, :settings),
    grid: read_file(year, :grid),
    boundaries: read_file(year, :boundaries),
    farm_shares: read_file(year, :farm_shares),
  }
}

fn Command.answer(self, given: [Year]) -> Text {
  match self {
    :classify(_) => tables.village_labels(given[0].census)
    :totals(_) => tables.class_totals(given[0].census)
    :explain(_, id) => explain(given[0].census, id)
    :cuts(_) => tables.cut_cells(given[0].census)
    :compare(_, _, options) => compare(given[0].census, given[1].census, options)
  }
}

fn explain(classified: Census, id: Str) -> Text {
  village = classified.villages.find(id) else fail Refused { message: "there's no village {id}" }
  explanation.explain(classified, village)
}

fn compare(earlier: Census, later: Census, options: Compare) -> Text {
  histories = changes.compare(earlier, later) catch e { fail Refused { message: "{e}" } }
  if options.totals { tables.class_changes(histories) } else { tables.village_changes(histories) }
}

// A warning that can't be written is dropped, so that it never changes the table or the exit code.
fn print_warnings(year: Year) {
  for warning in warnings.list(year.census) {
    line = "villages: warning: {year.folder}/{warning.file.file_name}: {warning.message}"
    io.print_error(printf.replace_control_chars(line))
  }
}

// A command that is refused prints nothing else, so the warnings wait until it's accepted.
fn run(command: Command) {
  (output, accepted) =
    years.answer_then_check(command.folders(), read_texts, given => command.answer(given))
  for year in accepted { print_warnings(year) }
  io.with_stdout(add => add(output)) catch e {
    fail IoFailure.write_failed("the output is incomplete: {e}")
  }
}

fn report_error(exit_code: u8, message: Str) -> u8 {
  io.report(exit_code, "villages: {system.unquoted_line(message)}")
}

fn main() -> u8 {
  command = cli.read<Command>("villages") catch e { return cli.report(e) }
  run(command) catch failure {
    return match failure {
      Refused(refused) => report_error(1, refused.message)
      IoFailure(:read_failed(message)) => report_error(2, message)
      IoFailure(:write_failed(message)) => report_error(3, message)
    }
  }

  0
}

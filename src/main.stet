// The command that drives the library. Only this module touches files.
import cli
import io
import printf
import system
import ./census { Census }
import ./changes
import ./explanation
import ./input { InputError, Texts }
import ./tables
import ./warnings

// Labels villages as urban, fringe or rural. A year is a folder that holds settings.json, grid.csv,
// boundaries.geojson and farm_shares.csv.
type Command =
  | classify(year: cli.File)  // list each village's label and reason
  | totals(year: cli.File)  // add up the villages and residents in each class
  | explain(year: cli.File, id: Text)  // show why one village has its label, and its chain
  | cuts(year: cli.File)  // list how the cells that boundaries cut are split
  | compare(earlier: cli.File, later: cli.File, Compare)  // list the changes and their causes

data Compare {
  totals: Bool,  // list them for each class, and not for each village
}

Command is cli.Cli
Compare is cli.Cli

type Failure = refused(Text) | read_failed(Text) | write_failed(Text)

data Year { folder: Text, census: Census }

// Returns the years that the command reads, the earlier one first.
fn Command.folders(self) -> List<cli.File> {
  match self {
    :classify(year) | :totals(year) | :explain(year, _) | :cuts(year) => [year]
    :compare(earlier, later, _) => [earlier, later]
  }
}

fn read_file(year: Path, file: input.File) -> Text {
  io.read_text("{year}/{file.file_name}") catch e { fail Failure.read_failed("{e.unquoted()}") }
}

fn refusal(folder: Str, error: InputError) -> Failure {
  :refused("{folder}/{error.file.file_name}: {error.message}")
}

fn classify_year(year: cli.File) -> Census {
  texts = Texts {
    settings: read_file(year.path(), :settings),
    grid: read_file(year.path(), :grid),
    boundaries: read_file(year.path(), :boundaries),
    farm_shares: read_file(year.path(), :farm_shares),
  }

  survey = input.read_survey(texts) catch e { fail refusal(year.setting(), e) }
  census.classify(survey) catch e { fail Failure.refused("{year.setting()}: {e}") }
}

fn explain(classified: Census, id: Str) -> Text {
  village = classified.villages.find(id) else fail Failure.refused("there's no village {id}")
  explanation.explain(classified, village)
}

fn compare(earlier: Census, later: Census, options: Compare) -> Text {
  histories = changes.compare(earlier, later) catch e { fail Failure.refused("{e}") }
  if options.totals { tables.class_changes(histories) } else { tables.village_changes(histories) }
}

fn Year.check_on_grid(self) {
  input.check_on_grid(@census.villages, @census.settlements.grid) catch e {
    fail refusal(@folder, e)
  }
}

// A warning that can't be written is dropped, so that it never changes the table or the exit code.
fn Year.print_warnings(self) {
  for warning in warnings.list(@census) {
    line = "villages: warning: {@folder}/{warning.file.file_name}: {warning.message}"
    io.print_error(printf.replace_control_chars(line))
  }
}

fn run(command: Command) {
  years = command.folders().map(folder => {
    Year { folder: "{folder.setting()}", census: classify_year(folder) }
  })

  output = match command {
    :classify(_) => tables.village_labels(years[0].census)
    :totals(_) => tables.class_totals(years[0].census)
    :explain(_, id) => explain(years[0].census, id)
    :cuts(_) => tables.cut_cells(years[0].census)
    :compare(_, _, options) => compare(years[0].census, years[1].census, options)
  }

  // Every other refusal goes before this one, even the later year's, and all before any warning.
  for year in years { year.check_on_grid() }
  for year in years { year.print_warnings() }
  io.with_stdout(add => add(output)) catch e {
    fail Failure.write_failed("the output is incomplete: {e}")
  }
}

fn report_error(exit_code: u8, message: Str) -> u8 {
  io.report(exit_code, "villages: {system.unquoted_line(message)}")
}

fn main() -> u8 {
  command = cli.read<Command>("villages") catch e { return cli.report(e) }
  run(command) catch failure {
    return match failure {
      :refused(message) => report_error(1, message)
      :read_failed(message) => report_error(2, message)
      :write_failed(message) => report_error(3, message)
    }
  }

  0
}

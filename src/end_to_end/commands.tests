// Runs the real main on a simulated machine. A thorough run damages the input of only a test's
// first machine, so call these once in a test, and vary it with `each`.
import server/scenarios { CommandResult, run_command, write_file }
import ../drafts { Draft }
import ../input { Texts }
import ../main

// Each of `years` is a folder's name, and its files.
pub fn on_machine(years: [(Str, Texts)], scene: fn()) {
  scenarios.run(main.main, autostart: false, () => {
    for (folder, texts) in years {
      write_file("{folder}/settings.json", texts.settings)
      write_file("{folder}/grid.csv", texts.grid)
      write_file("{folder}/boundaries.geojson", texts.boundaries)
      write_file("{folder}/farm_shares.csv", texts.farm_shares)
    }

    scene()
  })
}

pub fn run_in(years: [(Str, Texts)], command: Str) -> CommandResult {
  var outcome: CommandResult? = none
  on_machine(years, () => { outcome = run_command(command) })
  outcome else panic("the scene ran")
}

// The folder is `year`.
pub fn run_on(year: Draft, command: Str) -> CommandResult {
  run_in([("year", year.texts())], command)
}

// The folders are `earlier` and `later`.
pub fn run_on_both(earlier: Draft, later: Draft, command: Str) -> CommandResult {
  run_in([("earlier", earlier.texts()), ("later", later.texts())], command)
}

pub fn prints(lines: Str) -> CommandResult { CommandResult { stdout: "{lines}\n" } }

pub fn complains(exit_code: Int, message: Str) -> CommandResult {
  CommandResult { exit_code, stderr: "villages: {message}\n" }
}

pub fn unlisted_gap_refusal(corner: Str, kind: Str) -> CommandResult {
  complains(
    1,
    "the later grid leaves out the cell at {corner}, which the earlier grid marks as \"{kind}\". "
      + "List it, with a blank gap if the gap is gone",
  )
}

pub fn off_grid_refusal(year: Str, village: Str) -> CommandResult {
  complains(
    1,
    "{year}/boundaries.geojson: village {village} lies on no listed cell. "
      + "Check its boundary, or list one of its cells if it's really empty",
  )
}

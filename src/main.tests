// How tests run the real main, and the tests of the command line. Each feature's tests are beside
// its module.
import server/scenarios { CommandResult, run_command, write_file }
import ./evenings
import ./helpers { three_players }
import ./model { Evening }

with scenarios

// Runs `aired station.txt LOG... OPTIONS` on a simulated machine that has just those files. Each
// log is given as its name and its contents.
pub fn run_aired(station: Str, log_files: [(Str, Str)], options: Str = "") -> CommandResult {
  names = log_files.map(((name, _)) => name).join(" ")
  var outcome = CommandResult {}
  scenarios.run(main, autostart: false, () => {
    write_file("station.txt", station)
    for (name, contents) in log_files { write_file(name, contents) }
    outcome = run_command("station.txt {names} {options}")
  })

  outcome
}

// Runs it on a drawn evening, whose entries all go in one log.
pub fn run_evening(drawn: Evening, options: Str = "") -> CommandResult {
  run_aired(evenings.wiring_file(drawn), [("log0", evenings.log_file(drawn.entries))], options)
}

pub fn refusal(exit_code: u8, message: Str) -> CommandResult {
  CommandResult { exit_code, stderr: "aired: {message}\n" }
}

test "a wrong option is named, and nothing is printed" {
  (options, name) = each(
    ("--return albums", "--return"),
    ("--return plays --from 2027-01-07", "--from"),
    ("--return plays --to 2027-01-07T20:00:00", "--to"),
    ("--return plays --from 2027-01-07T20:00:00Z --to 2027-01-07T21:00:00+01:00", "--to"),
    ("--return plays --from 2027-01-07T20:00:00Z --to 2027-01-07T19:00:00Z", "--to"),
    ("--from 2027-01-07T20:00:00Z", "--from"),
    ("--to 2027-01-07T20:00:00Z", "--to"),
    ("--return plays --not-music cd-fader", "--not-music"),
    ("--return plays --not-music cd --not-music tape", "--not-music"),
    ("--return plays --shortest 30", "--shortest"),
    ("--return plays --shortest -1s", "--shortest"),
    ("--return plays --shortest=-1us", "--shortest"),
    ("--not-music carts", "--not-music"),
    ("--shortest 0s", "--shortest"),
    ("--segue 2s --return plays", "--segue"),
    ("--return songs --segue 0s", "--segue"),
    ("--segue short", "--segue"),
    ("--segue 2", "--segue"),
    ("--segue -1s", "--segue"),
    ("--segue=-1us", "--segue"),
  )
  log = "2027-01-07T20:00:00Z carts play A - One\n2027-01-07T20:03:00Z carts stop"
  outcome = run_aired(three_players, [("a.log", log)], options)
  expect (outcome.exit_code, outcome.stdout) == (2, "")
  expect outcome.stderr.starts_with("aired: {name}")
}

test "a wrong --not-music is reported before a mistake in a log" {
  station = "player cd -> stream\n"
  log = "2027-01-07T20:00:00Z dc stop\n"
  expect run_aired(station, [("a.log", log)], "--return songs --not-music carts")
    == refusal(2, "--not-music: the wiring has no player called carts")
}

test "--help describes --segue" {
  expect run_aired("", [], "--help").stdout
    .contains("--segue LENGTH      the longest gap between plays")
}

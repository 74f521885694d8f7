import server/scenarios
import ./main { refusal, run_aired }

with scenarios

const one_player = "player cd -> stream"

const one_play = """
  2027-01-07T20:00:00+01:00 cd play Nina Simone - Sinnerman
  2027-01-07T20:10:20+01:00 cd stop
  """

test "a mistake names its file and line, and no playlist is printed" {
  typo = "# A comment\n2027-01-07T19:00:00Z dc stop"
  resume = "\n\n2027-01-07T18:00:00Z cd resume"
  expect run_aired(one_play, [("players", one_play)])
    == refusal(1, "station.txt: line 1: a line must begin with player, mic, fader, mixer or switch")
  expect run_aired(one_player, [("players", one_play), ("typo", typo)])
    == refusal(1, `typo: line 2: the wiring has no part called "dc"`)
  expect run_aired(one_player, [("players", one_play), ("resume", resume)])
    == refusal(1, "resume: line 3: this player has no track to resume")
  expect run_aired(one_player, [("empty", "")]) == refusal(1, "the logs have no events")
  expect run_aired(one_player, [("players", one_play)], "lost")
    == refusal(2, "lost: no such file or folder")
  expect run_aired(one_player, []).exit_code == 2
}

test "an event that has run into the title before it stops the report" {
  // The logger died before it ended its line, or `cat` joined a log that has no last newline.
  expect run_aired(one_player, [("players", one_play.replace("\n", ""))])
    == refusal(1, "players: line 1: this title has an event in it, so a line break is missing")
}

test "a log that a power cut has partly zeroed stops the report" {
  expect run_aired(one_player, [("players", one_play.replace("man\n2027", "\u{0}".repeat(8)))])
    == refusal(1, "players: line 1: this has a zero byte, so the file is damaged or isn't UTF-8")
}

test "a mistake outside the period still stops the return" {
  log = one_play + "\n2027-03-01T00:00:00Z cd resume"
  expect run_aired(one_player, [("a.log", log)], "--return plays --to 2027-02-01T00:00:00Z")
    == refusal(1, "a.log: line 3: this player has no track to resume")
}

test "a mistake names its own log, among empty and earlier ones" {
  station = "player cd -> stream\n"
  b_log = """
    # Late

    2027-01-07T20:04:00Z cd resume
    """
  empty_log = ""
  a_log = """
    2027-01-07T20:00:00Z cd play A - One
    2027-01-07T20:03:00Z cd stop
    """
  log_files: [(Str, Str)] = [("b.log", b_log), ("empty.log", empty_log), ("a.log", a_log)]
  expect run_aired(station, log_files, "--return plays --to 2027-01-07T20:03:00Z")
    == refusal(1, "b.log: line 3: this player has no track to resume")
}

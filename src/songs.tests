import server/scenarios { CommandResult }
import ./helpers { broadcast_of, three_players }
import ./main { run_aired }

with scenarios

test "a title is split at its first dash between spaces" {
  (logged, artist, title) = each(
    ("Can - Vitamin C", "Can", "Vitamin C"),
    ("Can - Spoon - Live", "Can", "Spoon - Live"),
    ("Can   -   Spoon", "Can", "Spoon"),
    ("Can - - Spoon", "Can", "- Spoon"),
    ("Jay-Z -Encore", "", "Jay-Z -Encore"),
    ("- Spoon", "", "- Spoon"),
    ("Can -", "", "Can -"),
    ("Can – Spoon", "", "Can – Spoon"),
    ("Can\u{a0} - Spoon", "Can\u{a0}", "Spoon"),
  )
  expect Song.of_title(logged) == Song { artist, title }
}

test "it's the printed title that's split and trimmed" {
  (logged, artist, title) = each(
    ("Can\t - Spoon\u{1b}[2J", "Can\u{fffd}", "Spoon\u{fffd}[2J"),
    ("Can\t-\tSpoon", "", "Can\u{fffd}-\u{fffd}Spoon"),
    ("Can \u{200f}- Spoon", "Can", "Spoon"),
    ("Can - \u{200e}", "Can", ""),
    ("\u{200e} Spoon", "", "Spoon"),
  )
  expect Song.of_title(logged) == Song { artist, title }
}

test "a song is composed once it's printable, and nothing else about it changes" {
  (logged, artist, title) = each(
    ("Jo\u{301}ga", "", "J\u{f3}ga"),
    ("Bjo\u{200e}\u{308}rk - A", "Bj\u{f6}rk", "A"),
    ("e\u{302}\u{323} - e\u{323}\u{302}", "\u{1ec7}", "\u{1ec7}"),
    ("\u{1112}\u{1161}\u{11ab} - \u{212b}", "\u{d55c}", "\u{c5}"),
    ("\u{fb01} - \u{301}x\u{b2}", "\u{fb01}", "\u{301}x\u{b2}"),
  )
  expect Song.of_title(logged) == Song { artist, title }
}

// Plays each title for a second.
fn songs_in(titles: [Str]) -> List<Text> {
  starts = List.filled_by(titles.size, at => "{at} cd play {titles[at]}")
  broadcast = broadcast_of(starts + ["0 cd-fader level 80", "{titles.size} cd stop"])
  add_up(broadcast.tracks, plays.find(broadcast.timeline, 5s))
    .map(line => "{line.song.artist}|{line.song.title}|{line.total.plays}")
}

test "titles that are printed alike are one song" {
  expect songs_in(["A - b", "A - B\u{1}", "A  - B\u{2}", "\u{200e}A - B\u{fffd}"])
    == ["A|B\u{fffd}|3", "A|b|1"]
}

test "ties go by artist and then title, in order of code points" {
  expect songs_in(["\u{1f3b5} - A", "\u{ff21} - A", "A ! - A", "A - Z", "A - B", "Z"])
    == ["|Z|1", "A|B|1", "A|Z|1", "A !|A|1", "\u{ff21}|A|1", "\u{1f3b5}|A|1"]
}

test "--return songs adds up each song's plays, whatever the player" {
  log = """
    2027-01-07T20:00:00Z cd-fader level 80
    2027-01-07T20:00:00Z deck-fader level 80
    2027-01-07T20:00:00Z cd play Zero 7 - Destiny
    2027-01-07T20:03:00.5Z cd play Édith Piaf - Milord
    2027-01-07T20:05:00Z deck play Zero 7  - Destiny
    2027-01-07T20:05:10Z cd stop
    2027-01-07T20:06:00.5Z deck play can - Halleluwah
    2027-01-07T20:07:00Z deck play Can - Vitamin C
    2027-01-07T20:10:00Z deck-fader level 0
    2027-01-07T20:10:06Z deck-fader level 80
    2027-01-07T20:10:30Z deck play Can - Mushroom
    2027-01-07T20:14:30Z deck play Can - Halleluwah
    2027-01-07T20:15:30Z deck stop
    """
  expect run_aired(three_players, [("a.log", log)], "--return songs") == CommandResult {
    stdout: """
      artist,title,plays,seconds
      Can,Vitamin C,2,204
      Zero 7,Destiny,2,241
      Can,Halleluwah,1,60
      Can,Mushroom,1,240
      can,Halleluwah,1,59.5
      Édith Piaf,Milord,1,129.5

      """,
  }
}

test "a title with an en dash or an empty artist tag is a song with no artist" {
  station = """
    player cd -> f
    fader f -> stream
    """
  log = """
    2027-01-07T20:00:00Z f level 80
    2027-01-07T20:00:00Z cd play Can - Spoon
    2027-01-07T20:01:00Z f level 0
    2027-01-07T20:01:08Z f level 0.5
    2027-01-07T20:03:00Z cd play Can – Spoon
    2027-01-07T20:06:00Z cd play  - Spoon
    2027-01-07T20:07:00Z cd pause
    2027-01-07T20:07:11Z cd resume
    2027-01-07T20:09:00Z cd stop
    """
  expect run_aired(station, [("a.log", log)], "--return songs --dip 10s") == CommandResult {
    stdout: """
      artist,title,plays,seconds
      ,- Spoon,2,169
      ,Can – Spoon,1,180
      Can,Spoon,1,172

      """,
  }
}

test "a song's seconds are exact, however many there are" {
  players = List.filled_by(40, at => "p{at}")
  station = players.map(name => "player {name} -> stream\n").join("")
  starts = players.map(name => "0000-01-01T00:00:00Z {name} play A\n").join("")
  end = "9999-01-01T00:00:00.000001Z p0 stop"
  expect run_aired(station, [("starts", starts), ("end", end)], "--return songs").stdout
    == "artist,title,plays,seconds\n,A,40,12621519360000.00004\n"
}

test "a song is one line however its accents were logged, and is sorted as composed" {
  station = "player cd -> stream"
  log = """
    2027-01-07T20:00:00Z cd play Bj\u{f6}rk - J\u{f3}ga
    2027-01-07T20:03:00Z cd play Bjo\u{308}rk - Jo\u{301}ga
    2027-01-07T20:06:00Z cd play Bjork - Joga
    2027-01-07T20:07:00Z cd play E\u{301}dith Piaf - Milord
    2027-01-07T20:08:00Z cd play Fela Kuti - Zombie
    2027-01-07T20:09:00Z cd stop
    """
  expect run_aired(station, [("a.log", log)], "--return songs") == CommandResult {
    stdout: """
      artist,title,plays,seconds
      Bj\u{f6}rk,J\u{f3}ga,2,360
      Bjork,Joga,1,60
      Fela Kuti,Zombie,1,60
      \u{c9}dith Piaf,Milord,1,60

      """,
  }
}

test "a return's plays are composed, but the playlist's lines stay as logged" {
  station = "player cd -> stream\nplayer deck -> stream\n"
  deck_log = ""
  cd_log = """
    2027-01-07T20:00:00Z cd play Bjo\u{308}rk - Jo\u{301}ga
    2027-01-07T20:03:00Z cd play Bjo\u{308}rk - Army of Me
    """
  outcome = run_aired(station, [("cd.log", cd_log), ("deck.log", deck_log)], "--return plays")
  expect outcome == CommandResult {
    stdout: """
      start,artist,title,seconds,player
      2027-01-07T20:00:00+00:00,Bj\u{f6}rk,J\u{f3}ga,180,cd

      """,
    stderr: """
      Still on air when the logs end: Bjo\u{308}rk - Army of Me [cd]
      Check deck.log: it has no events

      """,
  }

  expect run_aired(station, [("cd.log", cd_log)]).stdout
    .contains("  Bjo\u{308}rk - Jo\u{301}ga [cd]\n")
}

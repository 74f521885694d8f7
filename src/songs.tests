import ./helpers { broadcast_of }

test "a title is split at its first dash between spaces" {
  (logged, artist, title) = each(
    ("Can - Vitamin C", "Can", "Vitamin C"),
    ("Can - Spoon - Live", "Can", "Spoon - Live"),
    ("Can   -   Spoon", "Can", "Spoon"),
    ("Can - - Spoon", "Can", "- Spoon"),
    ("Jay-Z -Encore", "", "Jay-Z -Encore"),
    ("- Spoon", "", "- Spoon"),
    ("Can -", "", "Can -"),
    ("Can – Spoon", "", "Can – Spoon"),
    ("Can\u{a0} - Spoon", "Can\u{a0}", "Spoon"),
  )
  expect Song.of_title(logged) == Song { artist, title }
}

test "it's the printed title that's split and trimmed" {
  (logged, artist, title) = each(
    ("Can\t - Spoon\u{1b}[2J", "Can\u{fffd}", "Spoon\u{fffd}[2J"),
    ("Can\t-\tSpoon", "", "Can\u{fffd}-\u{fffd}Spoon"),
    ("Can \u{200f}- Spoon", "Can", "Spoon"),
    ("Can - \u{200e}", "Can", ""),
    ("\u{200e} Spoon", "", "Spoon"),
  )
  expect Song.of_title(logged) == Song { artist, title }
}

test "a song is composed once it's printable, and nothing else about it changes" {
  (logged, artist, title) = each(
    ("Jo\u{301}ga", "", "J\u{f3}ga"),
    ("Bjo\u{200e}\u{308}rk - A", "Bj\u{f6}rk", "A"),
    ("e\u{302}\u{323} - e\u{323}\u{302}", "\u{1ec7}", "\u{1ec7}"),
    ("\u{1112}\u{1161}\u{11ab} - \u{212b}", "\u{d55c}", "\u{c5}"),
    ("\u{fb01} - \u{301}x\u{b2}", "\u{fb01}", "\u{301}x\u{b2}"),
  )
  expect Song.of_title(logged) == Song { artist, title }
}

// Plays each title for a second.
fn songs_in(titles: [Str]) -> List<Text> {
  starts = List.filled_by(titles.size, at => "{at} cd play {titles[at]}")
  broadcast = broadcast_of(starts + ["0 cd-fader level 80", "{titles.size} cd stop"])
  add_up(broadcast.tracks, plays.find(broadcast.timeline, 5s))
    .map(line => "{line.song.artist}|{line.song.title}|{line.total.plays}")
}

test "titles that are printed alike are one song" {
  expect songs_in(["A - b", "A - B\u{1}", "A  - B\u{2}", "\u{200e}A - B\u{fffd}"])
    == ["A|B\u{fffd}|3", "A|b|1"]
}

test "ties go by artist and then title, in order of code points" {
  expect songs_in(["\u{1f3b5} - A", "\u{ff21} - A", "A ! - A", "A - Z", "A - B", "Z"])
    == ["|Z|1", "A|B|1", "A|Z|1", "A !|A|1", "\u{ff21}|A|1", "\u{1f3b5}|A|1"]
}

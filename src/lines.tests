test "blank lines and comments are left out, but still counted" {
  expect of("\u{feff}a\r\n\n  # note\n b #1 ")
    == [Line { number: 1, text: "a" }, Line { number: 4, text: "b #1" }]
}

test "a line that isn't text is a mistake" {
  expect of(['a', '\n', 0xe9, '\n']) fails Mistake { line: 2, message: "this isn't UTF-8" }
  expect of("# note\ra\r") fails Mistake { line: 1, message: "lines must end in LF or CR LF" }
  expect of("a\n{each("", "b", "# note")}\u{0}") fails Mistake { line: 2, .. }
}

expect first_word("play \t Nina  Simone") == ("play", "Nina  Simone")
expect first_word("stop") == ("stop", "")
expect first_word("") == ("", "")

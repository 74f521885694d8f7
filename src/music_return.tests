test "only a field with a comma or a double quote is quoted" {
  expect csv_line(["", "a,b", `12" mix`, "it's; =1", "\u{feff}a"])
    == `,"a,b","12"" mix",it's; =1,` + "\u{feff}a\n"
}

test "a length has only the decimals that it needs" {
  expect [1us, 50ms, 1s, 100s, 1988s, 412.25s].map(length => seconds_text(length.micros()))
    == ["0.000001", "0.05", "1", "100", "1988", "412.25"]
}

test "a time has its offset, and only the decimals that it needs" {
  expect time_text(Moment.epoch(), 0) == "1970-01-01T00:00:00+00:00"
  expect time_text(Moment.epoch() + 10.5s, 345) == "1970-01-01T05:45:10.5+05:45"
  expect time_text(Moment.epoch() - 10us, -30) == "1969-12-31T23:29:59.99999-00:30"
}

test "a time that its offset would put after the year 9999 is written in UTC" {
  at = time.Timestamp.parse("9999-12-31T23:30:00Z").moment()
  expect time_text(at, 60) == "9999-12-31T23:30:00+00:00"
}

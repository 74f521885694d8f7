import ./sound { Sound }

fn notation_for(length: Duration, offset: time.Offset = 0) -> Notation {
  var timeline = Timeline(Moment.epoch())
  timeline.extend(Moment.epoch() + length, Sound {})
  Notation(timeline, offset)
}

test "a length has hours only if it needs them" {
  expect [0s, 59s, 185s, 1h, 100h + 61s].map(length => notation_for(1s).length(length))
    == ["0:00", "0:59", "3:05", "1:00:00", "100:01:01"]
}

test "fractions of a second are shown if the timeline has any" {
  expect notation_for(1.05s).length(1.05s) == "0:01.050"
  expect notation_for(1.05s).length(2s) == "0:02.000"
  expect notation_for(7us).length(7us) == "0:00.000007"
  expect notation_for(1ms).time_of_day(Moment.epoch() - 1ms) == "23:59:59.999"
}

test "a fraction in the start alone is shown too" {
  var timeline = Timeline(Moment.epoch() + 250ms)
  timeline.extend(Moment.epoch() + 1s, Sound {})
  expect Notation(timeline, 0).time_of_day(timeline.start) == "00:00:00.250"
}

test "times are shown at the offset" {
  notation = notation_for(1s, -210)
  expect notation.date_and_time(Moment.epoch()) == "1969-12-31 20:30:00"
  expect notation.zone_name() == "UTC-03:30"
}

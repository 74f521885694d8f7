import random
import ./evenings { Tick }
import ./helpers { events_of, test_station }
import ./logs
import ./model { Evening }
import ./report { LogFile }
import ./wiring

// Returns each silence's length and reasons.
fn silences_in(events: [Str]) -> List<Text> {
  log = LogFile { name: "log", has_events: true }
  write(Report(test_station(), events_of(events), [log], 5s), 0s).lines().filter_map(line => {
    (times, reasons) = line.cut_text("  silence  ")
    "{try times.words().last()} {(try reasons).trim()}"
  })
}

test "a silence gets another line when its cause changes" {
  expect silences_in([
    "5 cd play A",
    "7 cd-fader level 0",
    "10 studio select robot",
    "14 cd-fader level 80",
    "15 cd-fader level 60",
    "20 studio select desk",
    "30 cd stop",
  ])
    == [
      "0:05 no track playing",
      "0:02 fader cd-fader not logged yet, cutting off A [cd]",
      "0:03 fader cd-fader closed, cutting off A [cd]",
      "0:04 fader cd-fader closed and switch studio set to robot, cutting off A [cd]",
      "0:06 switch studio set to robot, cutting off A [cd]",
    ]
}

test "a silence is listed however short it is" {
  (back, length) = each(("5.25", "0:00.250"), ("5.000001", "0:00.000001"))
  expect silences_in([
    "0 cd-fader level 80",
    "0 cd play A",
    "5 cd-fader level 0",
    "{back} cd-fader level 80",
    "9 cd stop",
  ]) == ["{length} fader cd-fader closed, cutting off A [cd]"]
}

test "a silence names every source that was cut off" {
  expect silences_in(["0 host on", "0 host-fader level 0", "3 robot play B", "9 host off"]) == [
    "0:03 no track playing; fader host-fader closed, cutting off mic host",
    "0:06 fader host-fader closed, cutting off mic host; switch studio set to desk, cutting off B [robot]",
  ]
}

test "an idle mic splits no silence, and doesn't make the report show fractions" {
  expect silences_in([
    "0 studio select robot",
    "1.5 host on",
    "2.5 host-fader level 0",
    "3.5 host off",
    "4.5 host on",
    "9 host off",
  ]) == ["0:09 no track playing"]
}

test "a closed fader isn't a silence while something else is on air" {
  expect silences_in(["0 guest on", "1 cd play A", "9 guest off"]).is_empty()
}

pub fn expect_report_of_model(drawn: Evening, dip: Int, longest_segue: Int = 0) {
  // Each part has a log of its own.
  by_part = drawn.parts.map(part => drawn.entries.filter(entry => entry.part == part))
  evening = Evening { ..drawn, entries: model.merged(by_part), logs: by_part.size }
  station = wiring.parse(evenings.wiring_file(evening))
  parsed =
    List.filled_by(by_part.size, log => logs.parse(station, evenings.log_file(by_part[log]), log))

  log_files = List.filled_by(by_part.size, log => LogFile {
    name: "log{log}",
    has_events: not by_part[log].is_empty(),
  })

  printed = write(Report(station, logs.merge(parsed), log_files, dip * 1us), longest_segue * 1us)
  expect evenings.single_spaced(printed) == evening.report(dip, longest_segue)
}

test "the whole report matches a plain model" (seed: Int, tick: Tick) {
  var rng = random.new(seed)
  dip = evenings.random_dip(edit rng, tick)
  expect_report_of_model(evenings.random_evening(edit rng, tick, dip), dip)
}

test "where routes tie, a silence gets a row just for each cause" (seed: Int, tick: Tick) {
  var rng = random.new(seed)
  dip = evenings.random_dip(edit rng, tick)
  expect_report_of_model(evenings.parallel_evening(edit rng, tick, dip), dip)
}

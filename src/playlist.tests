import random
import ./evenings { Tick }
import ./logs
import ./model { Evening }
import ./report { LogFile }
import ./wiring

pub fn expect_report_of_model(drawn: Evening, dip: Int, longest_segue: Int = 0) {
  // Each part has a log of its own.
  by_part = drawn.parts.map(part => drawn.entries.filter(entry => entry.part == part))
  evening = Evening { ..drawn, entries: model.merged(by_part), logs: by_part.size }
  station = wiring.parse(evenings.wiring_file(evening))
  parsed =
    List.filled_by(by_part.size, log => logs.parse(station, evenings.log_file(by_part[log]), log))

  log_files = List.filled_by(by_part.size, log => LogFile {
    name: "log{log}",
    has_events: not by_part[log].is_empty(),
  })

  printed = write(Report(station, logs.merge(parsed), log_files, dip * 1us), longest_segue * 1us)
  expect evenings.single_spaced(printed) == evening.report(dip, longest_segue)
}

test "the whole report matches a plain model" (seed: Int, tick: Tick) {
  var rng = random.new(seed)
  dip = evenings.random_dip(edit rng, tick)
  expect_report_of_model(evenings.random_evening(edit rng, tick, dip), dip)
}

// Reads the wiring and the logs from their files, and words what's wrong with them.
import cli
import io
import system
import ./lines { Mistake }
import ./logs { Event }
import ./plays { DipLimit }
import ./replay
import ./report { LogFile, Report }
import ./wiring { Wiring }

pub type Failure = bad_input(LogLine) | unreadable(LogLine) | wrong_option(LogLine)

// The events of all the logs are in the order that they take effect.
pub data Logs { files: [cli.File], is_empty: List<Bool>, events: List<Event> }

fn read(file: cli.File) -> List<u8> {
  var reader = io.reader(file.path()) catch e { fail Failure.unreadable("{file}: {e.reason}") }
  reader.read_all() catch e { fail Failure.unreadable("{file}: {e.reason}") }
}

fn mistake_in(file: cli.File, mistake: Mistake) -> Failure {
  :bad_input("{file}: line {mistake.line}: {system.unquoted_line(mistake.message)}")
}

pub fn read_wiring(file: cli.File) -> Wiring {
  wiring.parse(read(file)) catch Mistake(mistake) { fail mistake_in(file, mistake) }
}

pub fn read_logs(station: Wiring, files: [cli.File]) -> Logs {
  from files

  // Every log is merged, just as it was parsed.
  claim before logs.merge(parsed) {
    parsed.size == files.size and logs.are_numbered(parsed) and every log, events in parsed {
      any logs.parse(_, _, given) returned read { given == log and read == events }
    }
  }

  claim if succeeds { last logs.merge returned merged and result.events == merged }

  var parsed = List<List<Event>>()
  for log, file in files {
    parsed.push(logs.parse(station, read(file), log) catch Mistake(mistake) {
      fail mistake_in(file, mistake)
    })
  }

  is_empty = parsed.map(events => events.is_empty())
  Logs { files, is_empty, events: logs.merge(parsed) }
}

// Some mistakes only show as the events are replayed.
pub fn Logs.report(self, station: Wiring, longest_dip: DipLimit) -> Report {
  from station

  log_files = List.filled_by(@files.size, log => LogFile {
    name: @files[log].text(),
    has_events: not @is_empty[log],
  })

  Report(station, @events, log_files, longest_dip) catch e {
    fail match e {
      replay.NoEvents(_) => Failure.bad_input("the logs have no events")
      replay.NothingToResume(resume) => mistake_in(@files[resume.origin.log], Mistake {
        line: resume.origin.line,
        message: "this player has no track to resume",
      })
    }
  }
}

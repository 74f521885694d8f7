// aired [--dip LENGTH] WIRING LOG...
//
// Prints what a radio station's listeners heard. This is the only module that uses ports.
import cli
import io
import system
import ./lines { Mistake }
import ./logs { Event }
import ./plays { DipLimit }
import ./replay
import ./report
import ./wiring

// Replays a station's logs through its wiring, and prints what went out on air.
data Options {
  wiring_file: cli.File,       // the station's parts and wires
  log_files: LogFiles,         // events of players, faders, mics and switches
  longest_dip: DipLimit = 5s,  // the longest gap that doesn't split a play
}

Options is cli.Cli {
  wiring_file as "WIRING", log_files as "LOG", longest_dip as "--dip LENGTH"
}

type LogFiles = List<cli.File> where it.size > 0

type Failure = bad_input(LogLine) | unreadable(LogLine)

fn read(file: cli.File) -> List<u8> {
  var reader = io.reader(file.path()) catch e { fail Failure.unreadable("{file}: {e.reason}") }
  reader.read_all() catch e { fail Failure.unreadable("{file}: {e.reason}") }
}

fn mistake_in(file: cli.File, mistake: Mistake) -> Failure {
  :bad_input("{file}: line {mistake.line}: {system.unquoted_line(mistake.message)}")
}

fn playlist(options: Options) -> Text {
  station = wiring.parse(read(options.wiring_file)) catch Mistake(mistake) {
    fail mistake_in(options.wiring_file, mistake)
  }

  var parsed = List<List<Event>>()
  for log, file in options.log_files {
    parsed.push(logs.parse(station, read(file), log) catch Mistake(mistake) {
      fail mistake_in(file, mistake)
    })
  }

  events = logs.merge(parsed)
  broadcast = replay.run(station, events) catch e {
    fail match e {
      replay.NoEvents(_) => Failure.bad_input("the logs have no events")
      replay.NothingToResume(resume) => mistake_in(options.log_files[resume.origin.log], Mistake {
        line: resume.origin.line,
        message: "this player has no track to resume",
      })
    }
  }

  report.write(station, broadcast, options.longest_dip, events[0].offset)
}

fn main() -> u8 {
  options = cli.read<Options>("aired") catch e { return cli.report(e) }
  text = playlist(options) catch failure {
    return match failure {
      :bad_input(message) => io.report(1, "aired: {message}")
      :unreadable(message) => io.report(2, "aired: {message}")
    }
  }

  io.with_stdout(add => add(text)) catch e {
    return io.report(2, "aired: the playlist is incomplete: {e}")
  }

  0
}

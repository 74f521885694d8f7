// aired [OPTION]... WIRING LOG...
//
// Prints what a radio station's listeners heard. Only this module and input.stet use ports.
import cli
import io
import ./input { Failure }
import ./logs
import ./music_return { Form, Request }
import ./off_air
import ./playlist
import ./plays { DipLimit }
import ./report { Report }
import ./selection { Exclusions, Period }
import ./wiring { PartId, Wiring }

// Replays a station's logs through its wiring, and prints what went out on air.
data Options {
  wiring_file: cli.File,       // the station's parts and wires
  log_files: LogFiles,         // events of players, faders, mics and switches
  longest_dip: DipLimit = 5s,  // the longest gap that doesn't split a play
  longest_segue: Length?,      // the longest gap between plays that gets no row (0s by default)
  form: Form?,                 // print the music return as CSV, in place of the playlist
  from: logs.Time?,            // return only plays that are first heard at or after this time
  to: logs.Time?,              // return only plays that are first heard before this time
  not_music: List<Text>,       // leave this player's plays out of the return
  shortest: Length?,           // leave out plays that were heard for less than this (0s by default)
}
  where longest_segue is none or form is none, "--segue can't be used with --return",
    from is none or form is not none, "--from needs --return",
    to is none or form is not none, "--to needs --return",
    not_music.is_empty() or form is not none, "--not-music needs --return",
    shortest is none or form is not none, "--shortest needs --return",
    if from is some(start) and to is some(end) { start.at < end.at }, "--to isn't after --from"

Options is cli.Cli {
  wiring_file as "WIRING",
  log_files as "LOG",
  longest_dip as "--dip LENGTH",
  longest_segue as "--segue LENGTH",
  form as "--return FORM",
  from as "--from TIME",
  to as "--to TIME",
  not_music as "--not-music PLAYER",
  shortest as "--shortest LENGTH"
}

type LogFiles = List<cli.File> where it.size > 0
type Length = Duration where it >= 0s, "can't be negative"

// `text` is for standard output, and `notices` for standard error.
type Output { text: Text, notices: Text = "" }

fn not_music_player(station: Wiring, name: Str) -> PartId {
  if station.find(name) is some(part) and station.parts[part].kind is :player { return part }
  fail Failure.wrong_option("--not-music: the wiring has no player called {name}")
}

// The report is of the wiring that was read, and has just what all the given logs put on air.
spec fn is_true_to_the_logs(report: Report, options: Options) -> Bool {
  (last wiring.parse returned station and station == report.station)
    and last input.read_logs(_, files) returned given
    and identical(files, options.log_files[..])
    and report.is_true_to(given.events, options.longest_dip)
}

fn prepare_playlist(options: Options) -> Output {
  claim before playlist.write(report, limit) {
    is_true_to_the_logs(report, options) and limit == (options.longest_segue else 0s)
  }

  claim if succeeds { last playlist.write returned text and result.text == text }

  station = input.read_wiring(options.wiring_file)
  given = input.read_logs(station, options.log_files)
  report = given.report(station, options.longest_dip)
  Output { text: playlist.write(report, options.longest_segue else 0s) }
}

fn prepare_return(options: Options, form: Form) -> Output {
  // A return has the same plays as a playlist, and the form, period and length that were given.
  claim before music_return.write(report, request, _) {
    is_true_to_the_logs(report, options)
      and request.form == form
      and request.period == Period { start: options.from?.at, end: options.to?.at }
      and request.exclusions.shortest == (options.shortest else 0s)
  }

  // Its notices are of just the players that those logs kept off air in that period.
  claim before music_return.write(report, request, noticed) {
    (period, not_music) = (request.period, request.exclusions.not_music)
    last input.read_logs returned given
      and off_air.are_all_off_air(report.station, given.events, period, not_music, noticed)
  }

  claim if succeeds {
    last music_return.write returned written and result.text == written.csv
  }

  station = input.read_wiring(options.wiring_file)
  not_music = options.not_music.map(name => not_music_player(station, name))
  given = input.read_logs(station, options.log_files)
  report = given.report(station, options.longest_dip)

  // The events take much memory. This is their last use, so they're freed before any writing.
  period = Period { start: options.from?.at, end: options.to?.at }
  kept_off = off_air.find(station, given.events, period, not_music)

  exclusions = Exclusions { not_music, shortest: options.shortest else 0s }
  request = Request { form, period, exclusions, offset: options.from?.offset else report.offset }
  written = music_return.write(report, request, kept_off)
  Output { text: written.csv, notices: written.notices }
}

fn prepare_output(options: Options) -> Output {
  claim if succeeds and options.form is none {
    last prepare_playlist(given) returned output and identical(given, options) and result == output
  }

  claim if succeeds and options.form is some(form) {
    last prepare_return(given, chosen) returned output
      and identical(given, options)
      and chosen == form
      and result == output
  }

  if options.form is some(form) { prepare_return(options, form) } else { prepare_playlist(options) }
}

fn main() -> u8 {
  // A playlist or a return is printed only if the whole input was understood, and then in full.
  claim if result == 0 {
    cli.read<Options> failed _
      or (last prepare_output returned output and io.printed() == output.text.bytes)
  }

  claim if prepare_output failed _ { result != 0 and io.with_stdout never called }

  options = cli.read<Options>("aired") catch e { return cli.report(e) }
  output = prepare_output(options) catch failure {
    return match failure {
      :bad_input(message) => io.report(1, "aired: {message}")
      :unreadable(message) | :wrong_option(message) => io.report(2, "aired: {message}")
    }
  }

  io.with_stdout(add => add(output.text)) catch e {
    what: LogLine = if options.form is none { "playlist" } else { "return" }
    return io.report(2, "aired: the {what} is incomplete: {e}")
  }

  if not output.notices.is_empty() { io.print_error(output.notices.trim_suffix("\n")) }

  0
}

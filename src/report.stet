// What the playlist and the return are both written from, and its names for tracks and causes.
part proofs/report

import time
import ./blame { Blocker, CutOff }
import ./logs { Event }
import ./notation { Notation }
import ./part_state { TrackId }
import ./plays { DipLimit, Play, are_plays_of }
import ./replay { Broadcast, is_on_air, is_replay }
import ./timeline
import ./wiring { PartId, Wiring }

// A log that was given on the command line.
pub data LogFile { name: Text, has_events: Bool }

pub data Report {
  station: read Wiring,
  broadcast: Broadcast,
  aired: List<Play>,
  log_files: List<LogFile>,  // Indexed by an Origin's `log`.
  offset: time.Offset,       // The earliest event's.
  notation: Notation,
}

// It has just what these events put on air, and just the plays that make that up.
pub spec fn Report.is_true_to(self, events: [Event], longest_dip: Duration) -> Bool {
  is_replay(@station, events, @broadcast)
    and are_plays_of(
      @aired,
      longest_dip,
      (track, moment) => is_on_air(@station, events, track, moment),
    )
}

// The events have to be in order of time. This doesn't hold on to them, so they can be freed.
pub fn Report.new(
  station: Wiring,
  events: [Event],
  take log_files: List<LogFile>,
  longest_dip: DipLimit,
) -> Report {
  from station
  claim if succeeds {
    result.station == station and result.is_true_to(events, longest_dip)
  }

  broadcast = replay.run(station, events)
  aired = plays.find(broadcast.timeline, longest_dip)
  proof plays_follow_the_logs(station, events, broadcast, longest_dip, aired)
  offset = events[0].time.offset
  notation = Notation(broadcast.timeline, offset)
  Report { station, broadcast, aired, log_files, offset, notation }
}

pub fn Report.part_name(self, part: PartId) -> Text { @station.parts[part].name }

pub fn Report.track_name(self, id: TrackId) -> Text {
  track = @broadcast.tracks[id]
  "{track.title} [{@part_name(track.player)}]"
}

fn Report.describe_blocker(self, blocker: Blocker) -> Text {
  part = @station.parts[blocker.part]
  setting = match blocker.state {
    :closed => "closed"
    :selecting(input) => "set to {@part_name(input)}"
    :unlogged => "not logged yet"
    else => panic("only a closed fader or a switch can be in the way")
  }

  "{part.kind.name} {part.name} {setting}"
}

pub fn Report.source_name(self, cut_off: CutOff) -> Text {
  if cut_off.state is :playing(track) { return @track_name(track) }
  "mic {@part_name(cut_off.source)}"
}

pub fn Report.describe_cut_off(self, cut_off: CutOff) -> Text {
  source = @source_name(cut_off)
  if cut_off.blockers.is_empty() { return "{source} isn't wired to the stream" }
  "{cut_off.blockers.map(blocker => @describe_blocker(blocker)).join(" and ")}, cutting off {source}"
}

// How the report writes times and lengths. Nothing is rounded, so its figures add up.
import time
import zone
import ./timeline { Timeline }

// Decimal places of a second.
type Places = Int where 0 <= it <= 6

pub type Notation { offset: zone.Offset, places: Places }

// Uses whole seconds, milliseconds or microseconds, whichever the timeline needs.
pub fn Notation.new(timeline: Timeline, offset: time.Offset) -> Notation {
  places: Places = if is_in_steps(timeline, 1s) {
    0
  } else if is_in_steps(timeline, 1ms) {
    3
  } else {
    6
  }

  Notation { offset: zone.Offset { seconds: offset * 60, name: "" }, places }
}

fn is_in_steps(timeline: Timeline, step: Duration) -> Bool {
  timeline.start.round_down(step) == timeline.start
    and timeline.stretches.all(stretch => stretch.span.end.round_down(step) == stretch.span.end)
}

fn Notation.fraction(self, micros: Int) -> Text {
  if @places == 0 { "" } else { ".{micros.floor_mod(1_000_000).zero_pad(6)[..@places]}" }
}

pub fn Notation.zone_name(self) -> Text { @offset.format("UTC%:z", Moment.epoch()) }

pub fn Notation.time_of_day(self, at: Moment) -> Text {
  @offset.format("%H:%M:%S", at) + @fraction(at.micros())
}

pub fn Notation.date_and_time(self, at: Moment) -> Text {
  "{@offset.format("%Y-%m-%d", at)} {@time_of_day(at)}"
}

// Writes 3:05, or 1:03:05 from an hour up.
pub fn Notation.length(self, length: Duration) -> Text {
  require length >= 0s

  (hours, minutes) = (length / 1h, length / 1m % 60)
  head = if hours == 0 { "{minutes}" } else { "{hours}:{minutes.zero_pad(2)}" }
  "{head}:{(length.seconds() % 60).zero_pad(2)}{@fraction(length.micros())}"
}

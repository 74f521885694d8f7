// The time that the logs cover, cut into stretches in which the sound doesn't change.
import ./sound { Sound }

// Includes its start but not its end.
pub data Span { start: Moment, end: Moment } where start < end

pub fn Span.length(self) -> Duration { @end - @start }

pub data Stretch { span: Span, sound: Sound }

pub type Timeline {
  pub readonly start: Moment,
  pub readonly end: Moment,
  pub readonly stretches: List<Stretch>,
}
  // Each moment from the start to the end is in exactly one stretch.
  claim if @stretches.is_empty() {
    @start == @end
  } else {
    @stretches[0].span.start == @start and @stretches[@stretches.size - 1].span.end == @end
  }
  claim every at in 1..@stretches.size { @stretches[at - 1].span.end == @stretches[at].span.start }

pub fn Timeline.new(start: Moment) -> Timeline { Timeline { start, end: start, stretches: [] } }

// Records that this sound was heard from the timeline's end until the given moment.
pub fn Timeline.extend(edit self, until: Moment, take heard: Sound) {
  require @end < until

  if edit @stretches.last() is some(last) and last.sound == heard {
    last.span.end = until
  } else {
    @stretches.push(Stretch { span: Span { start: @end, end: until }, sound: heard })
  }

  @end = until
}

// The time that the logs cover, cut into stretches in which the sound doesn't change.
part proofs/timeline

import ./part_state { TrackId }
import ./sound { Sound }

// Includes its start but not its end.
pub data Span { start: Moment, end: Moment } where start < end

pub fn Span.length(self) -> Duration {
  claim result.micros() == @end.micros() - @start.micros()

  @end - @start
}

// Claims give a moment as its `micros()`, so that they can count moments.
pub spec fn Span.has(self, moment: Int) -> Bool { @start.micros() <= moment < @end.micros() }

pub data Stretch { span: Span, sound: Sound }

pub type Timeline {
  pub readonly start: Moment,
  pub readonly end: Moment,
  pub readonly stretches: List<Stretch>,
}
  // Each moment from the start to the end is in exactly one stretch.
  claim if @stretches.is_empty() {
    @start == @end
  } else {
    @stretches[0].span.start == @start and @stretches[@stretches.size - 1].span.end == @end
  }
  claim every at in 1..@stretches.size { @stretches[at - 1].span.end == @stretches[at].span.start }

// Nothing is heard outside the timeline.
pub spec fn Timeline.sound_at(self, moment: Int) -> Sound {
  stretch = @stretches.first_where(stretch => stretch.span.has(moment)) else return Sound {}
  stretch.sound
}

pub spec fn Timeline.has_track(self, track: TrackId, moment: Int) -> Bool {
  @sound_at(moment).tracks.has(track)
}

// How many microseconds had such a sound.
pub spec fn Timeline.count_moments(self, is_counted: fn(Sound) -> Bool) -> Int {
  range_list(@start.micros(), @end.micros()).count(moment => is_counted(@sound_at(moment)))
}

pub fn Timeline.new(start: Moment) -> Timeline { Timeline { start, end: start, stretches: [] } }

pub fn Timeline.starting_in(self, span: Span) -> [Stretch] {
  first = @stretches.partition_point(stretch => stretch.span.start < span.start)
  next = @stretches.partition_point(stretch => stretch.span.start < span.end)
  @stretches[first..next]
}

// Records that this sound was heard from the timeline's end until the given moment. If it's the
// same sound as before, that stretch carries on, with its blockers in the order that they began.
pub fn Timeline.extend(edit self, until: Moment, take heard: Sound) {
  require @end < until
  claim @start == old @start and @end == until

  // What was recorded earlier stays as it was.
  claim every moment: Int {
    if (old @end).micros() <= moment < until.micros() {
      sound.are_alike(@sound_at(moment), heard)
    } else {
      @sound_at(moment) == (old self).sound_at(moment)
    }
  } by {
    stretches_are_in_order(old self)
  }

  if edit @stretches.last() is some(last) and last.sound.is_same_as(heard) {
    last.span.end = until
  } else {
    @stretches.push(Stretch { span: Span { start: @end, end: until }, sound: heard })
  }

  @end = until
}

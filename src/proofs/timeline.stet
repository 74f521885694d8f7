// What follows from a timeline's stretches being end to end.
part of timeline

pub proof fn stretches_are_in_order(timeline: Timeline) {
  claim timeline.start <= timeline.end
  claim every later, stretch in timeline.stretches {
    timeline.start <= stretch.span.start
      and stretch.span.end <= timeline.end
      and every earlier in 0..later { timeline.stretches[earlier].span.end <= stretch.span.start }
  }
}

pub proof fn found_in_its_stretch(timeline: Timeline, moment: Int) {
  claim every stretch in timeline.stretches {
    if stretch.span.has(moment) { timeline.sound_at(moment) == stretch.sound }
  }

  claim if timeline.start.micros() <= moment < timeline.end.micros() {
    any stretch in timeline.stretches { stretch.span.has(moment) }
  } else {
    timeline.sound_at(moment) == Sound {}
  }

  stretches_are_in_order(timeline)
  prove every last in timeline.stretches {
    if timeline.start.micros() <= moment < last.span.end.micros() {
      any stretch in timeline.stretches { stretch.span.has(moment) }
    }
  }
}

// Adding up the lengths of stretches counts each of their moments once.
pub proof fn lengths_count_moments(timeline: Timeline, is_counted: fn(Sound) -> Bool) {
  claim timeline.count_moments(is_counted)
    == timeline.stretches.sum(stretch => if is_counted(stretch.sound) {
      stretch.span.length().micros()
    } else {
      0
    })

  first_lengths_count_moments(timeline, timeline.stretches.size, is_counted)
}

proof fn first_lengths_count_moments(timeline: Timeline, done: Int, is_counted: fn(Sound) -> Bool) {
  require 0 <= done <= timeline.stretches.size

  spec start = timeline.start.micros()
  spec end = if done == 0 { start } else { timeline.stretches[done - 1].span.end.micros() }
  claim range_list(start, end).count(moment => is_counted(timeline.sound_at(moment)))
    == timeline.stretches[..done].sum(stretch => if is_counted(stretch.sound) {
      stretch.span.length().micros()
    } else {
      0
    })

  if done > 0 {
    last = timeline.stretches[done - 1]
    middle = last.span.start.micros()
    stretches_are_in_order(timeline)
    first_lengths_count_moments(timeline, done - 1, is_counted)
    prove every moment in middle..end { timeline.sound_at(moment) == last.sound }

    prove range_list(middle, end).count(moment => is_counted(timeline.sound_at(moment)))
      == if is_counted(last.sound) { end - middle } else { 0 }
    prove range_list(start, end) == range_list(start, middle) + range_list(middle, end)
  }
}

// What follows from a timeline's stretches being end to end.
part of timeline

pub proof fn stretches_are_in_order(timeline: Timeline) {
  claim timeline.start <= timeline.end
  claim every later, stretch in timeline.stretches {
    timeline.start <= stretch.span.start
      and stretch.span.end <= timeline.end
      and every earlier in 0..later { timeline.stretches[earlier].span.end <= stretch.span.start }
  }
}

pub proof fn found_in_its_stretch(timeline: Timeline, moment: Int) {
  claim every stretch in timeline.stretches {
    if stretch.span.has(moment) { timeline.sound_at(moment) == stretch.sound }
  }

  claim if timeline.start.micros() <= moment < timeline.end.micros() {
    any stretch in timeline.stretches { stretch.span.has(moment) }
  } else {
    timeline.sound_at(moment) == Sound {}
  }

  stretches_are_in_order(timeline)
  prove every last in timeline.stretches {
    if timeline.start.micros() <= moment < last.span.end.micros() {
      any stretch in timeline.stretches { stretch.span.has(moment) }
    }
  }
}

// Why `merge` keeps every event, and breaks ties as it says.
part of logs

proof fn reordered_logs(a: [List<Event>], b: [List<Event>]) {
  require is_permutation(a, b)
  claim is_permutation(all_events(a), all_events(b))

  prove every event: Event {
    all_events(a).count_of(event) == all_events(b).count_of(event)
  } by {
    counted_by_log(a, event)
  }
}

proof fn counted_by_log(logs: [List<Event>], event: Event) {
  claim all_events(logs).count_of(event) == logs.sum(log => log.count_of(event))
}

spec fn all_go_first(given: [List<Event>], events: [Event]) -> Bool {
  every later in 0..events.size {
    every earlier in 0..later {
      goes_first(given, events[earlier].origin, events[later].origin)
    }
  }
}

spec fn log_goes_first(given: [List<Event>], a: [Event], b: [Event]) -> Bool {
  every first in a {
    every second in b { goes_first(given, first.origin, second.origin) }
  }
}

spec fn are_logs_in_order(given: [List<Event>], ordered: [List<Event>]) -> Bool {
  every later, log in ordered {
    all_go_first(given, log)
      and every earlier in 0..later { log_goes_first(given, ordered[earlier], log) }
  }
}

proof fn sorted_logs_are_in_order(
  given: [List<Event>],
  kept: [List<Event>],
  ordered: [List<Event>],
) {
  require are_numbered(given), kept == given.filter(log => not log.is_empty())
  require ordered.sorted((a, b) => beginning(a) < beginning(b))
  require keeps_ties(ordered, kept, (a, b) => beginning(a) < beginning(b))
  claim are_logs_in_order(given, ordered)

  prove every later in 0..kept.size {
    every earlier in 0..later { kept[earlier][0].origin.log < kept[later][0].origin.log }
  }
}

proof fn joined_in_order(given: [List<Event>], ordered: [List<Event>]) {
  require are_logs_in_order(given, ordered)
  claim all_go_first(given, all_events(ordered))

  if ordered.last() is some(last) {
    rest = ordered[..ordered.size - 1]
    joined_in_order(given, rest)
    prove every event in all_events(rest) {
      any log in rest { log.has(event) }
    }
  }
}

proof fn ties_stay_in_order(given: [List<Event>], joined: [Event], events: [Event]) {
  require all_go_first(given, joined)
  require keeps_ties(events, joined, (a, b) => a.time.at.micros() < b.time.at.micros())
  claim are_ties_in_order(given, events)
}

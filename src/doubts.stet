// Finds the players whose music may be missing from a return, because the logs or the wiring don't
// say how it could have reached the stream.
import ./blame { is_to_blame }
import ./blocked_routes { is_route }
import ./logs { Event, is_in_time_order }
import ./open_paths { Path }
import ./part_state { State }
import ./playhead { Playhead, states_at }
import ./selection { Period }
import ./wiring { PartId, Wiring, stream }

// A player was cut off by a control that had had no event. With no control, it isn't wired to the
// stream.
pub data Doubt { player: PartId, control: PartId? }

spec fn is_doubt(station: Wiring, states: [State], not_music: [PartId], doubt: Doubt) -> Bool {
  states.get(doubt.player) is some(:playing(_))
    and not not_music.has(doubt.player)
    and if doubt.control is some(control) {
      is_to_blame(station, states, doubt.player, control) and states.get(control) == State.unlogged
    } else {
      every route: Path { not is_route(station, doubt.player, stream, route.wires) }
    }
}

// The doubt held at some moment of the period that the first `until` events cover.
pub spec fn is_doubt_in(
  station: Wiring,
  events: [Event],
  period: Period,
  not_music: [PartId],
  until: Int,
  doubt: Doubt,
) -> Bool {
  0 < until <= events.size
    and any moment in events[0].time.at.micros()..events[until - 1].time.at.micros() {
      period.has_moment(moment)
        and is_doubt(station, states_at(station, events, moment), not_music, doubt)
    }
}

fn unlogged_blockers(
  station: Wiring,
  states: [State],
  player: PartId,
  to_stream: [Size?],
) -> List<Doubt> {
  require states.size == station.parts.size, player < states.size, to_stream.size == states.size
  proved require every part, fewest in to_stream {
    blocked_routes.is_fewest(station, states, part, stream, fewest)
  }

  claim every doubt: Doubt {
    result.has(doubt)
      == (doubt.player == player
        and doubt.control is some(control)
        and is_to_blame(station, states, player, control)
        and states.get(control) == State.unlogged)
  }

  blockers = blame.blockers(station, states, player, to_stream).keys()
  prove every control: PartId {
    blockers.has(blame.Blocker { part: control, state: :unlogged })
      == (is_to_blame(station, states, player, control) and states.get(control) == State.unlogged)
  }

  blockers
    .filter(blocker => blocker.state is :unlogged)
    .map(blocker => Doubt { player, control: blocker.part })
}

// The doubts that hold while the parts are in these states.
fn doubts_in(station: Wiring, states: [State], not_music: [PartId]) -> List<Doubt> {
  require states.size == station.parts.size
  claim every doubt: Doubt {
    result.has(doubt) == is_doubt(station, states, not_music, doubt)
  }

  var is_any_unlogged = false
  for id, part in station.parts {
    if part.kind is :fader | :switch and states[id] is :unlogged { is_any_unlogged = true }
  }

  prove every player: PartId {
    every control: PartId {
      if is_to_blame(station, states, player, control) and states.get(control) == State.unlogged {
        is_any_unlogged
      }
    }
  } by {
    blame.only_controls_are_to_blame(station, states, player, control)
  }

  to_stream = blocked_routes.fewest_obstacles(station, states, stream, :upstream)
  var found = List<Doubt>()
  for player, state in states {
    invariant every doubt: Doubt {
      found.has(doubt) == (doubt.player < player and is_doubt(station, states, not_music, doubt))
    }

    if state is not :playing(_) or not_music.has(player) { continue }
    if to_stream[player] is none {
      found.push(Doubt { player, control: none })
    } else if is_any_unlogged {  // Blame is costly, and most logs soon set every control.
      found += unlogged_blockers(station, states, player, to_stream)
    }
  }

  found
}

// The timeline only has causes for its silences, so this follows the events again. The doubts are
// in the order that the wiring declares their players, and then their controls.
pub fn find(station: Wiring, events: [Event], period: Period, not_music: [PartId]) -> List<Doubt> {
  proved require is_in_time_order(events)
  claim every doubt: Doubt {
    result.has(doubt) == is_doubt_in(station, events, period, not_music, events.size, doubt)
  }

  var head = Playhead(station, events), found = Set<Doubt>(), is_checked = false
  for at in 0..events.size {
    invariant head.station == station and head.events == events and head.done == at
    invariant every doubt: Doubt {
      found.has(doubt) == is_doubt_in(station, events, period, not_music, at, doubt)
    }

    invariant if is_checked {
      every doubt: Doubt {
        if is_doubt(station, head.states, not_music, doubt) { found.has(doubt) }
      }
    }

    if head.steady_span() is some(span) and not is_checked and period.overlaps(span) {
      found.extend(doubts_in(station, head.states, not_music))
      is_checked = true
    }

    if head.advance() { is_checked = false }  // Most moves of a fader change nothing.
  }

  found.into_list().sorted_by(doubt => (doubt.player, doubt.control else stream))
}

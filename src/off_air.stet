// Finds the players whose music may be missing from a return, because the logs or the wiring don't
// say how it could have reached the stream.
import ./blame { is_to_blame }
import ./blocked_routes { is_route }
import ./logs { Event, is_in_time_order }
import ./open_paths { Path }
import ./part_state { State }
import ./playhead { Playhead, states_at }
import ./selection { Period }
import ./wiring { PartId, Wiring, stream }

// The player isn't wired to the stream, or it was cut off by a control that had had no event.
pub type Reason = unwired | unlogged(control: PartId)

// A player that was kept off air while it played. Each of these gets a notice.
pub data OffAir { player: PartId, reason: Reason }

// The order in which the wiring declares the players, and then the controls. An unwired player has
// no other reason to be compared with.
fn OffAir.goes_before(self, other: OffAir) -> Bool {
  if @player != other.player { return @player < other.player }
  @reason is :unlogged(control) and other.reason is :unlogged(next) and control < next
}

spec fn is_off_air(station: Wiring, states: [State], not_music: [PartId], off: OffAir) -> Bool {
  states.get(off.player) is some(:playing(_))
    and not not_music.has(off.player)
    and match off.reason {
      :unwired => every route: Path { not is_route(station, off.player, stream, route.wires) }
      :unlogged(control) =>
        is_to_blame(station, states, off.player, control) and states.get(control) == State.unlogged
    }
}

// It was so at some moment of the period that the first `until` events cover.
spec fn is_off_air_in(
  station: Wiring,
  events: [Event],
  period: Period,
  not_music: [PartId],
  until: Int,
  off: OffAir,
) -> Bool {
  0 < until <= events.size
    and any moment in events[0].time.at.micros()..events[until - 1].time.at.micros() {
      period.has_moment(moment)
        and is_off_air(station, states_at(station, events, moment), not_music, off)
    }
}

// The list has each player that these logs kept off air in the period, and why, and no more.
pub spec fn are_all_off_air(
  station: Wiring,
  events: [Event],
  period: Period,
  not_music: [PartId],
  listed: [OffAir],
) -> Bool {
  every off: OffAir {
    listed.has(off) == is_off_air_in(station, events, period, not_music, events.size, off)
  }
}

fn unlogged_blockers(
  station: Wiring,
  states: [State],
  player: PartId,
  to_stream: [Size?],
) -> List<OffAir> {
  require states.size == station.parts.size, player < states.size, to_stream.size == states.size
  proved require every part, fewest in to_stream {
    blocked_routes.is_fewest(station, states, part, stream, fewest)
  }

  claim every off: OffAir {
    result.has(off)
      == (off.player == player
        and off.reason is :unlogged(control)
        and is_to_blame(station, states, player, control)
        and states.get(control) == State.unlogged)
  }

  blockers = blame.blockers(station, states, player, to_stream)
  prove every control: PartId {
    blockers.has(blame.Blocker { part: control, state: :unlogged })
      == (is_to_blame(station, states, player, control) and states.get(control) == State.unlogged)
  }

  blockers
    .filter(blocker => blocker.state is :unlogged)
    .map(blocker => OffAir { player, reason: :unlogged(blocker.part) })
}

// The players that are kept off air while the parts are in these states.
fn find_in_states(station: Wiring, states: [State], not_music: [PartId]) -> List<OffAir> {
  require states.size == station.parts.size
  claim every off: OffAir {
    result.has(off) == is_off_air(station, states, not_music, off)
  }

  var is_any_unlogged = false
  for id, part in station.parts {
    if part.kind is :fader | :switch and states[id] is :unlogged { is_any_unlogged = true }
  }

  prove every player: PartId {
    every control: PartId {
      if is_to_blame(station, states, player, control) and states.get(control) == State.unlogged {
        is_any_unlogged
      }
    }
  } by {
    blame.only_controls_are_to_blame(station, states, player, control)
  }

  to_stream = blocked_routes.fewest_obstacles(station, states, stream, :upstream)
  var found = List<OffAir>()
  for player, state in states {
    invariant every off: OffAir {
      found.has(off) == (off.player < player and is_off_air(station, states, not_music, off))
    }

    if state is not :playing(_) or not_music.has(player) { continue }
    if to_stream[player] is none {
      found.push(OffAir { player, reason: :unwired })
    } else if is_any_unlogged {  // Blame is costly, and most logs soon set every control.
      found += unlogged_blockers(station, states, player, to_stream)
    }
  }

  found
}

// The timeline only has causes for its silences, so this goes through the events again.
pub fn find(station: Wiring, events: [Event], period: Period, not_music: [PartId]) -> List<OffAir> {
  proved require is_in_time_order(events)
  claim are_all_off_air(station, events, period, not_music, result)

  var head = Playhead(station, events), found = Set<OffAir>(), is_checked = false
  for at in 0..events.size {
    invariant head.station == station and head.events == events and head.done == at
    invariant every off: OffAir {
      found.has(off) == is_off_air_in(station, events, period, not_music, at, off)
    }

    invariant if is_checked {
      every off: OffAir {
        if is_off_air(station, head.states, not_music, off) { found.has(off) }
      }
    }

    if head.steady_span() is some(span) and not is_checked and period.overlaps(span) {
      found.extend(find_in_states(station, head.states, not_music))
      is_checked = true
    }

    if head.advance() { is_checked = false }  // Most moves of a fader change nothing.
  }

  var listed = found.into_list()
  listed.sort_with((a, b) => a.goes_before(b))
  listed
}

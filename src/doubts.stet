// Finds the players whose music may be missing from a return, because the logs or the wiring don't
// say how it could have reached the stream.
import ./blame
import ./logs { Event }
import ./replay
import ./routes
import ./routing { State }
import ./selection { Period }
import ./wiring { PartId, Wiring, stream }

// A player was cut off by a control that had had no event. With no control, it isn't wired to the
// stream.
pub data Doubt { player: PartId, control: PartId? }

fn doubts_in(station: Wiring, states: [State], not_music: [PartId]) -> List<Doubt> {
  require states.size == station.parts.size

  var is_any_unlogged = false
  for id, part in station.parts {
    if part.kind is :fader | :switch and states[id] is :unlogged { is_any_unlogged = true }
  }

  to_stream = routes.fewest_obstacles(station, states, stream, :upstream)
  var found = List<Doubt>()
  for player, state in states {
    if state is not :playing(_) or not_music.has(player) { continue }
    if to_stream[player] is none {
      found.push(Doubt { player, control: none })
    } else if is_any_unlogged {  // Blame is costly, and most logs soon set every control.
      for blocker in blame.blockers(station, states, player, to_stream) {
        if blocker.state is :unlogged { found.push(Doubt { player, control: blocker.part }) }
      }
    }
  }

  found
}

// The timeline only has causes for its silences, so this follows the events again. The doubts are
// in the order that the wiring declares their players, and then their controls.
pub fn find(station: Wiring, events: [Event], period: Period, not_music: [PartId]) -> List<Doubt> {
  var states = List.filled(station.parts.size, State.unlogged), started: Size = 0
  var found = Set<Doubt>(), is_checked = false
  for at, event in events {
    if at > 0 and not is_checked and period.overlaps(events[at - 1].at, event.at) {
      found.extend(doubts_in(station, states, not_music))
      is_checked = true
    }

    next = replay.next_state(states[event.part], event.action, started)
    if next != states[event.part] { is_checked = false }  // Most moves of a fader change nothing.
    states[event.part] = next
    if event.action is :play(_) { started += 1 }
  }

  found.into_list().sorted_by(doubt => (doubt.player, doubt.control else stream))
}

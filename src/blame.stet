// Explains a silence: which faders and switches kept each running source from the stream.
import ./routes
import ./routing { State }
import ./wiring { PartId, Wiring, stream }

// A fader or a switch that was in the way, and how it was set.
pub data Blocker { part: PartId, state: State }

// A source that was running but not heard. It has no blockers if no wires lead to the stream.
pub data CutOff { source: PartId, state: State, blockers: List<Blocker> }

// Lists the playing players and the live mics. Call it only during a silence.
pub fn cut_off_sources(station: Wiring, states: [State]) -> List<CutOff> {
  require states.size == station.parts.size

  var cut_off = List<CutOff>()
  for source, state in states {
    if state is :playing(_) | :on {
      cut_off.push(CutOff { source, state, blockers: blockers(station, states, source) })
    }
  }

  cut_off
}

// Of the source's routes to the stream, those with the fewest things in the way are the ones that
// somebody most likely meant to use. This returns what blocks them, nearest to the source first.
fn blockers(station: Wiring, states: [State], source: PartId) -> List<Blocker> {
  require states.size == station.parts.size, source < states.size

  // An open fader is never blamed, and what's said of a blocker is how it was really set.
  claim every blocker in result {
    blocker.part < states.size
      and blocker.state == states[blocker.part]
      and if station.parts[blocker.part].kind is :fader { blocker.state is not :open }
  }

  from_source = routes.fewest_obstacles(station, states, source, :downstream)
  to_stream = routes.fewest_obstacles(station, states, stream, :upstream)
  fewest = from_source[stream] else return []

  var found = List<Blocker>()
  for passed in 0..fewest {
    for wire in station.wires {
      is_next_on_a_best_route =
        from_source[wire.source] == passed and to_stream[wire.target] == fewest - passed - 1
      if is_next_on_a_best_route and not routing.is_open(station, states, wire) {
        found.push_unique(Blocker { part: wire.target, state: states[wire.target] })
      }
    }
  }

  found
}

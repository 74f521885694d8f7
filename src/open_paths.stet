// Finds which parts have an open path to the stream, and so what's on air.
//
// The search in blocked_routes.stet could tell that too, from a count of no obstacles. But this is
// asked at every instant of the logs, and counting would add about a tenth to a return's work.
part proofs/open_paths

import ./part_state { State, is_open, lets_through }
import ./wiring { Wire, Wiring, stream }

// The spec's "open path": a chain of the station's wires from `start` to the stream, on which every
// fader is open and every switch is set to the part before it.
pub spec fn is_open_path(station: Wiring, states: [State], start: Int, path: [Wire]) -> Bool {
  wire = path.first() else return start == stream
  station.wires.has(wire)
    and wire.source == start
    and lets_through(station, states, wire)
    and is_open_path(station, states, wire.target, path[1..])
}

pub spec data Path { wires: List<Wire> }

pub spec fn has_open_path(station: Wiring, states: [State], start: Int) -> Bool {
  any path: Path { is_open_path(station, states, start, path.wires) }
}

// Returns a flag for each part, which says whether its sound would reach the stream.
pub fn connected(station: Wiring, states: [State]) -> List<Bool> {
  require states.size == station.parts.size
  claim result.size == station.parts.size
  claim every part in 0..result.size { result[part] == has_open_path(station, states, part) }

  var is_connected = List.filled(station.parts.size, false)
  is_connected[stream] = true
  proof found_path(station, states, stream, Path { wires: [] })

  // Work back from the stream until a pass over the wires finds nothing new.
  loop {
    invariant are_all_connected(station, states, is_connected)

    var has_grown = false
    for at, wire in reverse station.wires {
      invariant are_all_connected(station, states, is_connected)
      invariant has_grown or none_missed(station, states, is_connected, station.wires[at..])

      if is_connected[wire.target]
          and not is_connected[wire.source]
          and is_open(station, states, wire) {
        proof one_wire_longer(station, states, wire)
        is_connected[wire.source] = true
        has_grown = true
      }
    }

    if not has_grown { break }
  }

  prove every part in 0..is_connected.size {
    if has_open_path(station, states, part) { is_connected[part] }
  } by {
    prove every path: Path {
      if is_open_path(station, states, part, path.wires) { is_connected[part] }
    } by {
      path_was_found(station, states, is_connected, part, path.wires)
    }
  }

  is_connected
}

// Counts the faders and switches in the way of each route, to find what's to blame for a source
// that isn't heard. Only the search in open_paths.stet decides what's on air.
part proofs/blocked_routes

import ./open_paths { Path }
import ./part_state { State, lets_through }
import ./wiring { PartId, Wire, Wiring }

// A chain of the station's wires.
pub spec fn is_route(station: Wiring, start: Int, end: Int, route: [Wire]) -> Bool {
  wire = route.first() else return start == end
  station.wires.has(wire)
    and wire.source == start
    and is_route(station, wire.target, end, route[1..])
}

pub spec fn obstacles(station: Wiring, states: [State], route: [Wire]) -> Int {
  route.count(wire => not lets_through(station, states, wire))
}

// `fewest` is the least number of obstacles on any route, or none if there's no route.
pub spec fn is_fewest(
  station: Wiring,
  states: [State],
  start: Int,
  end: Int,
  fewest: Size?,
) -> Bool {
  (if fewest is some(count) { has_route_with(station, states, start, end, count) })
    and every route: Path {
      if is_route(station, start, end, route.wires) {
        fewest is some(count) and count <= obstacles(station, states, route.wires)
      }
    }
}

pub spec fn has_route_with(
  station: Wiring,
  states: [State],
  start: Int,
  end: Int,
  count: Int,
) -> Bool {
  any route: Path {
    is_route(station, start, end, route.wires) and obstacles(station, states, route.wires) == count
  }
}

pub type Direction = downstream | upstream

// For each part, returns the fewest obstacles on the way to it from `origin`, or if the direction
// is upstream, on the way from it to `origin`.
pub fn fewest_obstacles(
  station: Wiring,
  states: [State],
  origin: PartId,
  direction: Direction,
) -> List<Size?> {
  require states.size == station.parts.size, origin < states.size
  claim result.size == station.parts.size
  claim every part, fewest in result {
    match direction {
      :downstream => is_fewest(station, states, origin, part, fewest)
      :upstream => is_fewest(station, states, part, origin, fewest)
    }
  }

  var fewest = List<Size?>.filled(station.parts.size, none)
  fewest[origin] = 0
  proof found_route(station, states, origin, origin, Path { wires: [] })

  // Pass over the wires until no part gets a better route. They're usually declared from the
  // sources to the stream, so going through them in the search's direction takes few passes.
  wires = match direction {
    :downstream => copy station.wires
    :upstream => station.wires.reversed()
  }

  loop {
    invariant are_all_real(station, states, origin, direction, fewest)

    var has_improved = false
    for at, wire in wires {
      invariant are_all_real(station, states, origin, direction, fewest)
      invariant has_improved or none_improves(station, states, direction, fewest, wires[..at])

      (near, far) = match direction {
        :downstream => (wire.source, wire.target)
        :upstream => (wire.target, wire.source)
      }

      so_far = fewest[near] else continue
      count = if part_state.is_open(station, states, wire) { so_far } else { so_far + 1 }
      if fewest[far] is some(best) and best <= count { continue }

      proof one_wire_further(station, states, origin, direction, wire, so_far)
      fewest[far] = count
      has_improved = true
    }

    if not has_improved { break }
  }

  prove every part in 0..fewest.size {
    match direction {
      :downstream => is_fewest(station, states, origin, part, fewest[part])
      :upstream => is_fewest(station, states, part, origin, fewest[part])
    }
  } by {
    settled_counts_are_fewest(station, states, origin, direction, fewest, part)
  }

  fewest
}

// How routes are joined and cut, and why `fewest_obstacles` ends with the best ones.
part of blocked_routes

pub proof fn found_route(station: Wiring, states: [State], start: Int, end: Int, route: Path) {
  require is_route(station, start, end, route.wires)
  claim has_route_with(station, states, start, end, obstacles(station, states, route.wires))
}

pub proof fn joined(
  station: Wiring,
  start: Int,
  middle: Int,
  end: Int,
  first: [Wire],
  second: [Wire],
) {
  require is_route(station, start, middle, first), is_route(station, middle, end, second)
  claim is_route(station, start, end, first + second)

  if first.first() is some(wire) {
    joined(station, wire.target, middle, end, first[1..], second)
  }
}

pub proof fn cut_at(station: Wiring, start: Int, end: Int, route: [Wire], at: Int) {
  require is_route(station, start, end, route), 0 <= at < route.size
  claim station.wires.has(route[at])
  claim is_route(station, start, route[at].source, route[..at])
  claim is_route(station, route[at].target, end, route[at + 1..])

  if at > 0 { cut_at(station, route[0].target, end, route[1..], at - 1) }
}

spec fn has_route_between(
  station: Wiring,
  states: [State],
  origin: Int,
  direction: Direction,
  part: Int,
  count: Int,
) -> Bool {
  match direction {
    :downstream => has_route_with(station, states, origin, part, count)
    :upstream => has_route_with(station, states, part, origin, count)
  }
}

spec fn are_all_real(
  station: Wiring,
  states: [State],
  origin: PartId,
  direction: Direction,
  counts: [Size?],
) -> Bool {
  counts.size == station.parts.size
    and origin < counts.size
    and counts[origin] == 0
    and every part in 0..counts.size {
      if counts[part] is some(count) {
        has_route_between(station, states, origin, direction, part, count)
      }
    }
}

// A route that has these ends and this many obstacles gives neither end a better count.
spec fn is_no_better(
  direction: Direction,
  counts: [Size?],
  start: Int,
  end: Int,
  more: Int,
) -> Bool {
  (near, far) = if direction is :downstream { (start, end) } else { (end, start) }
  0 <= start < counts.size
    and 0 <= end < counts.size
    and if counts[near] is some(so_far) { counts[far] is some(best) and best <= so_far + more }
}

spec fn none_improves(
  station: Wiring,
  states: [State],
  direction: Direction,
  counts: [Size?],
  wires: [Wire],
) -> Bool {
  every wire in wires {
    is_no_better(
      direction,
      counts,
      wire.source,
      wire.target,
      if lets_through(station, states, wire) { 0 } else { 1 },
    )
  }
}

pub proof fn one_wire_further(
  station: Wiring,
  states: [State],
  origin: Int,
  direction: Direction,
  wire: Wire,
  so_far: Int,
) {
  spec near = if direction is :downstream { wire.source } else { wire.target }
  spec far = if direction is :downstream { wire.target } else { wire.source }
  spec count = if lets_through(station, states, wire) { so_far } else { so_far + 1 }

  require station.wires.has(wire),
    has_route_between(station, states, origin, direction, near, so_far)

  claim has_route_between(station, states, origin, direction, far, count)

  prove is_route(station, wire.source, wire.target, [wire])
  prove every route: Path {
    if is_route(station, origin, wire.source, route.wires)
        and obstacles(station, states, route.wires) == so_far {
      has_route_with(station, states, origin, wire.target, count)
    }
  } by {
    joined(station, origin, wire.source, wire.target, route.wires, [wire])
    found_route(station, states, origin, wire.target, Path { wires: route.wires + [wire] })
  }

  prove every route: Path {
    if is_route(station, wire.target, origin, route.wires)
        and obstacles(station, states, route.wires) == so_far {
      has_route_with(station, states, wire.source, origin, count)
    }
  } by {
    joined(station, wire.source, wire.target, origin, [wire], route.wires)
    found_route(station, states, wire.source, origin, Path { wires: [wire] + route.wires })
  }
}

proof fn no_route_improves(
  station: Wiring,
  states: [State],
  direction: Direction,
  counts: [Size?],
  start: Int,
  end: Int,
  route: [Wire],
) {
  require none_improves(station, states, direction, counts, station.wires)
  require is_route(station, start, end, route), 0 <= start < counts.size
  claim is_no_better(direction, counts, start, end, obstacles(station, states, route))

  if route.first() is some(wire) {
    no_route_improves(station, states, direction, counts, wire.target, end, route[1..])
  }
}

proof fn settled_counts_are_fewest(
  station: Wiring,
  states: [State],
  origin: PartId,
  direction: Direction,
  counts: [Size?],
  part: Int,
) {
  require are_all_real(station, states, origin, direction, counts), 0 <= part < counts.size
  require none_improves(station, states, direction, counts, station.wires)

  spec start = if direction is :downstream { Int(origin) } else { part }
  spec end = if direction is :downstream { part } else { Int(origin) }
  claim is_fewest(station, states, start, end, counts[part])

  prove every route: Path {
    if is_route(station, start, end, route.wires) {
      counts[part] is some(count) and count <= obstacles(station, states, route.wires)
    }
  } by {
    no_route_improves(station, states, direction, counts, start, end, route.wires)
  }
}

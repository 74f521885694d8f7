// Why the counts of obstacles on each side of a wire show whether it blocks a best route.
part of blame

// The wire is blocked, and the counts on its two sides add up to a best route's.
spec fn is_on_best_route(
  station: Wiring,
  states: [State],
  from_source: [Size?],
  to_stream: [Size?],
  fewest: Int,
  wire: Wire,
) -> Bool {
  from_source.get(wire.source) is some(some(before))
    and to_stream.get(wire.target) is some(some(after))
    and before + 1 + after == fewest
    and not lets_through(station, states, wire)
}

spec fn is_found(
  station: Wiring,
  states: [State],
  from_source: [Size?],
  to_stream: [Size?],
  fewest: Int,
  blocker: Blocker,
) -> Bool {
  states.get(blocker.part) == blocker.state and any wire in station.wires {
    wire.target == blocker.part
      and is_on_best_route(station, states, from_source, to_stream, fewest, wire)
  }
}

proof fn counts_show_blame(
  station: Wiring,
  states: [State],
  source: PartId,
  from_source: [Size?],
  to_stream: [Size?],
  fewest: Size,
  part: PartId,
) {
  require from_source.size == station.parts.size, to_stream.size == station.parts.size
  require every end, count in from_source { is_fewest(station, states, source, end, count) }
  require every start, count in to_stream { is_fewest(station, states, start, stream, count) }
  require from_source[stream] == fewest
  claim is_to_blame(station, states, source, part) == any wire in station.wires {
    wire.target == part and is_on_best_route(station, states, from_source, to_stream, fewest, wire)
  }

  prove every wire in station.wires {
    if is_on_best_route(station, states, from_source, to_stream, fewest, wire) {
      is_to_blame(station, states, source, wire.target)
    }
  } by {
    best_halves_make_a_best_route(
      station,
      states,
      source,
      wire,
      from_source[wire.source] else 0,
      to_stream[wire.target] else 0,
      fewest,
    )
  }

  prove every route: Path {
    every at, wire in route.wires {
      if is_best_route(station, states, source, route.wires)
          and not lets_through(station, states, wire) {
        station.wires.has(wire)
          and is_on_best_route(station, states, from_source, to_stream, fewest, wire)
      }
    }
  } by {
    blocked_routes.cut_at(station, source, stream, route.wires, at)
    best_route_has_best_halves(
      station,
      states,
      source,
      route.wires,
      at,
      from_source[wire.source],
      to_stream[wire.target],
      fewest,
    )
  }
}

proof fn found_blame(station: Wiring, states: [State], source: PartId, route: Path, at: Int) {
  require is_best_route(station, states, source, route.wires), 0 <= at < route.wires.size
  require not lets_through(station, states, route.wires[at])
  claim is_to_blame(station, states, source, route.wires[at].target)
}

proof fn through_wire(
  station: Wiring,
  states: [State],
  source: PartId,
  first: [Wire],
  wire: Wire,
  rest: [Wire],
) {
  require is_route(station, source, wire.source, first),
    station.wires.has(wire),
    is_route(station, wire.target, stream, rest)
  require not lets_through(station, states, wire)
  claim is_route(station, source, stream, first + [wire] + rest)
  claim obstacles(station, states, first + [wire] + rest)
    == obstacles(station, states, first) + 1 + obstacles(station, states, rest)
  claim blocked_routes.has_route_with(
    station,
    states,
    source,
    stream,
    obstacles(station, states, first) + 1 + obstacles(station, states, rest),
  )

  blocked_routes.joined(station, source, wire.source, wire.target, first, [wire])
  blocked_routes.joined(station, source, wire.target, stream, first + [wire], rest)
}

proof fn best_halves_make_a_best_route(
  station: Wiring,
  states: [State],
  source: PartId,
  wire: Wire,
  before: Int,
  after: Int,
  fewest: Size,
) {
  require station.wires.has(wire), not lets_through(station, states, wire)
  require blocked_routes.has_route_with(station, states, source, wire.source, before)
  require blocked_routes.has_route_with(station, states, wire.target, stream, after)
  require is_fewest(station, states, source, stream, fewest), before + 1 + after == fewest
  claim is_to_blame(station, states, source, wire.target)

  prove every first: Path {
    every rest: Path {
      if is_route(station, source, wire.source, first.wires)
          and obstacles(station, states, first.wires) == before
          and is_route(station, wire.target, stream, rest.wires)
          and obstacles(station, states, rest.wires) == after {
        is_to_blame(station, states, source, wire.target)
      }
    }
  } by {
    through_wire(station, states, source, first.wires, wire, rest.wires)
  }
}

proof fn best_route_has_best_halves(
  station: Wiring,
  states: [State],
  source: PartId,
  route: [Wire],
  at: Int,
  before: Size?,
  after: Size?,
  fewest: Size,
) {
  require is_best_route(station, states, source, route), 0 <= at < route.size

  spec wire = route[at]

  require not lets_through(station, states, wire)
  require is_fewest(station, states, source, wire.source, before)
  require is_fewest(station, states, wire.target, stream, after)
  require is_fewest(station, states, source, stream, fewest)

  claim before is some(first_count)
    and after is some(rest_count)
    and first_count + 1 + rest_count == fewest

  blocked_routes.cut_at(station, source, stream, route, at)
  prove every first: Path {
    every rest: Path {
      if is_route(station, source, wire.source, first.wires)
          and is_route(station, wire.target, stream, rest.wires) {
        fewest
          <= obstacles(station, states, first.wires) + 1 + obstacles(station, states, rest.wires)
      }
    }
  } by {
    through_wire(station, states, source, first.wires, wire, rest.wires)
  }
}

// Otherwise the sound's way through that part would make a better route.
proof fn sound_never_passes_a_blocker(
  station: Wiring,
  states: [State],
  source: PartId,
  part: PartId,
) {
  require is_to_blame(station, states, source, part)
  claim not blocked_routes.has_route_with(station, states, source, part, 0)

  prove every route: Path {
    every at, wire in route.wires {
      every other: Path {
        if is_best_route(station, states, source, route.wires)
            and not lets_through(station, states, wire)
            and is_route(station, source, wire.target, other.wires) {
          obstacles(station, states, other.wires) > 0
        }
      }
    }
  } by {
    blocked_routes.cut_at(station, source, stream, route.wires, at)
    blocked_routes.joined(station, source, wire.target, stream, other.wires, route.wires[at + 1..])
  }
}

pub proof fn only_controls_are_to_blame(
  station: Wiring,
  states: [State],
  source: PartId,
  part: PartId,
) {
  require states.size == station.parts.size, is_to_blame(station, states, source, part)
  claim station.parts.get(part) is some(control) and control.kind is :fader | :switch

  prove every route: Path {
    every at, wire in route.wires {
      if is_best_route(station, states, source, route.wires) { station.wires.has(wire) }
    }
  } by {
    blocked_routes.cut_at(station, source, stream, route.wires, at)
  }
}

proof fn clear_route_is_open(station: Wiring, states: [State], start: Int, route: [Wire]) {
  require is_route(station, start, stream, route),
    every wire in route { lets_through(station, states, wire) }
  claim is_open_path(station, states, start, route)

  if route.first() is some(wire) {
    clear_route_is_open(station, states, wire.target, route[1..])
  }
}

proof fn something_is_to_blame(station: Wiring, states: [State], source: PartId, fewest: Size) {
  require is_fewest(station, states, source, stream, fewest)

  spec is_any_to_blame = any part in 0..station.parts.size {
    is_to_blame(station, states, source, part)
  }

  claim has_open_path(station, states, source) or is_any_to_blame

  prove every route: Path {
    if is_best_route(station, states, source, route.wires) {
      has_open_path(station, states, source) or is_any_to_blame
    }
  } by {
    if route.wires.find_where(wire => not lets_through(station, states, wire)) is some(at) {
      blocked_routes.cut_at(station, source, stream, route.wires, at)
      found_blame(station, states, source, route, at)
    } else {
      clear_route_is_open(station, states, source, route.wires)
    }
  }
}

// A path that meets the control more than once can be cut short, to meet it just once.
proof fn one_move_clears_one_obstacle(
  station: Wiring,
  states: [State],
  moved: [State],
  control: PartId,
  start: Int,
  path: [Wire],
) {
  require differ_only_at(states, moved, control), is_open_path(station, moved, start, path)
  claim blocked_routes.has_route_with(station, states, start, stream, 0)
    or (blocked_routes.has_route_with(station, states, start, stream, 1)
      and blocked_routes.has_route_with(station, states, control, stream, 0))

  if path.first() is some(wire) {
    one_move_clears_one_obstacle(station, states, moved, control, wire.target, path[1..])
    if blocked_routes.has_route_with(station, states, wire.target, stream, 0) {
      blocked_routes.one_wire_further(station, states, stream, :upstream, wire, 0)
    } else {
      blocked_routes.one_wire_further(station, states, stream, :upstream, wire, 1)
    }
  } else {
    blocked_routes.found_route(station, states, start, stream, Path { wires: [] })
  }
}

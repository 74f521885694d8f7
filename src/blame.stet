// Explains a silence: which faders and switches kept each running source from the stream.
part proofs/blame

import ./blocked_routes { is_fewest, is_route, obstacles }
import ./open_paths { Path, has_open_path, is_open_path }
import ./part_state { State, lets_through }
import ./wiring { PartId, Wire, Wiring, stream }

// A fader or a switch that was in the way, and how it was set.
pub data Blocker { part: PartId, state: State }

// A source that was running but not heard. It has no blockers if no wires lead to the stream.
// They're in the order that they're named, so compare them by `controls`, and not by `==`.
pub data CutOff { source: PartId, state: State, blockers: List<Blocker> }

// The same controls, set the same way, are the same cause in whatever order they were found. So
// this gives them in the wiring's order, which never changes.
pub fn CutOff.controls(self) -> List<Blocker> {
  claim every blocker: Blocker { result.has(blocker) == @blockers.has(blocker) }

  @blockers.sorted_by(blocker => blocker.part)
}

// They differ at most in the order of their blockers.
pub spec fn are_alike(a: CutOff, b: CutOff) -> Bool {
  a.source == b.source
    and a.state == b.state
    and every blocker: Blocker { a.blockers.has(blocker) == b.blockers.has(blocker) }
}

pub fn CutOff.is_same_cause(self, other: CutOff) -> Bool {
  claim if result { are_alike(self, other) }

  if self == other { return true }  // This is usual while a silence lasts, and needs no sorting.
  @source == other.source and @state == other.state and @controls() == other.controls()
}

// No route from the source to the stream has fewer things in its way.
spec fn is_best_route(station: Wiring, states: [State], source: PartId, route: [Wire]) -> Bool {
  is_route(station, source, stream, route) and every other: Path {
    if is_route(station, source, stream, other.wires) {
      obstacles(station, states, route) <= obstacles(station, states, other.wires)
    }
  }
}

// The part blocks one of the source's best routes.
pub spec fn is_to_blame(station: Wiring, states: [State], source: PartId, part: PartId) -> Bool {
  any route: Path {
    is_best_route(station, states, source, route.wires) and any wire in route.wires {
      wire.target == part and not lets_through(station, states, wire)
    }
  }
}

// All that's to blame is named, as it was really set, and nothing else is.
spec fn are_blockers_of(
  station: Wiring,
  states: [State],
  source: PartId,
  named: [Blocker],
) -> Bool {
  every blocker: Blocker {
    named.has(blocker)
      == (is_to_blame(station, states, source, blocker.part)
        and states.get(blocker.part) == blocker.state)
  }
}

// The source is wired to the stream, but every route has two or more things in its way.
spec fn is_far_from_air(station: Wiring, states: [State], source: PartId) -> Bool {
  (any route: Path { is_route(station, source, stream, route.wires) }) and every route: Path {
    if is_route(station, source, stream, route.wires) {
      obstacles(station, states, route.wires) >= 2
    }
  }
}

spec fn is_cause(station: Wiring, states: [State], source: PartId) -> Bool {
  state = states.get(source) else return false
  state is :playing(_) or (state is :on and not is_far_from_air(station, states, source))
}

// Every cause is listed with its blockers, and nothing else is.
pub spec fn explains_silence(station: Wiring, states: [State], cut_off: [CutOff]) -> Bool {
  (every source in 0..states.size {
    if is_cause(station, states, source) {
      any listed in cut_off { listed.source == source }
    }
  })
    and every listed in cut_off {
      states.get(listed.source) == listed.state
        and is_cause(station, states, listed.source)
        and are_blockers_of(station, states, listed.source, listed.blockers)
    }
}

// A live mic is always named if moving a single fader or switch would put it on air.
pub proof fn no_mic_one_move_from_air_is_missed(
  station: Wiring,
  states: [State],
  cut_off: [CutOff],
  mic: PartId,
  moved: [State],
  control: PartId,
) {
  require explains_silence(station, states, cut_off), states.get(mic) == State.on
  require differ_only_at(states, moved, control), has_open_path(station, moved, mic)
  claim any listed in cut_off { listed.source == mic }

  prove every path: Path {
    if is_open_path(station, moved, mic, path.wires) { not is_far_from_air(station, states, mic) }
  } by {
    one_move_clears_one_obstacle(station, states, moved, control, mic, path.wires)
  }
}

spec fn differ_only_at(a: [State], b: [State], part: PartId) -> Bool {
  a.size == b.size and every other in 0..a.size { other == part or a[other] == b[other] }
}

// Lists the playing players, and the live mics that aren't idle. Call it only during a silence.
pub fn cut_off_sources(station: Wiring, states: [State]) -> List<CutOff> {
  require states.size == station.parts.size
  claim explains_silence(station, states, result)

  to_stream = blocked_routes.fewest_obstacles(station, states, stream, :upstream)
  var cut_off = List<CutOff>()
  for source, state in states {
    // Studio mics stay on all day, so one that's more than a move from air explains nothing.
    is_idle_mic = state is :on and to_stream[source] is some(fewest) and fewest >= 2
    if state is :playing(_) | :on and not is_idle_mic {
      cut_off.push(CutOff { source, state, blockers: blockers(station, states, source, to_stream) })
    }
  }

  cut_off
}

// Of the source's routes to the stream, those with the fewest things in the way are the ones that
// somebody most likely meant to use. This returns what blocks them, nearest to the source first.
pub fn blockers(
  station: Wiring,
  states: [State],
  source: PartId,
  to_stream: [Size?],
) -> List<Blocker> {
  require states.size == station.parts.size, source < states.size, to_stream.size == states.size
  proved require every part, fewest in to_stream {
    is_fewest(station, states, part, stream, fewest)
  }

  claim are_blockers_of(station, states, source, result)

  // An open fader is never blamed, and what's said of a blocker is how it was really set.
  claim every blocker in result {
    blocker.part < states.size
      and blocker.state == states[blocker.part]
      and if station.parts[blocker.part].kind is :fader { blocker.state is not :open }
  }

  // Only a fader or a switch is blamed, and never one that the source's sound gets through, such as
  // a switch that's set the right way.
  claim every blocker in result {
    station.parts.get(blocker.part) is some(part)
      and part.kind is :fader | :switch
      and not blocked_routes.has_route_with(station, states, source, blocker.part, 0)
  }

  // If a source is wired to the stream and can't be heard, something is blamed.
  claim every route: Path {
    if is_route(station, source, stream, route.wires)
        and not has_open_path(station, states, source) {
      not result.is_empty()
    }
  }

  from_source = blocked_routes.fewest_obstacles(station, states, source, :downstream)
  fewest = from_source[stream] else return []

  var found = Set<Blocker>()
  for passed in 0..fewest {
    for at, wire in station.wires {
      invariant every blocker in found {
        is_found(station, states, from_source, to_stream, fewest, blocker)
      }

      invariant every index, other in station.wires {
        if is_on_best_route(station, states, from_source, to_stream, fewest, other)
            and (from_source[other.source] else 0)
              < (if index < at { passed + 1 } else { passed }) {
          found.has(Blocker { part: other.target, state: states[other.target] })
        }
      }

      is_next_on_a_best_route =
        from_source[wire.source] == passed and to_stream[wire.target] == fewest - passed - 1
      if is_next_on_a_best_route and not part_state.is_open(station, states, wire) {
        found.add(Blocker { part: wire.target, state: states[wire.target] })
      }
    }
  }

  prove every blocker: Blocker {
    found.has(blocker)
      == (is_to_blame(station, states, source, blocker.part)
        and states.get(blocker.part) == blocker.state)
  } by {
    counts_show_blame(station, states, source, from_source, to_stream, fewest, blocker.part)
  }

  prove every blocker in found {
    not blocked_routes.has_route_with(station, states, source, blocker.part, 0)
  } by {
    sound_never_passes_a_blocker(station, states, source, blocker.part)
  }

  proof something_is_to_blame(station, states, source, fewest)
  prove every part in 0..states.size {
    if is_to_blame(station, states, source, part) {
      found.has(Blocker { part, state: states[part] })
    }
  }

  found.into_list()
}

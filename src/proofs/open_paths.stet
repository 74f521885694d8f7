// Why `connected` finds every part that has an open path, and no other.
part of open_paths

spec fn are_all_connected(station: Wiring, states: [State], flags: [Bool]) -> Bool {
  flags.size == station.parts.size and flags[stream] and every part in 0..flags.size {
    if flags[part] { has_open_path(station, states, part) }
  }
}

spec fn none_missed(station: Wiring, states: [State], flags: [Bool], wires: [Wire]) -> Bool {
  every wire in wires {
    if flags[wire.target] and is_open(station, states, wire) { flags[wire.source] }
  }
}

proof fn found_path(station: Wiring, states: [State], start: Int, path: Path) {
  require is_open_path(station, states, start, path.wires)
  claim has_open_path(station, states, start)
}

proof fn one_wire_longer(station: Wiring, states: [State], wire: Wire) {
  require states.size == station.parts.size, station.wires.has(wire)
  require is_open(station, states, wire), has_open_path(station, states, wire.target)
  claim has_open_path(station, states, wire.source)

  prove every path: Path {
    if is_open_path(station, states, wire.target, path.wires) {
      has_open_path(station, states, wire.source)
    }
  } by {
    prove ([wire] + path.wires)[1..] == path.wires
    found_path(station, states, wire.source, Path { wires: [wire] + path.wires })
  }
}

proof fn path_was_found(station: Wiring, states: [State], flags: [Bool], start: Int, path: [Wire]) {
  require states.size == station.parts.size, flags.size == station.parts.size, flags[stream]
  require none_missed(station, states, flags, station.wires)
  require is_open_path(station, states, start, path)
  claim 0 <= start < flags.size and flags[start]

  if path.first() is some(wire) {
    path_was_found(station, states, flags, wire.target, path[1..])
  }
}

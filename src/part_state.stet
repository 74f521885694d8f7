// How a part is set, and whether it then lets sound through.
import ./wiring { PartId, Wire, Wiring }

// Identifies one start of a track on a player. Playing the same title again gives a new one.
pub type TrackId = Size

// What the logs last said about a part. Lists of states are indexed by PartId.
pub type State =
  | unlogged
  // A player
  | playing(TrackId)
  | paused(TrackId)
  | stopped
  // A mic
  | on
  | off
  // A fader
  | open
  | closed
  // A switch
  | selecting(PartId)

// Whether the part at the end of this wire lets its sound through.
pub fn is_open(station: Wiring, states: [State], wire: Wire) -> Bool {
  match station.parts[wire.target].kind {
    :fader => states[wire.target] is :open
    :switch => states[wire.target] is :selecting(input) and input == wire.source
    :mixer | :stream => true
    :player | :mic => false
  }
}

// The wire leads to a mixer, the stream, an open fader or a switch that's set to the wire's source.
pub spec fn lets_through(station: Wiring, states: [State], wire: Wire) -> Bool {
  part = station.parts.get(wire.target) else return false
  state = states.get(wire.target) else return false
  part.kind is :mixer | :stream
    or (part.kind is :fader and state is :open)
    or (part.kind is :switch and state == :selecting(wire.source))
}

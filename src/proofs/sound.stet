// Why a stretch can stand for every sound that carries it on.
part of sound

// The order of the blockers is no part of the truth.
pub proof fn alike_sound_is_as_true(station: Wiring, states: [State], heard: Sound, alike: Sound) {
  require is_sound_of(station, states, heard), are_alike(alike, heard)
  claim is_sound_of(station, states, alike)
}

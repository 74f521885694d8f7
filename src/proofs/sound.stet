// Why a stretch can stand for every sound that carries it on.
part of sound

// Equal sounds differ at most in the order of their blockers, which is no part of the truth.
pub proof fn equal_sound_is_as_true(station: Wiring, states: [State], heard: Sound, same: Sound) {
  require is_sound_of(station, states, heard), same == heard
  claim is_sound_of(station, states, same)
}

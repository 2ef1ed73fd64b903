// Which octave a tune is played in, to suit its instrument.
import ../music/tune { Tune }
import ./pairing { Instrument }
import ./part { Shift }

pub spec fn fits(tune: Tune, shift: Int, instrument: Instrument) -> Bool {
  every note in tune.notes {
    if note.pitch is some(pitch) { instrument.lowest <= pitch + shift <= instrument.highest }
  }
}

// Whether it fits in any octave, in the key that's `rise` semitones above its own.
pub spec fn can_fit(tune: Tune, rise: Int, instrument: Instrument) -> Bool {
  any shift: Int {
    shift.floor_mod(12) == rise and fits(tune, shift, instrument)
  }
}

// Adds to a rise the octaves that center a tune, and then the fewest that bring it into range.
pub fn into_range(tune: Tune, rise: Int, instrument: Instrument) -> Shift? {
  proved require not tune.is_silent() and 0 <= rise < 12
  claim never panics
  claim if result is some(shift) {
    shift.floor_mod(12) == rise and fits(tune, shift, instrument)
  }

  claim if result is none { rise != 0 and not can_fit(tune, rise, instrument) }

  pitches = tune.pitches()
  prove every pitch in pitches { 48 <= pitch <= 84 }
  prove 48 * pitches.size <= pitches.sum() <= 84 * pitches.size
  prove 48 <= pitches.sum() / pitches.size <= 84
  gap = instrument.center - (pitches.sum() / pitches.size + rise)
  centered = (gap + 6).floor_div(12)

  (some(lowest), some(highest)) = (pitches.min(), pitches.max()) else panic("the tune has a note")
  fewest = (instrument.lowest - lowest - rise + 11).floor_div(12)
  most = (instrument.highest - highest - rise).floor_div(12)
  if fewest > most { return none }
  rise + 12 * centered.clamp(fewest, most)
}

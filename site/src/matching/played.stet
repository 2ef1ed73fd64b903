// The notes that the scores and the sound are both made from.

// One note as it's heard and drawn. `altered_from` is its mark: the pitch that it would have had.
pub data Played {
  index: Int,
  start: Int,
  length: Int,
  pitch: Int?,
  altered_from: Int?,
  is_locked: Bool,
}

// The index of a note or a rest that's no part of either tune.
pub const no_index = -1

pub fn Played.added(pitch: Int?, start: Int, length: Int) -> Played {
  Played { index: no_index, start, length, pitch, altered_from: none, is_locked: false }
}

// The notes come one after another, within this many ticks.
pub spec fn is_melody(notes: [Played], ticks: Int) -> Bool {
  (every note in notes { 0 <= note.start < note.start + note.length <= ticks })
    and (every note in notes {
      if note.pitch is some(pitch) { 0 <= pitch <= 127 }
    })
    and every j in 0..notes.size {
      every i in 0..j { notes[i].start + notes[i].length <= notes[j].start }
    }
}

// The claims compare the score with the sound as lists of these.
pub spec data Heard { pitch: Int, start: Int, length: Int }

// The notes on a staff, with their repairs and without the rests, `delay` ticks late.
pub spec fn struck(notes: [Played], delay: Int) -> List<Heard> {
  notes
    .filter(note => note.pitch is not none)
    .map(note => Heard { pitch: note.pitch else 0, start: note.start + delay, length: note.length })
}

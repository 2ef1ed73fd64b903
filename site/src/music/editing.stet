// The changes that a couple makes to a tune by hand. A cursor counts the notes before it, and the
// last of those is the selected one.
import ./tune { Length, Meter, Note, Pitch, Tune, max_notes, ticks_per_beat }

pub type Edit = add(Pitch) | add_rest | delete | move(Int) | set_length(Length) | toggle_lock

pub table Refusal | advice: Str {
  full            | "That’s as many notes as a tune can have."
  no_note         | "Choose a note first."
  locked          | "That note is locked. Unlock it first."
  rest            | "That’s a rest, which has no pitch to move or to lock."
  out_of_range    | "Notes go from C3 to C6."
}

// Returns the new cursor.
pub fn apply(edit tune: Tune, cursor: Int, change: Edit) -> Int {
  require 0 <= cursor <= tune.notes.size
  claim if fails { identical(tune, old tune) } else { 0 <= result <= tune.notes.size }

  match change {
    :add(pitch) => return insert(edit tune, cursor, pitch)
    :add_rest => return insert(edit tune, cursor, none)
    :delete => {
      _ = tune.notes.remove(unlocked_index(tune, cursor))
      return cursor - 1
    }
    :move(semitones) => {
      index = unlocked_index(tune, cursor)
      pitch = tune.notes[index].pitch else fail Refusal.rest
      tune.notes[index].pitch = Pitch.of(pitch + semitones) else fail Refusal.out_of_range
    }
    :set_length(length) => {
      index = unlocked_index(tune, cursor)
      tune.notes[index].length = length
    }
    :toggle_lock => {
      note = copy (tune.notes.get(cursor - 1) else fail Refusal.no_note)
      if note.pitch is none and not note.is_locked { fail Refusal.rest }
      tune.notes[cursor - 1].is_locked = not note.is_locked
    }
  }

  cursor
}

// A new note is as long as the one before it.
fn insert(edit tune: Tune, cursor: Int, pitch: Pitch?) -> Int {
  if tune.notes.size == max_notes { fail Refusal.full }
  length = tune.notes.get(cursor - 1)?.length else ticks_per_beat
  tune.notes.insert(cursor, Note { pitch, length })
  cursor + 1
}

fn unlocked_index(tune: Tune, cursor: Int) -> Int {
  if cursor == 0 { fail Refusal.no_note }
  if tune.notes[cursor - 1].is_locked { fail Refusal.locked }
  cursor - 1
}

// The pitch that's `semitone` above a C, in the octave nearest to the last one before the cursor.
pub fn nearest_pitch(tune: Tune, cursor: Int, semitone: Int) -> Pitch {
  previous = tune.notes[..cursor].filter_map(note => note.pitch).last() else 65
  choices = [48, 60, 72, 84].filter_map(octave => Pitch.of(octave + semitone))
  choices.min_by(pitch => (pitch - previous).abs()) else panic("the range has every note")
}

// A pickup is always shorter than a bar.
pub fn set_meter(edit tune: Tune, meter: Meter) {
  tune.meter = meter
  tune.pickup = tune.pickup % meter.bar
}

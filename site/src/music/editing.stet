// The changes that a couple makes to a tune by hand. A cursor counts the notes before it, and the
// last of those is the selected one.
import ./tune { Length, Meter, Note, Pitch, Tune, max_notes, ticks_per_beat }

// A nudge raises or lowers the selected note by some semitones.
pub type Edit = add(Pitch) | add_rest | delete | nudge(Int) | set_length(Length) | toggle_lock

pub table Refusal | advice: Str {
  full            | "That’s as many notes as a tune can have."
  no_note         | "Choose a note first."
  locked          | "That note is locked. Unlock it first."
  rest            | "That’s a rest, which has no pitch to move or to lock."
  out_of_range    | "Notes go from C3 to C6."
}

// Returns the new cursor.
pub fn apply(edit tune: Tune, cursor: Int, change: Edit) -> Int {
  require 0 <= cursor <= tune.notes.size
  claim if fails { identical(tune, old tune) } else { 0 <= result <= tune.notes.size }
  claim identical(tune, Tune { ..old tune, notes: tune.notes })

  // Every edit but the padlock leaves the locked notes with their pitches, lengths and order.
  spec was = old tune.notes
  claim if change != :toggle_lock { locked_notes(tune.notes) == locked_notes(was) }

  // An edit does what it says, and touches no other note.
  claim if succeeds { is_result_of(change, was, cursor, tune.notes) }

  // A lock refuses just the edits that would touch its own note.
  claim (fails Refusal.locked)
    == (cursor > 0 and was[cursor - 1].is_locked and change is :delete | :nudge(_) | :set_length(_))

  // A note can be added until the tune is full.
  claim if change is :add(_) | :add_rest { fails == (was.size == 96) }

  match change {
    :add(pitch) => return insert(edit tune, cursor, pitch)
    :add_rest => return insert(edit tune, cursor, none)
    :delete => {
      _ = tune.notes.remove(unlocked_index(tune, cursor))
      return cursor - 1
    }
    :nudge(semitones) => {
      index = unlocked_index(tune, cursor)
      pitch = tune.notes[index].pitch else fail Refusal.rest
      tune.notes[index].pitch = Pitch.of(pitch + semitones) else fail Refusal.out_of_range
    }
    :set_length(length) => {
      index = unlocked_index(tune, cursor)
      tune.notes[index].length = length
    }
    :toggle_lock => {
      note = copy (tune.notes.get(cursor - 1) else fail Refusal.no_note)
      if note.pitch is none and not note.is_locked { fail Refusal.rest }
      tune.notes[cursor - 1].is_locked = not note.is_locked
    }
  }

  cursor
}

spec fn locked_notes(notes: [Note]) -> List<Note> { notes.filter(note => note.is_locked) }

spec fn is_result_of(change: Edit, was: [Note], cursor: Int, now: [Note]) -> Bool {
  require 0 <= cursor <= was.size

  (at, selected) = (cursor - 1, was.get(cursor - 1))
  match (change, selected) {
    (:add(pitch), _) =>
      cursor < now.size and now[cursor].pitch == pitch and now.without(cursor) == was
    (:add_rest, _) => cursor < now.size and now[cursor].pitch is none and now.without(cursor) == was
    (_, none) => false
    (:delete, _) => now == was.without(at)
    (:nudge(semitones), some(note)) => note.pitch is some(from)
      and Pitch.of(from + semitones) is some(pitch)
      and now == was.with_item_at(at, Note { ..note, pitch })
    (:set_length(length), some(note)) => now == was.with_item_at(at, Note { ..note, length })
    (:toggle_lock, some(note)) =>
      now == was.with_item_at(at, Note { ..note, is_locked: not note.is_locked })
  }
}

// A new note is as long as the one before it.
fn insert(edit tune: Tune, cursor: Int, pitch: Pitch?) -> Int {
  if tune.notes.size == max_notes { fail Refusal.full }
  length = tune.notes.get(cursor - 1)?.length else ticks_per_beat
  tune.notes.insert(cursor, Note { pitch, length })
  cursor + 1
}

fn unlocked_index(tune: Tune, cursor: Int) -> Int {
  if cursor == 0 { fail Refusal.no_note }
  if tune.notes[cursor - 1].is_locked { fail Refusal.locked }
  cursor - 1
}

// The pitch that's `semitone` above a C, in the octave nearest to the last one before the cursor.
pub fn nearest_pitch(tune: Tune, cursor: Int, semitone: Int) -> Pitch {
  previous = tune.notes[..cursor].filter_map(note => note.pitch).last() else 65
  candidates = [48, 60, 72, 84].filter_map(octave => Pitch.of(octave + semitone))
  candidates.min_by(pitch => (pitch - previous).abs()) else panic("the range has every note")
}

// Locks a note that a repair would alter. It keeps its written pitch, and not the repaired one.
pub fn lock(edit tune: Tune, index: Int) {
  require 0 <= index < tune.notes.size
  spec was = old tune.notes
  claim tune.notes == was.with_item_at(index, Note { ..was[index], is_locked: true })
  claim identical(tune, Tune { ..old tune, notes: tune.notes })

  tune.notes[index].is_locked = true
}

// A pickup is always shorter than a bar.
pub fn set_meter(edit tune: Tune, meter: Meter) {
  claim tune.pickup < meter.bar
  claim identical(tune, Tune { ..old tune, meter, pickup: tune.pickup })

  tune.meter = meter
  tune.pickup = tune.pickup % meter.bar
}

// Notes as people type them, such as "C4 D:2 F#:0.5! r". A number after a colon is a length in
// beats, "!" locks a note, and "r" is a rest.
import ./key { Key }
import ./tune { Length, Note, Pitch, Tune, max_notes, ticks_per_beat }

pub type Mistake = not_a_note(Text) | out_of_range(Text) | bad_length(Text) | too_many

pub fn Mistake.advice(self) -> Text {
  match self {
    :not_a_note(word) => "“{word}” isn’t a note. Write a letter from A to G, as in C4 or F#."
    :out_of_range(word) => "“{word}” is out of reach. Notes go from C3 to C6."
    :bad_length(word) => "“{word}” needs a length from 0.25 to 6 beats, in steps of 0.25."
    :too_many => "A tune can have up to {max_notes} notes."
  }
}

// A first note that has no octave is put near this one, which gives it the octave of middle C.
const starting_pitch = 65

pub fn parse(text: Str) -> List<Note> {
  var notes = List<Note>(), previous = starting_pitch
  for word in text.replace("|", " ").replace("♯", "#").replace("♭", "b").words() {
    note = parse_note(word, previous)
    if note.pitch is some(pitch) { previous = pitch }
    if notes.size == max_notes { fail Mistake.too_many }
    notes.push(note)
  }

  notes
}

fn parse_note(word: Str, previous: Int) -> Note {
  (name, beats) = (word.strip_suffix("!") else word).cut(':')
  length = parse_length(beats else "1") else fail Mistake.bad_length(word)
  if name is "r" | "R" { return Note { pitch: none, length } }

  number = parse_pitch(name, previous) else fail Mistake.not_a_note(word)
  pitch = Pitch.of(number) else fail Mistake.out_of_range(word)
  Note { pitch, length, is_locked: word.ends_with("!") }
}

fn parse_length(beats: Str) -> Length? {
  ticks = (try beats.to_float()) * F64(ticks_per_beat)
  if ticks != ticks.round() { return none }
  Length.of(try ticks.to_int())
}

// A note with no octave is the nearest of its name to the one before it.
fn parse_pitch(name: Str, previous: Int) -> Int? {
  lower = name.lower_ascii()
  letter = try "cdefgab".find(try lower.bytes.first())
  rest = lower[1..]
  accidental = if rest.starts_with("#") { 1 } else if rest.starts_with("b") { -1 } else { 0 }
  semitone = [0, 2, 4, 5, 7, 9, 11][letter] + accidental
  octave = rest[accidental.abs()..]
  if octave.is_empty() {
    return previous - 5 + (semitone - previous + 5).floor_mod(12)
  }

  if octave.size > 1 { return none }
  semitone + 12 * (try octave.to_int() + 1)
}

// Writes a tune's notes so that `parse` reads them back, with a "|" where a note begins a bar.
pub fn write(tune: Tune) -> Text {
  key = Key.simplest(tune.pitches())
  var words = List<Text>(), time = 0
  for note in tune.notes {
    if time > 0 and (time - tune.pickup) % tune.meter.bar == 0 { words.push("|") }
    words.push(write_note(note, key))
    time += note.length
  }

  words.join(" ")
}

fn write_note(note: Note, key: Key) -> Text {
  var word = (note.pitch.map(it => key.name_of(it)) else "r").replace("♯", "#").replace("♭", "b")
  if note.length != ticks_per_beat {
    fraction = ["", ".25", ".5", ".75"][note.length % ticks_per_beat]
    word.add(":{note.length / ticks_per_beat}{fraction}")
  }

  if note.is_locked { word.add("!") }
  word
}

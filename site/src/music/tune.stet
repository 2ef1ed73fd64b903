// A melody as its family wrote it down, with the terms on which they lend it.
import json { Json }

// Time is counted in ticks. A tick is a sixteenth note, and a beat is a quarter note.
pub const ticks_per_beat = 4

// These limits keep the search quick enough to run after every edit.
pub const max_notes = 96
pub const max_length = 24
pub const max_allowance = 8

// A MIDI note number, from C3 to C6.
pub type Pitch = Int where 48 <= it <= 84
pub type Length = Int where 1 <= it <= max_length
pub type Allowance = Int where 0 <= it <= max_allowance
pub type Pickup = Int where 0 <= it < 16

// A note with no pitch is a rest.
pub data Note { pitch: Pitch?, length: Length, is_locked: Bool = false }
pub Note is Json

// `bar` is a bar's length in ticks, `stride` is the time from one strong beat to the next, and
// `beam` is the span within which short notes are joined.
pub table Meter | count: Int | unit: Int | bar: Int | stride: Int | beam: Int {
  two_four      | 2          | 4         | 8        | 8           | 4
  three_four    | 3          | 4         | 12       | 12          | 4
  four_four     | 4          | 4         | 16       | 8           | 4
  six_eight     | 6          | 8         | 12       | 6           | 6
}

pub Meter is Json

pub data Tune {
  notes: List<Note> = [],
  meter: Meter = :four_four,
  // The ticks that come before the first full bar.
  pickup: Pickup = 0,
  // How many notes may be altered.
  allowance: Allowance = 3,
  may_change_key: Bool = true,
  may_slow_down: Bool = true,
} where notes.size <= max_notes

pub Tune is Json

pub fn Tune.length(self) -> Int { @notes.sum(note => note.length) }

pub fn Tune.pitches(self) -> List<Int> { @notes.filter_map(note => note.pitch.map(it => Int(it))) }

// The search's claims let it off for a silent tune, so this mustn't say that of any other.
pub fn Tune.is_silent(self) -> Bool {
  claim result == (@notes.count(note => note.pitch is not none) == 0)

  @notes.all(note => note.pitch is none)
}

// Says a time in beats, as in "1½ beats".
pub fn beats_text(ticks: Int) -> Text {
  whole = if 0 < ticks < ticks_per_beat { "" } else { "{ticks / ticks_per_beat}" }
  fraction = ["", "¼", "½", "¾"][ticks % ticks_per_beat]
  noun = if 0 < ticks <= ticks_per_beat { "beat" } else { "beats" }
  "{whole}{fraction} {noun}"
}

expect [0, 2, 4, 6, 8].map(beats_text) == ["0 beats", "½ beat", "1 beat", "1½ beats", "2 beats"]

// Key signatures, and how a pitch is spelled in one.

// A key signature. Flats count as negative sharps.
pub data Key { sharps: Int } where -5 <= sharps <= 6

// `step` counts lines and spaces up from C0, and `accidental` is 1 for a sharp or -1 for a flat.
pub data Spelling { step: Int, accidental: Int }

// The simplest signatures come first, so that they win ties.
const keys = [0, 1, -1, 2, -2, 3, -3, 4, -4, 5, -5, 6].map(sharps => Key { sharps })

// Returns the simplest key that leaves the fewest of these pitches outside its scale. It suits a
// tune that's still being entered, since one more note seldom changes it.
pub fn Key.simplest(pitches: [Int]) -> Key {
  keys.min_by(key => key.count_strays(pitches)) else panic("there are twelve keys")
}

// The same for a finished tune. One with five or six pitches fits several keys, and is most likely
// in the one whose keynote it ends on.
pub fn Key.fitting(pitches: [Int]) -> Key {
  last = pitches.last() else return Key { sharps: 0 }
  best = keys.min_by(key => (key.count_strays(pitches), key.distance_from_home(last)))
  best else panic("there are twelve keys")
}

// This is 0 for the major keynote, 1 for the minor keynote and 2 for any other pitch.
fn Key.distance_from_home(self, pitch: Int) -> Int {
  match (pitch * 7 - @sharps).floor_mod(12) {
    0 => 0
    3 => 1
    else => 2
  }
}

// The signature of the same music, some semitones higher. Each semitone is seven steps round the
// circle of fifths. A Key's range leaves one signature for each scale, which is the simplest.
pub fn Key.moved(self, semitones: Int) -> Key {
  // A note is in the new scale exactly when it was in the old one.
  claim every pitch: u8 { result.has(pitch + semitones) == @has(pitch) }

  Key { sharps: (@sharps + 7 * semitones + 5).floor_mod(12) - 5 }
}

// A scale is seven neighbors on the circle of fifths, beginning one before its major keynote.
pub fn Key.has(self, pitch: Int) -> Bool { (pitch * 7 - @sharps + 1).floor_mod(12) < 7 }

pub fn Key.count_strays(self, pitches: [Int]) -> Int { pitches.count(pitch => not @has(pitch)) }

// The semitones from a pitch to the next note of the scale, where `direction` is 1 or -1.
pub fn Key.step_from(self, pitch: Int, direction: Int) -> Int {
  require direction == 1 or direction == -1
  claim result == direction or result == 2 * direction

  if @has(pitch + direction) { direction } else { 2 * direction }
}

pub fn Key.spell(self, pitch: Int) -> Spelling {
  // Twelve fifths in a row name each pitch once. These surround the key, and stop short of the
  // double sharps.
  flattest = min(@sharps - 3, 1)
  fifths = flattest + (pitch * 7 - flattest).floor_mod(12)
  accidental = (fifths + 1).floor_div(7)
  octave = (pitch - accidental).floor_div(12) - 1
  Spelling { step: octave * 7 + (fifths * 4).floor_mod(7), accidental }
}

// The accidental that the signature gives to a line or a space.
pub fn Key.accidental_at(self, step: Int) -> Int {
  place_among_sharps = (step * 2 + 1).floor_mod(7)
  (@sharps - place_among_sharps + 6).floor_div(7)
}

// As in "3 flats".
pub fn Key.signature_text(self) -> Text {
  if @sharps == 0 { return "no sharps or flats" }
  if @sharps > 0 {
    @sharps.with_noun("sharp", "sharps")
  } else {
    (-@sharps).with_noun("flat", "flats")
  }
}

// Names a pitch, as in "F♯4". The octave below C0 is -1.
pub fn Key.name_of(self, pitch: Int) -> Text {
  spelling = @spell(pitch)
  letter = ["C", "D", "E", "F", "G", "A", "B"][spelling.step.floor_mod(7)]
  sign = ["♭", "", "♯"][spelling.accidental + 1]
  "{letter}{sign}{spelling.step.floor_div(7)}"
}

// A tune as it's played in a pairing. The promises to each family are kept here.
import json { Json }
import ../music/bars { TimeSignature }
import ../music/tune { Tune }
import ./played { Played }

// Three octaves can take any tune to either instrument, and leave every note within MIDI's range.
pub type Shift = Int where -36 <= it <= 36

// What's done to a whole tune: it's moved by `shift` semitones, may go at half speed, and begins
// at the tick `start`.
pub data Placement { shift: Shift = 0, is_slow: Bool = false, start: Size = 0 }
pub Placement is Json

// How many times longer than written its notes are.
pub fn Placement.stretch(self) -> Int {
  if @is_slow { 2 } else { 1 }
}

// Whether a family's terms let this be done to its tune. Moving by octaves isn't a change of key.
pub spec fn Placement.is_allowed_for(self, tune: Tune) -> Bool {
  (tune.may_change_key or @shift % 12 == 0) and (tune.may_slow_down or not @is_slow)
}

// `alterations` has the semitones by which each note is altered. Only this file can make a Part, so
// no search can break these rules, however it's written.
pub type Part {
  pub readonly tune: Tune,
  pub readonly placement: Placement,
  pub readonly alterations: List<Int>,
}
  claim @placement.is_allowed_for(@tune)
  claim @alterations.size == @tune.notes.size
  claim every i in 0..@alterations.size { -2 <= @alterations[i] <= 2 }
  claim every i in 0..@alterations.size {
    if @tune.notes[i].is_locked or @tune.notes[i].pitch is none { @alterations[i] == 0 }
  }
  claim @alterations.count(alteration => alteration != 0) <= @tune.allowance

pub fn Part.new(tune: Tune, placement: Placement) -> Part {
  proved require placement.is_allowed_for(tune)
  claim result.tune == tune and result.placement == placement and result.tally() == 0

  Part { tune, placement, alterations: List.filled(tune.notes.size, 0) }
}

// Alters a note that hasn't been altered yet, or returns false if its family wouldn't allow that.
pub fn Part.alter(edit self, index: Int, alteration: Int) -> Bool {
  require 0 <= index < @alterations.size
  claim @tune == old @tune and @placement == old @placement
  claim if result {
    @alterations[index] == alteration and @tally() == old @tally() + 1
  }

  claim if not result { identical(self, old self) }

  note = @tune.notes[index]
  if note.is_locked or note.pitch is none or @alterations[index] != 0 { return false }
  if alteration == 0 or alteration < -2 or alteration > 2 or @tally() >= @tune.allowance {
    return false
  }

  @alterations[index] = alteration
  true
}

// The number of notes that the family has conceded.
pub fn Part.tally(self) -> Int { @alterations.count(alteration => alteration != 0) }

// The score, the tallies, the costs and the sound are all made from this list.
pub fn Part.played(self) -> List<Played> {
  spec notes = @tune.notes
  spec stretch = if @placement.is_slow { 2 } else { 1 }
  claim never panics
  claim result.size == notes.size

  // No note is dropped, reordered or given another rhythm.
  claim every i in 0..notes.size {
    result[i].index == i
      and result[i].length == notes[i].length * stretch
      and result[i].start == @placement.start + notes[..i].sum(note => note.length) * stretch
  }

  // A note ends before any later one begins.
  claim every j in 0..notes.size {
    every i in 0..j { result[i].start + result[i].length <= result[j].start }
  }

  // A locked note moves only with its whole melody.
  claim every i in 0..notes.size {
    if notes[i].is_locked { @is_faithful(i, result[i]) }
  }

  // A family that won't slow down hears every note at its written length.
  claim every i in 0..notes.size { @tune.may_slow_down or result[i].length == notes[i].length }

  // A family that won't change key hears every unmarked note under its written name.
  claim every i in 0..notes.size {
    if not @tune.may_change_key and result[i].altered_from is none {
      if notes[i].pitch is some(written) {
        result[i].pitch is some(heard) and (heard - written) % 12 == 0
      }
    }
  }

  // A note has a mark exactly when it's altered.
  claim every i in 0..notes.size {
    (result[i].altered_from is none) == @is_faithful(i, result[i])
  }

  claim result.count(note => note.altered_from is not none) == @tally()

  // A note is heard where its tune's shift and its own alteration put it.
  claim every i in 0..notes.size {
    if notes[i].pitch is some(written) {
      result[i].pitch is some(heard) and heard == written + @placement.shift + @alterations[i]
    }
  }

  // A mark names the pitch that was given up.
  claim every i in 0..notes.size {
    if result[i].altered_from is some(was) {
      notes[i].pitch is some(written) and was == written + @placement.shift
    }
  }

  // The tune is still recognizable: no note is silenced, or moved by more than a whole tone.
  claim every i in 0..notes.size {
    if notes[i].pitch is some(written) {
      result[i].pitch is some(heard) and -2 <= heard - written - @placement.shift <= 2
    } else {
      result[i].pitch is none
    }
  }

  var played = List<Played>(), elapsed = 0
  for index, note in @tune.notes {
    alteration = @alterations[index]
    unaltered = note.pitch.map(pitch => pitch + @placement.shift)
    played.push(Played {
      index,
      start: @placement.start + elapsed * @placement.stretch(),
      length: note.length * @placement.stretch(),
      pitch: unaltered.map(pitch => pitch + alteration),
      altered_from: if alteration == 0 { none } else { unaltered },
      is_locked: note.is_locked,
    })

    elapsed += note.length
  }

  played
}

// Whether a note is heard as it was written, in its tune's new key.
spec fn Part.is_faithful(self, index: Int, heard: Played) -> Bool {
  require 0 <= index < @tune.notes.size

  if @tune.notes[index].pitch is some(written) {
    heard.pitch is some(pitch) and pitch == written + @placement.shift
  } else {
    heard.pitch is none
  }
}

pub spec fn Part.is_within(self, lowest: Int, highest: Int) -> Bool {
  every note in @played() {
    if note.pitch is some(pitch) { lowest <= pitch <= highest }
  }
}

// The same, said of the alterations that the played notes are made from.
pub spec fn Part.alterations_are_within(self, lowest: Int, highest: Int) -> Bool {
  every i in 0..@alterations.size {
    if @tune.notes[i].pitch is some(written) {
      lowest <= written + @placement.shift + @alterations[i] <= highest
    }
  }
}

pub proof fn range_follows_alterations(part: Part, lowest: Int, highest: Int) {
  about part.is_within(lowest, highest)
  claim part.is_within(lowest, highest) == part.alterations_are_within(lowest, highest)
}

pub fn Part.pitches(self) -> List<Int> { @played().filter_map(note => note.pitch) }

pub fn Part.length(self) -> Int { @tune.length() * @placement.stretch() }

pub fn Part.end(self) -> Int { @placement.start + @length() }

pub fn Part.signature(self) -> TimeSignature {
  TimeSignature { meter: @tune.meter, is_slow: @placement.is_slow }
}

pub fn Part.first_downbeat(self) -> Int { @placement.start + @tune.pickup * @placement.stretch() }

pub fn Part.is_downbeat(self, time: Int) -> Bool {
  (time - @first_downbeat()) % @signature().bar() == 0
}

pub fn Part.is_strong_beat(self, time: Int) -> Bool {
  (time - @first_downbeat()) % (@tune.meter.stride * @placement.stretch()) == 0
}

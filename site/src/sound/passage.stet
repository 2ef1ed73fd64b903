// What the instruments play, and at which ticks. looping.stet and whole_piece.stet make their
// passages from the three steps here, and tone.stet times them in seconds.
import ../matching/pairing { Instrument }
import ../matching/played { Heard, Played, is_melody, struck }

pub data Cue { instrument: Instrument, pitch: Int, start: Int, length: Int }

// Its times are those of the score, so a tune that enters late has a late `from`. Only this file
// can write its fields, and each function that does so claims just which notes it then has.
pub type Passage { pub readonly from: Int, pub readonly to: Int, pub readonly cues: List<Cue> }
  claim 0 <= @from <= @to
  claim every cue in @cues { @from <= cue.start < cue.start + cue.length <= @to }
  claim every cue in @cues { 0 <= cue.pitch <= 127 }
  // The cues are in order, and an instrument ends each note before it begins the next.
  claim every j in 0..@cues.size {
    every i in 0..j { @cues[i].start <= @cues[j].start }
  }
  claim every instrument: Instrument { take_turns(@cues_for(instrument)) }

spec fn take_turns(cues: [Cue]) -> Bool {
  every j in 0..cues.size {
    every i in 0..j { cues[i].start + cues[i].length <= cues[j].start }
  }
}

pub spec fn Passage.cues_for(self, instrument: Instrument) -> List<Cue> {
  @cues.filter(cue => cue.instrument == instrument)
}

pub spec fn heard(cues: [Cue], delay: Int) -> List<Heard> {
  cues.map(cue => Heard { pitch: cue.pitch, start: cue.start + delay, length: cue.length })
}

pub spec fn Passage.heard_on(self, instrument: Instrument) -> List<Heard> {
  heard(@cues_for(instrument), 0)
}

pub fn Passage.melody(notes: [Played], instrument: Instrument, from: Int, to: Int) -> Passage {
  proved require 0 <= from <= to and is_melody(notes, to)
  proved require every note in notes { from <= note.start }
  claim result.heard_on(instrument) == struck(notes, 0)
  claim every cue in result.cues { cue.instrument == instrument }
  claim result.from == from and result.to == to

  cues = notes.filter_map(note => {
    note.pitch.map(pitch => Cue { instrument, pitch, start: note.start, length: note.length })
  })

  prove take_turns(cues)

  Passage { from, to, cues }
}

pub fn Passage.together(flute: Passage, strings: Passage) -> Passage {
  proved require every cue in flute.cues { cue.instrument == :flute }
  proved require every cue in strings.cues { cue.instrument == :strings }
  claim result.cues_for(:flute) == flute.cues and result.cues_for(:strings) == strings.cues

  cues = (flute.cues + strings.cues).sorted_by(cue => cue.start)
  proof sorting_keeps_turns(flute.cues + strings.cues, cues, :flute)
  proof sorting_keeps_turns(flute.cues + strings.cues, cues, :strings)
  Passage { from: min(flute.from, strings.from), to: max(flute.to, strings.to), cues }
}

// One instrument's notes never tie, so sorting can't change their order.
proof fn sorting_keeps_turns(given: [Cue], sorted: [Cue], instrument: Instrument) {
  spec own = given.filter(cue => cue.instrument == instrument)

  require is_permutation(sorted, given) and take_turns(own)
  require every cue in given { cue.length > 0 }
  require every j in 0..sorted.size {
    every i in 0..j { sorted[i].start <= sorted[j].start }
  }

  claim sorted.filter(cue => cue.instrument == instrument) == own

  permutation_sorted(
    sorted.filter(cue => cue.instrument == instrument),
    own,
    (a, b) => a.start < b.start,
  )
}

// Puts another passage on the end.
pub fn Passage.add(edit self, next: Passage) {
  claim @from == old @from and @to == old @to + next.to - next.from
  claim every instrument: Instrument {
    @heard_on(instrument)
      == (old self).heard_on(instrument) + heard(next.cues_for(instrument), old @to - next.from)
  }

  offset = @to - next.from
  later = next.cues.map(cue => Cue { ..cue, start: cue.start + offset })
  proof delaying_keeps_notes(next.cues, later, offset, :flute)
  proof delaying_keeps_notes(next.cues, later, offset, :strings)
  @to = next.to + offset
  @cues += later
}

proof fn delaying_keeps_notes(cues: [Cue], later: [Cue], delay: Int, instrument: Instrument) {
  require later.size == cues.size and every i in 0..cues.size {
    later[i].start == cues[i].start + delay and later[i] == Cue { ..cues[i], start: later[i].start }
  }

  claim heard(later.filter(cue => cue.instrument == instrument), 0)
    == heard(cues.filter(cue => cue.instrument == instrument), delay)

  if cues.size > 0 {
    delaying_keeps_notes(cues[..cues.size - 1], later[..cues.size - 1], delay, instrument)
  }
}

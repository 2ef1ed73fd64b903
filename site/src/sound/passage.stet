// What the instruments play, and when.
import ../matching/pairing { Instrument, Pairing }
import ../matching/part { Part }
import ../matching/played { Heard, Played, is_melody, struck }
import ../music/pace { Pace, seconds_per_tick }
import ../processional/form { Processional }
import ../processional/movement { Movement }
import ../processional/section { Section }

// The pause after each section of the loop, in ticks.
const breath = 6

pub data Cue { instrument: Instrument, pitch: Int, start: Int, length: Int }

// Its times are those of the score, so a tune that enters late has a late `from`. Only this file
// can make one, so nothing else can add a note or drop one.
pub type Passage { pub readonly from: Int, pub readonly to: Int, pub readonly cues: List<Cue> }
  claim 0 <= @from <= @to
  claim every cue in @cues { @from <= cue.start < cue.start + cue.length <= @to }
  claim every cue in @cues { 0 <= cue.pitch <= 127 }
  // The cues are in order, and an instrument ends each note before it begins the next.
  claim every j in 0..@cues.size {
    every i in 0..j { @cues[i].start <= @cues[j].start }
  }
  claim every instrument: Instrument { take_turns(@cues_for(instrument)) }

pub spec fn take_turns(cues: [Cue]) -> Bool {
  every j in 0..cues.size {
    every i in 0..j { cues[i].start + cues[i].length <= cues[j].start }
  }
}

pub spec fn Passage.cues_for(self, instrument: Instrument) -> List<Cue> {
  @cues.filter(cue => cue.instrument == instrument)
}

pub spec fn heard(cues: [Cue], delay: Int) -> List<Heard> {
  cues.map(cue => Heard { pitch: cue.pitch, start: cue.start + delay, length: cue.length })
}

pub spec fn Passage.heard_on(self, instrument: Instrument) -> List<Heard> {
  heard(@cues_for(instrument), 0)
}

spec fn part_for(instrument: Instrument, pairing: Pairing) -> Part {
  if (instrument == :flute) == (pairing.flute == :first) { pairing.first } else { pairing.second }
}

pub fn Passage.solo(part: Part, instrument: Instrument) -> Passage {
  claim result.heard_on(instrument) == struck(part.played(), 0)
  claim every cue in result.cues { cue.instrument == instrument }
  claim result.from == part.placement.start and result.to == part.end() + breath

  Passage.melody(part.played(), instrument, part.placement.start, part.end() + breath)
}

fn Passage.melody(notes: [Played], instrument: Instrument, from: Int, to: Int) -> Passage {
  proved require 0 <= from <= to and is_melody(notes, to)
  proved require every note in notes { from <= note.start }
  claim result.heard_on(instrument) == struck(notes, 0)
  claim every cue in result.cues { cue.instrument == instrument }
  claim result.from == from and result.to == to

  cues = notes.filter_map(note => {
    note.pitch.map(pitch => Cue { instrument, pitch, start: note.start, length: note.length })
  })

  prove take_turns(cues)

  Passage { from, to, cues }
}

pub fn Passage.of(pairing: Pairing, section: Section) -> Passage {
  // Each instrument plays exactly the notes of its staff, or is silent while the other's alone.
  claim result.heard_on(:flute)
    == if section == :strings { [] } else { struck(part_for(:flute, pairing).played(), 0) }
  claim result.heard_on(:strings)
    == if section == :flute { [] } else { struck(part_for(:strings, pairing).played(), 0) }

  flute = Passage.solo(pairing.part_on(:flute), :flute)
  strings = Passage.solo(pairing.part_on(:strings), :strings)
  match section {
    :flute => flute
    :strings => strings
    :together => together(flute, strings)
  }
}

fn together(flute: Passage, strings: Passage) -> Passage {
  proved require every cue in flute.cues { cue.instrument == :flute }
  proved require every cue in strings.cues { cue.instrument == :strings }
  claim result.cues_for(:flute) == flute.cues and result.cues_for(:strings) == strings.cues

  cues = (flute.cues + strings.cues).sorted_by(cue => cue.start)
  proof sorting_keeps_turns(flute.cues + strings.cues, cues, :flute)
  proof sorting_keeps_turns(flute.cues + strings.cues, cues, :strings)
  Passage { from: min(flute.from, strings.from), to: max(flute.to, strings.to), cues }
}

// One instrument's notes never tie, so sorting can't change their order.
proof fn sorting_keeps_turns(given: [Cue], sorted: [Cue], instrument: Instrument) {
  spec own = given.filter(cue => cue.instrument == instrument)

  require is_permutation(sorted, given) and take_turns(own)
  require every cue in given { cue.length > 0 }
  require every j in 0..sorted.size {
    every i in 0..j { sorted[i].start <= sorted[j].start }
  }

  claim sorted.filter(cue => cue.instrument == instrument) == own

  permutation_sorted(
    sorted.filter(cue => cue.instrument == instrument),
    own,
    (a, b) => a.start < b.start,
  )
}

// One note to sound. Its times are seconds on the audio clock.
pub data Tone { instrument: Instrument, pitch: Int, at: F64, seconds: F64 }

pub fn Tone.frequency(self) -> F64 { 440.0 * 2.0.pow(F64(@pitch - 69) / 12.0) }

pub spec fn Tone.sounds(self, cue: Cue) -> Bool {
  @instrument == cue.instrument and @pitch == cue.pitch
}

// Beyond this, which is some years of music, a proof can't count on a float to tell ticks apart.
pub spec fn Passage.has_exact_times(self) -> Bool { @to <= 1_000_000_000 }

// The tones from one tick on, if that's heard at the time `begin`. A note that's already under way
// is sounded for what's left of it.
pub fn Passage.tones(self, from: F64, pace: Pace, begin: F64) -> List<Tone> {
  spec left = @cues.filter(cue => F64(cue.start + cue.length) > from)
  claim result.size == left.size and every i in 0..left.size { result[i].sounds(left[i]) }

  // From the top, that's every note.
  claim if from == F64(@from) and @has_exact_times() {
    result.size == @cues.size and every i in 0..@cues.size { result[i].sounds(@cues[i]) }
  }

  seconds = seconds_per_tick(pace)
  @cues.filter(cue => F64(cue.start + cue.length) > from).map(cue => {
    start = max(F64(cue.start), from)
    Tone {
      instrument: cue.instrument,
      pitch: cue.pitch,
      at: begin + (start - from) * seconds,
      seconds: (F64(cue.start + cue.length) - start) * seconds,
    }
  })
}

// What's written for an instrument in a movement that begins at the tick `start`.
spec fn written_notes(written: Movement, instrument: Instrument, start: Int) -> List<Heard> {
  struck(written.notes(instrument), start)
}

// The same for a movement that's played several times, end to end.
spec fn repeated_notes(
  written: Movement,
  instrument: Instrument,
  start: Int,
  times: Int,
) -> [Heard] {
  if times <= 0 { return [] }
  repeated_notes(written, instrument, start, times - 1)
    + written_notes(written, instrument, start + (times - 1) * written.length())
}

// An instrument's staff from top to bottom, with the repeats played out.
pub spec fn played_out(piece: Processional, instrument: Instrument) -> [Heard] {
  solos = piece.flute_alone.length() + piece.strings_alone.length()
  written_notes(piece.flute_alone, instrument, 0)
    + written_notes(piece.strings_alone, instrument, piece.flute_alone.length())
    + repeated_notes(piece.together, instrument, solos, piece.times)
    + written_notes(piece.closing, instrument, solos + piece.times * piece.together.length())
}

// The whole processional once through.
pub fn Passage.whole(piece: Processional) -> Passage {
  claim every instrument: Instrument {
    result.heard_on(instrument) == played_out(piece, instrument)
  }

  claim result.from == 0 and result.to == piece.length()

  var music = Passage.written(piece.flute_alone)
  music.add_movement(piece.strings_alone)
  spec solos = music
  for done in 0..piece.times {
    invariant music.from == 0 and music.to == solos.to + done * piece.together.length()
    invariant every instrument: Instrument {
      music.heard_on(instrument)
        == solos.heard_on(instrument) + repeated_notes(piece.together, instrument, solos.to, done)
    }

    music.add_movement(piece.together)
  }

  music.add_movement(piece.closing)
  music
}

fn Passage.written(written: Movement) -> Passage {
  claim result.from == 0 and result.to == written.length()
  claim every instrument: Instrument {
    result.heard_on(instrument) == written_notes(written, instrument, 0)
  }

  together(
    Passage.melody(written.flute, :flute, 0, written.length()),
    Passage.melody(written.strings, :strings, 0, written.length()),
  )
}

fn Passage.add_movement(edit self, written: Movement) {
  claim @from == old @from and @to == old @to + written.length()
  claim every instrument: Instrument {
    @heard_on(instrument)
      == (old self).heard_on(instrument) + written_notes(written, instrument, old @to)
  }

  next = Passage.written(written)
  proof delays_alike(next.cues_for(:flute), written.flute, @to)
  proof delays_alike(next.cues_for(:strings), written.strings, @to)
  @add(next)
}

fn Passage.add(edit self, next: Passage) {
  claim @from == old @from and @to == old @to + next.to - next.from
  claim every instrument: Instrument {
    @heard_on(instrument)
      == (old self).heard_on(instrument) + heard(next.cues_for(instrument), old @to - next.from)
  }

  offset = @to - next.from
  later = next.cues.map(cue => Cue { ..cue, start: cue.start + offset })
  proof delaying_keeps_notes(next.cues, later, offset, :flute)
  proof delaying_keeps_notes(next.cues, later, offset, :strings)
  @to = next.to + offset
  @cues += later
}

proof fn delaying_keeps_notes(cues: [Cue], later: [Cue], delay: Int, instrument: Instrument) {
  require later.size == cues.size and every i in 0..cues.size {
    later[i].start == cues[i].start + delay and later[i] == Cue { ..cues[i], start: later[i].start }
  }

  claim heard(later.filter(cue => cue.instrument == instrument), 0)
    == heard(cues.filter(cue => cue.instrument == instrument), delay)

  if cues.size > 0 {
    delaying_keeps_notes(cues[..cues.size - 1], later[..cues.size - 1], delay, instrument)
  }
}

proof fn delays_alike(cues: [Cue], notes: [Played], delay: Int) {
  require heard(cues, 0) == struck(notes, 0)
  claim heard(cues, delay) == struck(notes, delay)
}

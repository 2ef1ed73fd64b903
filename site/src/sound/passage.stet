// What the instruments play, and when.
import ../matching/pairing { Instrument, Pairing, Side }
import ../matching/part { Part }
import ../music/tune { ticks_per_beat }

// In beats a minute.
pub type Tempo = Int where 60 <= it <= 160

pub fn seconds_per_tick(tempo: Tempo) -> F64 { 60.0 / F64(tempo * ticks_per_beat) }

// The pause after a passage, in ticks.
const breath = 6

// A pairing is played in this order.
pub table Section | title: Str {
  flute           | "Flute alone"
  strings         | "Strings alone"
  together        | "Together"
}

pub data Cue { instrument: Instrument, pitch: Int, start: Int, length: Int }

// Its times are those of the score, so a tune that enters late has a late `from`. Only this file
// can make one, so nothing else can add a note or drop one.
pub type Passage { pub readonly from: Int, pub readonly to: Int, pub readonly cues: List<Cue> }
  claim 0 <= @from <= @to
  claim every cue in @cues { @from <= cue.start < cue.start + cue.length <= @to }
  claim every cue in @cues { 0 <= cue.pitch <= 127 }
  // The cues are in order, and an instrument ends each note before it begins the next.
  claim every j in 0..@cues.size {
    every i in 0..j { @cues[i].start <= @cues[j].start }
  }
  claim every instrument: Instrument { take_turns(@cues_for(instrument)) }

pub spec fn take_turns(cues: [Cue]) -> Bool {
  every j in 0..cues.size {
    every i in 0..j { cues[i].start + cues[i].length <= cues[j].start }
  }
}

pub spec fn Passage.cues_for(self, instrument: Instrument) -> List<Cue> {
  @cues.filter(cue => cue.instrument == instrument)
}

// The claims compare the score with the sound as lists of these.
pub spec data Heard { pitch: Int, start: Int, length: Int }

pub spec fn heard(cues: [Cue], delay: Int) -> List<Heard> {
  cues.map(cue => Heard { pitch: cue.pitch, start: cue.start + delay, length: cue.length })
}

pub spec fn Passage.heard_on(self, instrument: Instrument) -> List<Heard> {
  heard(@cues_for(instrument), 0)
}

// The notes on a part's staff, with their repairs and without the rests, `delay` ticks late.
spec fn staff_notes(part: Part, delay: Int) -> List<Heard> {
  part.played()
    .filter(note => note.pitch is not none)
    .map(note => Heard { pitch: note.pitch else 0, start: note.start + delay, length: note.length })
}

spec fn part_for(instrument: Instrument, pairing: Pairing) -> Part {
  if (instrument == :flute) == (pairing.flute == :first) { pairing.first } else { pairing.second }
}

pub fn Section.sides(self, pairing: Pairing) -> List<Side> {
  match self {
    :flute => [pairing.flute]
    :strings => [pairing.flute.other()]
    :together => [pairing.flute, pairing.flute.other()]
  }
}

pub fn Passage.solo(part: Part, instrument: Instrument) -> Passage {
  claim result.heard_on(instrument) == staff_notes(part, 0)
  claim every cue in result.cues { cue.instrument == instrument }
  claim result.from == part.placement.start and result.to == part.end() + breath

  cues = part.played().filter_map(note => {
    note.pitch.map(pitch => Cue { instrument, pitch, start: note.start, length: note.length })
  })

  prove take_turns(cues)
  prove every other: Instrument {
    cues.filter(cue => cue.instrument == other) == if other == instrument { cues } else { [] }
  }

  Passage { from: part.placement.start, to: part.end() + breath, cues }
}

pub fn Passage.of(pairing: Pairing, section: Section) -> Passage {
  // Each instrument plays exactly the notes of its staff, or is silent while the other's alone.
  claim result.heard_on(:flute)
    == if section == :strings { [] } else { staff_notes(part_for(:flute, pairing), 0) }
  claim result.heard_on(:strings)
    == if section == :flute { [] } else { staff_notes(part_for(:strings, pairing), 0) }

  flute = Passage.solo(pairing.part(pairing.flute), :flute)
  strings = Passage.solo(pairing.part(pairing.flute.other()), :strings)
  match section {
    :flute => flute
    :strings => strings
    :together => together(flute, strings)
  }
}

fn together(flute: Passage, strings: Passage) -> Passage {
  proved require every cue in flute.cues { cue.instrument == :flute }
  proved require every cue in strings.cues { cue.instrument == :strings }
  claim result.cues_for(:flute) == flute.cues and result.cues_for(:strings) == strings.cues

  cues = (flute.cues + strings.cues).sorted_by(cue => cue.start)
  proof sorting_keeps_turns(flute.cues + strings.cues, cues, :flute)
  proof sorting_keeps_turns(flute.cues + strings.cues, cues, :strings)
  Passage { from: min(flute.from, strings.from), to: max(flute.to, strings.to), cues }
}

// One instrument's notes never tie, so sorting can't change their order.
proof fn sorting_keeps_turns(given: [Cue], sorted: [Cue], instrument: Instrument) {
  spec own = given.filter(cue => cue.instrument == instrument)

  require is_permutation(sorted, given) and take_turns(own)
  require every cue in given { cue.length > 0 }
  require every j in 0..sorted.size {
    every i in 0..j { sorted[i].start <= sorted[j].start }
  }

  claim sorted.filter(cue => cue.instrument == instrument) == own

  permutation_sorted(
    sorted.filter(cue => cue.instrument == instrument),
    own,
    (a, b) => a.start < b.start,
  )
}

// One note to sound. Its times are seconds on the audio clock.
pub data Tone { instrument: Instrument, pitch: Int, at: F64, seconds: F64 }

pub fn Tone.frequency(self) -> F64 { 440.0 * 2.0.pow(F64(@pitch - 69) / 12.0) }

pub spec fn Tone.sounds(self, cue: Cue) -> Bool {
  @instrument == cue.instrument and @pitch == cue.pitch
}

// Beyond this, which is some years of music, a proof can't count on a float to tell ticks apart.
pub spec fn Passage.has_exact_times(self) -> Bool { @to <= 1_000_000_000 }

// The tones from one tick on, if that's heard at the time `begin`. A note that's already under way
// is sounded for what's left of it.
pub fn Passage.tones(self, from: F64, tempo: Tempo, begin: F64) -> List<Tone> {
  spec left = @cues.filter(cue => F64(cue.start + cue.length) > from)
  claim result.size == left.size and every i in 0..left.size { result[i].sounds(left[i]) }

  // From the top, that's every note.
  claim if from == F64(@from) and @has_exact_times() {
    result.size == @cues.size and every i in 0..@cues.size { result[i].sounds(@cues[i]) }
  }

  seconds = seconds_per_tick(tempo)
  @cues.filter(cue => F64(cue.start + cue.length) > from).map(cue => {
    start = max(F64(cue.start), from)
    Tone {
      instrument: cue.instrument,
      pitch: cue.pitch,
      at: begin + (start - from) * seconds,
      seconds: (F64(cue.start + cue.length) - start) * seconds,
    }
  })
}

// The whole processional once through, with its sections end to end.
pub fn Passage.whole(pairing: Pairing) -> Passage {
  spec flute = part_for(:flute, pairing)
  spec strings = part_for(:strings, pairing)
  spec strings_begin = flute.length() + breath
  spec both_begin = strings_begin + strings.length() + breath
  spec both_delay = both_begin - min(flute.placement.start, strings.placement.start)

  // Each staff is played exactly twice: once alone, and once against the other as in the score.
  claim result.heard_on(:flute)
    == staff_notes(flute, -flute.placement.start) + staff_notes(flute, both_delay)
  claim result.heard_on(:strings)
    == staff_notes(strings, strings_begin - strings.placement.start)
      + staff_notes(strings, both_delay)
  claim result.from == 0

  flute_alone = Passage.of(pairing, :flute)
  strings_alone = Passage.of(pairing, :strings)
  both = Passage.of(pairing, :together)
  prove flute_alone.cues_for(:strings).is_empty() and strings_alone.cues_for(:flute).is_empty()
  prove flute_alone.to - flute_alone.from == strings_begin
  prove strings_alone.from == strings.placement.start
    and strings_alone.to - strings_alone.from == both_begin - strings_begin
  prove both.from == both_begin - both_delay
  proof delays_alike(flute_alone.cues_for(:flute), flute, -flute.placement.start)
  proof delays_alike(
    strings_alone.cues_for(:strings),
    strings,
    strings_begin - strings.placement.start,
  )
  proof delays_alike(both.cues_for(:flute), flute, both_delay)
  proof delays_alike(both.cues_for(:strings), strings, both_delay)
  silence = Passage { from: 0, to: 0, cues: [] }
  silence.followed_by(flute_alone).followed_by(strings_alone).followed_by(both)
}

fn Passage.followed_by(self, next: Passage) -> Passage {
  claim result.from == @from and result.to == @to + next.to - next.from
  claim every instrument: Instrument {
    result.heard_on(instrument)
      == @heard_on(instrument) + heard(next.cues_for(instrument), @to - next.from)
  }

  offset = @to - next.from
  later = next.cues.map(cue => Cue { ..cue, start: cue.start + offset })
  proof delaying_keeps_notes(next.cues, later, offset, :flute)
  proof delaying_keeps_notes(next.cues, later, offset, :strings)
  Passage { from: @from, to: next.to + offset, cues: @cues + later }
}

proof fn delaying_keeps_notes(cues: [Cue], later: [Cue], delay: Int, instrument: Instrument) {
  require later.size == cues.size and every i in 0..cues.size {
    later[i].start == cues[i].start + delay and later[i] == Cue { ..cues[i], start: later[i].start }
  }

  claim heard(later.filter(cue => cue.instrument == instrument), 0)
    == heard(cues.filter(cue => cue.instrument == instrument), delay)

  if cues.size > 0 {
    delaying_keeps_notes(cues[..cues.size - 1], later[..cues.size - 1], delay, instrument)
  }
}

proof fn delays_alike(cues: [Cue], part: Part, delay: Int) {
  require heard(cues, 0) == staff_notes(part, 0)
  claim heard(cues, delay) == staff_notes(part, delay)
}

// What the loop should sound like, and a reader for MIDI files. Neither calls the code that makes
// passages or files. Both list the notes in order of time, with the flute's first in a tie.
import ../matching/pairing { Instrument, Pairing }
import ../processional/model { notes_from }
import ./passage { Cue }

fn in_order(cues: [Cue]) -> List<Cue> { cues.sorted_by(it => (it.start, Int(it.instrument))) }

// Once round the loop. Each section is followed by a pause of six ticks.
pub fn loop_notes(pairing: Pairing) -> List<Cue> {
  (flute, strings) = (pairing.part(pairing.flute), pairing.part(pairing.flute.other()))
  strings_begin = flute.length() + 6
  both = strings_begin + strings.length() + 6 - min(flute.placement.start, strings.placement.start)
  in_order(
    notes_from(0, flute, :flute)
      + notes_from(strings_begin, strings, :strings)
      + notes_from(both + flute.placement.start, flute, :flute)
      + notes_from(both + strings.placement.start, strings, :strings)
  )
}

// `signs` has each key and time signature after its tick, as in "0: 2 sharps" or "96: 4/4".
data Contents { cues: List<Cue> = [], signs: List<Text> = [] }

pub fn midi_notes(file: [u8]) -> List<Cue> { in_order(read_file(file).cues) }

pub fn midi_signs(file: [u8]) -> List<Text> { read_file(file).signs }

// The numbers of notes for the flute and for the strings.
pub fn midi_counts(file: [u8]) -> List<Int> {
  Instrument.all.map(instrument => Int(midi_notes(file).count(it => it.instrument == instrument)))
}

fn read_file(file: [u8]) -> Contents {
  var found = Contents {}, at = 0
  while at < file.size {
    end = at + 8 + Int(file.be32(at + 4) else panic("a chunk has no size"))
    if file[at..].starts_with("MTrk") { found.read_track(file[at + 8..end]) }
    at = end
  }

  found
}

fn Contents.read_track(edit self, events: [u8]) {
  var at = 0, time = 0
  var programs = Map<u8, u8>(), pressed = Map<(u8, u8), Int>()
  while at < events.size {
    time += read_number(events, edit at)
    (kind, channel, value) = (events[at] >> 4, events[at] & 15, events[at + 1])
    match kind {
      0xC => programs[channel] = value
      0x9 => pressed[(channel, value)] = time
      0x8 => {
        start = pressed.swap_remove((channel, value)) else panic("that key wasn't down")
        instrument = if programs[channel] == 73 { Instrument.flute } else { Instrument.strings }
        @cues.push(Cue { instrument, pitch: value, start, length: time - start })
      }
      else => {
        expect events[at] == 0xFF
        if value == 0x59 { @signs.push("{time}: {i8.wrap(events[at + 3])} sharps") }
        if value == 0x58 {
          @signs.push("{time}: {events[at + 3]}/{1 << Int(events[at + 4])}")
        }
      }
    }

    at += if kind == 0xC { 2 } else if kind == 0xF { 3 + Int(events[at + 2]) } else { 3 }
  }

  expect pressed.is_empty()
}

fn read_number(bytes: [u8], edit at: Int) -> Int {
  var number = 0
  loop {
    number = 128 * number + Int(bytes[at] & 127)
    at += 1
    if bytes[at - 1] < 128 { return number }
  }
}

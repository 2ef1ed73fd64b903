// Writes a Standard MIDI File, for the musicians' own software.
import ../matching/pairing { Instrument }
import ../music/tune { ticks_per_beat }
import ./passage { Passage, Tempo }

const note_off = 0x80
const note_on = 0x90
const program_change = 0xC0
const velocity = 80

// General MIDI's flute and string ensemble, counting from 0.
table program(instrument: Instrument) -> u8 {
  :flute   => 73
  :strings => 48
}

// There's a track for the tempo, and then one for each instrument.
pub fn write(music: Passage, tempo: Tempo) -> List<u8> {
  var file = concat(["MThd"])
  file.put_be32(6)
  for field in [1, 1 + Instrument.all.size, ticks_per_beat] { file.put_be16(u16(field)) }
  add_track(edit file, tempo_event(tempo))
  for instrument in Instrument.all { add_track(edit file, note_events(music, instrument)) }
  file
}

fn add_track(edit file: List<u8>, events: [u8]) {
  end_of_track: List<u8> = [0, 0xFF, 0x2F, 0]
  file.extend("MTrk")
  file.put_be32(u32(events.size + end_of_track.size))
  file.extend(events)
  file.extend(end_of_track)
}

fn tempo_event(tempo: Tempo) -> List<u8> {
  microseconds = 60_000_000 / tempo
  [0, 0xFF, 0x51, 3, u8(microseconds >> 16), u8.wrap(microseconds >> 8), u8.wrap(microseconds)]
}

fn note_events(music: Passage, instrument: Instrument) -> List<u8> {
  channel = Int(instrument)
  var events: List<u8> = [0, u8(program_change + channel), program(instrument)], time = 0
  for cue in music.cues.filter(it => it.instrument == instrument) {
    events += wait_bytes(cue.start - time)
    events.extend([u8(note_on + channel), u8(cue.pitch), velocity])
    events += wait_bytes(cue.length)
    events.extend([u8(note_off + channel), u8(cue.pitch), 0])
    time = cue.start + cue.length
  }

  events
}

// Each byte has seven bits of the number, and all but the last have their top bit set.
fn wait_bytes(ticks: Int) -> List<u8> {
  var bytes: List<u8> = [u8(ticks % 128)], rest = ticks / 128
  while rest > 0 {
    bytes.insert(0, u8(128 + rest % 128))
    rest /= 128
  }

  bytes
}

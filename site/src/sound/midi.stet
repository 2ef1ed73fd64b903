// Writes a Standard MIDI File, for the musicians' own software.
import ../matching/pairing { Instrument }
import ../matching/played { Heard }
import ../music/bars { TimeSignature }
import ../music/key { Key }
import ../music/pace { Pace }
import ../music/tune { ticks_per_beat }
import ../processional/form { Processional }
import ./passage { Passage, heard }
import ./whole_piece { played_out }

const note_off = 0x80
const note_on = 0x90
const program_change = 0xC0
const velocity = 80

// General MIDI's flute and string ensemble, counting from 0.
table program(instrument: Instrument) -> u8 {
  :flute   => 73
  :strings => 48
}

// There's a track for the pace, the key and the meters, and then one for each instrument.
pub fn write(piece: Processional, pace: Pace) -> List<u8> {
  claim result
    == chunk("MThd", [0, 1, 0, 3, 0, 4])
      + track(
        [0, 0xFF, 0x51, 3]
          + big_endian_bytes(60_000_000 / pace, 3)
          + [0, 0xFF, 0x59, 2, u8.wrap(piece.key.sharps), 0]
          + meters_of(piece)
      )
      + track([0, 0xC0, 73] + events_for(played_out(piece, :flute), 0, 0))
      + track([0, 0xC1, 48] + events_for(played_out(piece, :strings), 1, 0))

  music = whole_piece.passage_of(piece)
  var file = concat(["MThd"])
  file.put_be32(6)
  for field in [1, 1 + Instrument.all.size, ticks_per_beat] { file.put_be16(u16(field)) }
  add_track(edit file, pace_event(pace) + key_event(piece.key) + meter_events(piece))
  for instrument in Instrument.all { add_track(edit file, note_events(music, instrument)) }
  file
}

// The first meter, and then each that differs from the one before, after the ticks between them.
spec fn meters_of(piece: Processional) -> [u8] {
  (flute, strings, both) = (piece.flute_alone, piece.strings_alone, piece.together)
  has_changed = strings.signature != flute.signature
  flute_ticks = flute.bars * flute.signature.bar()
  wait = strings.bars * strings.signature.bar() + (if has_changed { 0 } else { flute_ticks })
  meter_after(0, flute.signature)
    + (if has_changed { meter_after(flute_ticks, strings.signature) } else { [] })
    + (if both.signature != strings.signature { meter_after(wait, both.signature) } else { [] })
}

spec fn meter_after(ticks: Int, signature: TimeSignature) -> [u8] {
  power = if signature.unit() == 2 { 1 } else if signature.unit() == 4 { 2 } else { 3 }
  wait_for(ticks, 0) + [0xFF, 0x58, 4, u8.wrap(signature.count()), u8.wrap(power), 24, 8]
}

spec fn chunk(name: Str, body: [u8]) -> [u8] { name.bytes + big_endian_bytes(body.size, 4) + body }

spec fn track(events: [u8]) -> [u8] { chunk("MTrk", events + [0, 0xFF, 0x2F, 0]) }

// From `time` on, each note is a wait, a key pressed, a wait and that key released.
spec fn events_for(notes: [Heard], channel: Int, time: Int) -> [u8] {
  note = notes.first() else return []
  wait_for(note.start - time, 0)
    + [u8.wrap(0x90 + channel), u8.wrap(note.pitch), velocity]
    + wait_for(note.length, 0)
    + [u8.wrap(0x80 + channel), u8.wrap(note.pitch), 0]
    + events_for(notes[1..], channel, note.start + note.length)
}

// A number in base 128, where `top_bit` is added to the last digit.
spec fn wait_for(ticks: Int, top_bit: Int) -> [u8] {
  (if ticks >= 128 { wait_for(ticks / 128, 128) } else { [] }) + [u8.wrap(top_bit + ticks % 128)]
}

fn add_track(edit file: List<u8>, events: [u8]) {
  claim file == old file + track(events)

  end_of_track: List<u8> = [0, 0xFF, 0x2F, 0]
  file.extend("MTrk")
  file.put_be32(u32(events.size + end_of_track.size))
  file.extend(events)
  file.extend(end_of_track)
}

// MIDI calls this the tempo.
fn pace_event(pace: Pace) -> List<u8> {
  claim result == [0, 0xFF, 0x51, 3] + big_endian_bytes(60_000_000 / pace, 3)

  microseconds = 60_000_000 / pace
  [0, 0xFF, 0x51, 3, u8(microseconds >> 16), u8.wrap(microseconds >> 8), u8.wrap(microseconds)]
}

// A signature doesn't say whether its key is major or minor, and MIDI has to, so this says major.
fn key_event(key: Key) -> List<u8> { [0, 0xFF, 0x59, 2, u8.wrap(key.sharps), 0] }

fn meter_events(piece: Processional) -> List<u8> {
  claim result == meters_of(piece)

  var events = meter_event(0, piece.flute_alone.signature), time = 0
  if piece.has_new_meter(:strings) {
    time = piece.start(:strings)
    events += meter_event(time, piece.strings_alone.signature)
  }

  if piece.has_new_meter(:together) {
    events += meter_event(piece.start(:together) - time, piece.together.signature)
  }

  events
}

// The unit is given as a power of two. The last two bytes make the metronome click in quarter
// notes.
fn meter_event(wait: Int, signature: TimeSignature) -> List<u8> {
  proved require wait >= 0
  claim result == meter_after(wait, signature)

  power: u8 = match signature.unit() {
    2 => 1
    4 => 2
    else => 3
  }

  wait_bytes(wait) + [0xFF, 0x58, 4, u8(signature.count()), power, 24, 8]
}

fn note_events(music: Passage, instrument: Instrument) -> List<u8> {
  spec expected = [0, u8(0xC0 + Int(instrument)), program(instrument)]
    + events_for(music.heard_on(instrument), Int(instrument), 0)
  claim result == expected
  claim never panics

  channel = Int(instrument)
  var events: List<u8> = [0, u8(program_change + channel), program(instrument)], time = 0
  cues = music.cues.filter(it => it.instrument == instrument)
  for at, cue in cues {
    invariant events + events_for(heard(cues, 0)[at..], channel, time) == expected

    events += wait_bytes(cue.start - time)
    events.extend([u8(note_on + channel), u8(cue.pitch), velocity])
    events += wait_bytes(cue.length)
    events.extend([u8(note_off + channel), u8(cue.pitch), 0])
    time = cue.start + cue.length
  }

  events
}

// Each byte has seven bits of the number, and all but the last have their top bit set.
fn wait_bytes(ticks: Int) -> List<u8> {
  proved require ticks >= 0
  claim result == wait_for(ticks, 0)

  var bytes: List<u8> = [u8(ticks % 128)], rest = ticks / 128
  while rest > 0 {
    invariant rest >= 0
      and (if rest > 0 { wait_for(rest, 128) } else { [] }) + bytes == wait_for(ticks, 0)

    bytes.insert(0, u8(128 + rest % 128))
    rest /= 128
  }

  bytes
}

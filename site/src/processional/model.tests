// The processional as README.md describes it, worked out a tick at a time. It mustn't call the code
// in this folder, or the code that plays a part.
import ../matching/pairing { Instrument, Pairing }
import ../matching/part { Part }
import ../sound/passage { Cue }

// `meter` is written as in "4/2".
pub data Bar { start: Int, length: Int, meter: Text }

// The notes are in order of time, with the flute's first in a tie. `starts` has the tick of each
// section, of each repeat, and of the closing bar.
pub data Performance {
  sharps: Int,
  bars: List<Bar> = [],
  notes: List<Cue> = [],
  starts: List<Int> = [],
}

pub fn Performance.end(self) -> Int { @bars.sum(bar => bar.length) }

pub fn perform(pairing: Pairing, times: Int, move: Int = 0) -> Performance {
  (flute, strings) = (pairing.part(pairing.flute), pairing.part(pairing.flute.other()))
  host = if end_of(flute) >= end_of(strings) { flute } else { strings }
  var all = Performance { sharps: pairing.key.sharps }
  all.add_section(flute, [(flute, :flute)])
  all.add_section(strings, [(strings, :strings)])
  for _ in 0..times {
    all.add_section(host, [(flute, :flute), (strings, :strings)])
  }

  start = all.end()
  all.starts.push(start)
  all.add_bar(host)
  for (part, instrument, lowest, highest) in [
    (flute, Instrument.flute, 60, 96),
    (strings, Instrument.strings, 36, 84),
  ] {
    octaves = List
      .filled_by(128, pitch => Int(pitch))
      .filter(pitch => lowest <= pitch <= highest and pitch % 12 == last_of(host) % 12)
    pitch = octaves.min_by(it => ((it - last_of(part)).abs(), it)) else panic("some octave fits")
    all.notes.push(Cue { instrument, pitch, start, length: all.end() - start })
  }

  all.notes.sort_by(it => (it.start, Int(it.instrument)))
  if flute.tune.may_change_key and strings.tune.may_change_key { all.move_if_playable(move) }
  all
}

// The signatures of the major keys, from C up to B.
const signatures = [0, -5, 2, -3, 4, -1, 6, 1, -4, 3, -2, 5]

fn Performance.move_if_playable(edit self, move: Int) {
  for note in @notes {
    (lowest, highest) = if note.instrument == :flute { (60, 96) } else { (36, 84) }
    if note.pitch + move < lowest or note.pitch + move > highest { return }
  }

  for edit note in @notes { note.pitch += move }
  keynote = signatures.find(@sharps) else panic("it's a signature")
  @sharps = signatures[(keynote + move + 12) % 12]
}

fn Performance.add_section(edit self, host: Part, players: [(Part, Instrument)]) {
  var from = players.map(((part, _)) => Int(part.placement.start)).min() else 0
  var to = players.map(((part, _)) => end_of(part)).max() else 0
  while not is_bar_line(host, from) { from -= 1 }
  while not is_bar_line(host, to) { to += 1 }

  begin = @end()
  @starts.push(begin)
  for (part, instrument) in players {
    @notes += notes_from(begin + part.placement.start - from, part, instrument)
  }

  for tick in from..to {
    if is_bar_line(host, tick) { @add_bar(host) }
  }
}

fn Performance.add_bar(edit self, host: Part) {
  start = @bars.last().map(bar => bar.start + bar.length) else 0
  (count, unit) = (host.tune.meter.count, host.tune.meter.unit / slowness(host))
  @bars.push(Bar { start, length: 16 * count / unit, meter: "{count}/{unit}" })
}

fn slowness(part: Part) -> Int {
  if part.placement.is_slow { 2 } else { 1 }
}

fn is_bar_line(host: Part, tick: Int) -> Bool {
  since = tick - host.placement.start - host.tune.pickup * slowness(host)
  since % (host.tune.meter.bar * slowness(host)) == 0
}

fn end_of(part: Part) -> Int {
  part.placement.start + slowness(part) * part.tune.notes.sum(note => note.length)
}

fn last_of(part: Part) -> Int {
  notes_from(0, part, :flute).last()?.pitch else panic("it's silent")
}

pub fn notes_from(begin: Int, part: Part, instrument: Instrument) -> List<Cue> {
  var cues = List<Cue>(), start = begin
  for index, note in part.tune.notes {
    length = slowness(part) * note.length
    if note.pitch is some(written) {
      pitch = written + part.placement.shift + part.alterations[index]
      cues.push(Cue { instrument, pitch, start, length })
    }

    start += length
  }

  cues
}

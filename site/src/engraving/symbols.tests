import random
import ../matching/pairing { Pairing }
import ../matching/part { Part, Placement }
import ../matching/samples { repaired, tune_of, wild_pairing }
import ../music/key { Key }
import ../music/tune { Meter, Note, Pitch, Tune }
import ./sight_reading { Habits }

fn symbols_of(text: Str) -> List<Symbol> {
  staff = Staff.of(Part(tune_of(text), Placement {}), :treble, Key { sharps: 1 })
  place(staff, systems.lay_out([staff], 900.0)[0])
}

test "notes sit on their lines, with stems toward the middle" {
  placed = symbols_of("C4 B4 F#5 A:4")
  expect placed.map(it => it.y) == [24.0, 0.0, -16.0, -24.0, -24.0]
  expect placed[..3].map(it => it.stem?.direction else 0.0) == [-1.0, 1.0, 1.0]
  expect ledger_lines(20.0).is_empty() and ledger_lines(-36.0) == [-24.0, -32.0]
}

test "an accidental lasts for its bar" {
  shown = symbols_of("F#4 F F F# | F F:3 | F").map(it => it.accidental)
  expect shown == [none, some(0), none, some(1), some(0), none, some(0)]
}

test "short notes are beamed within a beat, and flagged when alone" {
  placed = symbols_of("G:.5 A:.5 G:.75 A:.25 G:1.5 A:.5")
  expect placed.map(it => it.beams.size) == [1, 0, 1, 1, 0, 0]
  expect placed.map(it => it.stem?.flags else 0) == [0, 0, 0, 0, 0, 1]
}

// The other staff is two beats behind, so its bar lines fall between each F sharp and its F.
test "a sharp is canceled later in its bar, even if that's on the next line" {
  staves = [("G4 F# F E ".repeat(4), 0), ("C4 ".repeat(20), 8)].map(((text, start)) => {
    Staff.of(Part(tune_of(text), Placement { start }), :treble, Key { sharps: 0 })
  })

  opening = place(staves[0], systems.lay_out(staves, 560.0)[1])[0]
  expect opening.piece.note.pitch == 65
  expect opening.accidental == 0
}

// Folds a part into a few semitones, so that notes in one bar often share a line or a space.
fn crowded(part: Part, semitones: Int) -> Part {
  lowest = part.tune.pitches().min() else return part
  notes = part.tune.notes.map(note => {
    Note { ..note, pitch: note.pitch.map(it => Pitch(lowest + (it - lowest) % semitones)) }
  })

  Part(Tune { ..part.tune, notes }, part.placement)
}

fn wild_staves(seed: Int, semitones: Int) -> List<Staff> {
  wild = wild_pairing(seed, 48)
  (first, second) = (crowded(wild.first, semitones), crowded(wild.second, semitones))
  mended = repaired(Pairing { ..wild, first, second })
  [Staff.of(mended.first, :treble, mended.key), Staff.of(mended.second, :bass, mended.key)]
}

test "a musician reads the pitches played and given up, wherever the lines break" (seed: u32) {
  set_time_limit(120s)
  for semitones in [3, 37] {
    staves = wild_staves(seed, semitones)
    layout = systems.lay_out(staves, 320.0 + F64(seed % 400))
    for staff in staves {
      lines = layout.map(system => place(staff, system))
      meant = staff.notes.flat_map(it => [it.altered_from, it.pitch].filter_map(pitch => pitch))
      for forgets_at_line_end in [false, true] {
        for heeds_gray_signs in [false, true] {
          habits = Habits { forgets_at_line_end, heeds_gray_signs }
          expect sight_reading.pitches_on(staff, lines, habits) == meant
        }
      }
    }
  }
}

// A crowded staff has short notes on a few neighboring pitches, so that dots and signs of every
// kind come together. A roomy one has up to sixteen notes of any pitch, and rings its first eight.
type Texture = crowded | roomy

// Half or more of its notes are dotted.
fn dotted_staff(texture: Texture, seed: Int, key: Key, has_ghosts: Bool) -> Staff {
  var dice = random.new(u64.wrap(seed))
  (size, lowest, span, lengths) = match texture {
    :crowded => (24, 64, 4, [3, 3, 3, 1, 1, 2, 6, 12])
    :roomy => (1 + dice.below(16), 48, 37, [3, 1, 6, 2, 12, 4, 24, 8])
  }

  notes = List.filled_by(size, _ => Note {
    pitch: if dice.below(10) == 0 { none } else { Pitch.of(lowest + dice.below(span)) },
    length: lengths[dice.below(8)],
  })

  meter = Meter.all[dice.below(4)]
  pickup = dice.below(if texture == :crowded { 8 } else { meter.bar })
  var part = Part(Tune { notes, meter, pickup, allowance: 8 }, Placement {})
  match texture {
    :crowded => for _ in 0..8 { _ = part.alter(dice.below(size), [-1, 1][dice.below(2)]) }
    :roomy => for index in 0..size { _ = part.alter(index, 1) }
  }

  Staff { ..Staff.of(part, :treble, key), has_ghosts }
}

// These tests measure the ink for themselves, and mustn't take their figures from room.stet.
const dot_reach = 1.5
const ring_reach = 10.0
const double_bar = 4.0
const least_gap = 1.0

// Where the ink of a note begins. A sharp is the widest sign, and reaches 3.2 from its center. A
// gray note and its sign are four fifths the size.
fn left_edge(symbol: Symbol) -> F64 {
  if symbol.ghost is some(ghost) {
    return ghost.x - (if ghost.accidental is none { 6.0 } else { 8.0 + 0.8 * 3.2 })
  }

  if symbol.accidental is not none { return symbol.x - 10.5 - 3.2 }
  symbol.x - (if symbol.piece.mark() is none { 8.0 } else { ring_reach })
}

fn expect_clear_dots_on(staff: Staff, system: System) {
  placed = place(staff, system)
  line_end = system.right - (if system.to == staff.end { double_bar } else { 0.0 })
  for at, symbol in placed {
    (x, y) = symbol.dot() else continue
    expect x + dot_reach + least_gap <= (placed.get(at + 1).map(it => left_edge(it)) else line_end)
    for ringed in placed.filter(it => it.piece.mark() is not none) {
      expect (x - ringed.x).hypot(y - ringed.y) >= ring_reach + dot_reach + least_gap
    }

    if symbol.piece.mark() is not none {
      expect x + dot_reach + double_bar <= system.edge_at(symbol.piece.start + symbol.piece.length)
    }
  }
}

fn expect_clear_dots(texture: Texture, seed: u32) {
  key = Key { sharps: seed % 12 - 5 }
  for (count, has_ghosts) in [(1, false), (1, true), (2, false), (2, true)] {
    staves = List.filled_by(count, i => dotted_staff(texture, Int(seed) + i, key, has_ghosts))
    for system in systems.lay_out(staves, 320.0 + F64(seed % 400)) {
      for staff in staves { expect_clear_dots_on(staff, system) }
    }
  }
}

test "every dot is clear of the rings and of all that follows, wherever the lines break" (
  seed: u32,
) {
  set_time_limit(120s)
  for texture in Texture.all { expect_clear_dots(texture, seed) }
}

// In each of these, one staff's bar line ends a line in the middle of the other's note.
test "a line has room for the pieces that its last note is cut into" {
  expect_clear_dots(:crowded, each(21, 99))
}

test "a ringed dot stays on the line when the other staff ends just after its own" {
  expect_clear_dots(:crowded, 1_448_776_682)
}

test "a last dotted eighth's dot is clear of the double bar, on a line that's just full" {
  staff = Staff.of(Part(tune_of("C4 D E F:.25 G:.75"), Placement {}), :treble, Key { sharps: 0 })
  for width in 160..200 {
    last = systems.lay_out([staff], F64(width)).last() else panic("there's always a line")
    (x, _) = place(staff, last).last()?.dot() else panic("the last note is dotted")
    expect x + dot_reach + least_gap <= last.right - double_bar
  }
}

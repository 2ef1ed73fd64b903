import random
import ../music/key { Key }
import ../music/notation
import ../music/tune { Allowance, Meter, Note, Pitch, Tune }
import ./clashes
import ./model { is_in_range }
import ./pairing { Pairing, Side }
import ./part { Part, Placement }
import ./repair

pub fn tune_of(text: Str, allowance: Allowance = 3, meter: Meter = :four_four) -> Tune {
  Tune { notes: notation.parse(text), allowance, meter }
}

// The tunes as they're written, in C major. `placement` is the second's.
pub fn plain_pairing(first: Tune, second: Tune, placement: Placement = Placement {}) -> Pairing {
  Pairing {
    first: Part(first, Placement {}),
    second: Part(second, placement),
    flute: :first,
    key: Key { sharps: 0 },
  }
}

// A tune that wanders mostly in C major, with a few rests, locks and strays.
pub fn random_tune(seed: Int, size: Int) -> Tune {
  var dice = random.new(u64.wrap(seed))
  pitches = [60, 62, 64, 65, 66, 67, 69, 71, 72]
  notes = List.filled_by(size, _ => Note {
    pitch: if dice.below(8) == 0 { none } else { Pitch.of(pitches[dice.below(pitches.size)]) },
    length: [2, 4, 6, 8, 8, 16][dice.below(6)],
    is_locked: dice.below(4) == 0,
  })

  Tune {
    notes,
    meter: Meter.all[dice.below(4)],
    pickup: 2 * dice.below(3),
    allowance: dice.below(4),
    may_change_key: dice.below(4) > 0,
    may_slow_down: dice.below(4) > 0,
  }
}

// A tune of up to `most` notes, with any of the pitches, lengths and terms that can be entered.
pub fn wild_tune(seed: Int, most: Int) -> Tune {
  var dice = random.new(u64.wrap(seed))
  (lowest, longest) = (48 + dice.below(30), [4, 8, 24][dice.below(3)])
  size = 1 + dice.below(most)
  notes = List.filled_by(size, _ => Note {
    pitch: if dice.below(10) == 0 { none } else { Pitch.of(lowest + dice.below(85 - lowest)) },
    length: 1 + dice.below(longest),
    is_locked: dice.below(6) == 0,
  })

  meter = Meter.all[dice.below(4)]
  Tune {
    notes,
    meter,
    pickup: dice.below(meter.bar),
    allowance: dice.below(9),
    may_change_key: dice.below(3) > 0,
    may_slow_down: dice.below(3) > 0,
  }
}

// Two wild tunes in any key, each placed in some way that its family allows. Most are in range,
// since a note that's far outside it can't be repaired.
pub fn wild_pairing(seed: Int, most: Int) -> Pairing {
  var dice = random.new(u64.wrap(seed))
  flute = Side.all[dice.below(2)]
  parts = Side.all.map(side => {
    tune = wild_tune(seed + 1 + Int(side), most)
    rise = if tune.may_change_key { dice.below(12) } else { 0 }
    anywhere = List.filled_by(6, octave => 12 * (octave - 3) + rise)
    in_range =
      anywhere.filter(shift => tune.pitches().all(it => is_in_range(it + shift, side == flute)))
    shifts = if in_range.is_empty() or dice.below(4) == 0 { anywhere } else { in_range }
    Part(tune, Placement {
      shift: shifts[dice.below(shifts.size)],
      is_slow: tune.may_slow_down and dice.below(3) == 0,
      start: dice.below(2) * dice.below(95),
    })
  })

  Pairing { first: parts[0], second: parts[1], flute, key: Key { sharps: dice.below(12) - 5 } }
}

pub fn repaired(plain: Pairing) -> Pairing {
  repair.best_plan(plain, clashes.meetings(plain.first, plain.second)).carry_out(plain)
}

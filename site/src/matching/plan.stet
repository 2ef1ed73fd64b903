// A set of repairs that haven't been made yet.
import ./clashes { Sounding }
import ./pairing { Pairing, Side, points_per_altered_note, points_per_stray }

pub data Change { side: Side, index: Int, move: Int }

// `saving` is what it takes off a pairing's total, and the counts are of each family's changes.
// `distance` is the semitones that its notes move in all.
pub data Plan {
  saving: Int = 0,
  distance: Int = 0,
  first_count: Int = 0,
  second_count: Int = 0,
  changes: List<Change> = [],
}

// A step always lands in the key, so a stray stops being one.
pub fn price_of_altering(pairing: Pairing, note: Sounding) -> Int {
  points_per_altered_note - (if pairing.key.has(note.pitch) { 0 } else { points_per_stray })
}

pub fn Plan.of(change: Change, price: Int) -> Plan {
  first_count = if change.side == :first { 1 } else { 0 }
  Plan {
    saving: -price,
    distance: change.move.abs(),
    first_count,
    second_count: 1 - first_count,
    changes: [change],
  }
}

pub fn Plan.plus(self, other: Plan) -> Plan {
  Plan {
    saving: @saving + other.saving,
    distance: @distance + other.distance,
    first_count: @first_count + other.first_count,
    second_count: @second_count + other.second_count,
    changes: @changes + other.changes,
  }
}

// Of two plans that alter as many notes and save the same, the one with smaller moves is better.
pub fn Plan.is_beaten_by(self, saving: Int, distance: Int) -> Bool {
  saving > @saving or (saving == @saving and distance < @distance)
}

// Whether the two plans together are within both allowances.
pub fn Plan.fits_with(self, other: Plan, pairing: Pairing) -> Bool {
  @first_count + other.first_count <= pairing.first.tune.allowance
    and @second_count + other.second_count <= pairing.second.tune.allowance
}

pub fn Plan.carry_out(self, take pairing: Pairing) -> Pairing {
  claim result.first.tune == pairing.first.tune and result.second.tune == pairing.second.tune
  claim result.first.placement == pairing.first.placement
  claim result.second.placement == pairing.second.placement

  for change in @changes {
    edit part = if change.side == :first { pairing.first } else { pairing.second }
    if not part.alter(change.index, change.move) { panic("a repair broke a family's terms") }
  }

  pairing
}

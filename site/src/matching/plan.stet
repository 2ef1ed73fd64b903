// A plan is a set of repairs that haven't been made yet.
import ./clashes { Sounding }
import ./pairing { Pairing, Side, points_per_altered_note, points_per_stray }

pub data Change { side: Side, index: Int, alteration: Int }

// Whether a side has a note at this index that's neither locked nor a rest.
pub spec fn is_alterable(pairing: Pairing, side: Side, index: Int) -> Bool {
  notes = if side == :first { pairing.first.tune.notes } else { pairing.second.tune.notes }
  0 <= index < notes.size and not notes[index].is_locked and notes[index].pitch is not none
}

// Whether its note's instrument can play the pitch that it moves to.
pub fn Change.is_playable_in(self, pairing: Pairing) -> Bool {
  (part, instrument) = (pairing.part(@side), pairing.instrument(@side))
  written = part.tune.notes.get(@index)?.pitch else return false
  from = written + part.placement.shift
  instrument.lowest - from <= @alteration <= instrument.highest - from
}

// `saving` is what it takes off a pairing's total, and the counts are of each family's changes.
// `distance` is the semitones that its notes move in all.
pub data Plan {
  saving: Int = 0,
  distance: Int = 0,
  first_count: Int = 0,
  second_count: Int = 0,
  changes: List<Change> = [],
}

pub spec fn Plan.keeps_terms_of(self, pairing: Pairing) -> Bool {
  @is_sound_for(pairing)
    and @first_count <= pairing.first.tune.allowance
    and @second_count <= pairing.second.tune.allowance
}

// Its counts are right, and it alters only notes that may be altered, each just once, by a step and
// within its instrument's range.
pub spec fn Plan.is_sound_for(self, pairing: Pairing) -> Bool {
  @first_count == @changes.count(change => change.side == :first)
    and @second_count == @changes.count(change => change.side == :second)
    and every change in @changes {
      is_alterable(pairing, change.side, change.index)
        and change.alteration != 0
        and -2 <= change.alteration <= 2
        and change.is_playable_in(pairing)
    }
    and every j in 0..@changes.size {
      every i in 0..j { are_apart(@changes[i], @changes[j]) }
    }
}

pub spec fn are_apart(a: Change, b: Change) -> Bool { a.side != b.side or a.index != b.index }

pub spec fn Plan.shares_no_note_with(self, other: Plan) -> Bool {
  every a in @changes {
    every b in other.changes { are_apart(a, b) }
  }
}

// A step always lands in the key, so a stray stops being one.
pub fn price_of_altering(pairing: Pairing, note: Sounding) -> Int {
  points_per_altered_note - (if pairing.key.has(note.pitch) { 0 } else { points_per_stray })
}

pub fn Plan.of(change: Change, price: Int) -> Plan {
  first_count = if change.side == :first { 1 } else { 0 }
  Plan {
    saving: -price,
    distance: change.alteration.abs(),
    first_count,
    second_count: 1 - first_count,
    changes: [change],
  }
}

pub fn Plan.plus(self, other: Plan) -> Plan {
  claim result.changes == @changes + other.changes
  claim every pairing: Pairing {
    if @is_sound_for(pairing) and other.is_sound_for(pairing) and @shares_no_note_with(other) {
      result.is_sound_for(pairing)
    }
  }

  Plan {
    saving: @saving + other.saving,
    distance: @distance + other.distance,
    first_count: @first_count + other.first_count,
    second_count: @second_count + other.second_count,
    changes: @changes + other.changes,
  }
}

// Of two plans that alter as many notes and save the same, the one with smaller alterations is
// better.
pub fn Plan.is_beaten_by(self, saving: Int, distance: Int) -> Bool {
  saving > @saving or (saving == @saving and distance < @distance)
}

// Whether the two plans together are within both allowances.
pub fn Plan.fits_with(self, other: Plan, pairing: Pairing) -> Bool {
  @first_count + other.first_count <= pairing.first.tune.allowance
    and @second_count + other.second_count <= pairing.second.tune.allowance
}

pub fn Plan.carry_out(self, take pairing: Pairing) -> Pairing {
  proved require pairing.is_unrepaired() and @keeps_terms_of(pairing)
  claim never panics
  claim result.first.tally() == @first_count and result.second.tally() == @second_count
  claim result.first.tune == pairing.first.tune and result.second.tune == pairing.second.tune
  claim result.first.placement == pairing.first.placement
  claim result.second.placement == pairing.second.placement
  claim if pairing.is_playable() { result.is_playable() }

  spec plain = pairing
  for at, change in @changes {
    invariant pairing.first.tally() == @changes[..at].count(it => it.side == :first)
    invariant pairing.second.tally() == @changes[..at].count(it => it.side == :second)
    invariant if plain.is_playable() {
      every side: Side {
        instrument = plain.instrument(side)
        pairing.part(side).alterations_are_within(instrument.lowest, instrument.highest)
      }
    }

    invariant every i in at..@changes.size {
      pairing.part(@changes[i].side).alterations.get(@changes[i].index) == 0
    }

    edit part = if change.side == :first { pairing.first } else { pairing.second }
    if not part.alter(change.index, change.alteration) { panic("a repair broke a family's terms") }
  }

  pairing
}

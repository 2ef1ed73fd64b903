// One way to play two tunes together, what it costs, and how such ways are ranked.
import ../music/key { Key }
import ./clashes { Meeting }
import ./part { Part }

pub const points_per_altered_note = 2
pub const points_per_stray = 1
pub const points_for_new_key = 1
pub const points_for_half_speed = 2
pub const ticks_waited_per_point = 16

pub const shortlist_size = 5

// Which of the two families something belongs to.
pub type Side = first | second

pub fn Side.other(self) -> Side {
  if self == :first { :second } else { :first }
}

// The flute goes from C4 to C7, and the strings from C2 to C6. `center` is the pitch that a tune is
// centered on if it can be: E flat 5 for the flute, and F3 for the strings.
pub table Instrument | title: Str | lowest: Int | highest: Int | center: Int {
  flute              | "Flute"    | 60          | 96           | 75
  strings            | "Strings"  | 36          | 84           | 53
}

pub fn Instrument.of(side: Side, flute: Side) -> Instrument {
  if side == flute { :flute } else { :strings }
}

// `key` is the signature that both parts are written in.
pub data Pairing { first: Part, second: Part, flute: Side, key: Key }

// The points for what one family gives up.
pub data Concessions { notes: Int, new_key: Int, half_speed: Int, waiting: Int }

pub fn Concessions.of(part: Part) -> Concessions {
  claim result.notes == 2 * part.played().count(note => note.altered_from is not none)
  claim result.new_key == if part.placement.shift.floor_mod(12) == 0 { 0 } else { 1 }
  claim result.half_speed == if part.placement.is_slow { 2 } else { 0 }
  claim 16 * result.waiting <= part.placement.start < 16 * (result.waiting + 1)

  Concessions {
    notes: part.tally() * points_per_altered_note,
    new_key: if part.placement.shift % 12 == 0 { 0 } else { points_for_new_key },
    half_speed: if part.placement.is_slow { points_for_half_speed } else { 0 },
    waiting: part.placement.start / ticks_waited_per_point,
  }
}

pub fn Concessions.total(self) -> Int { @notes + @new_key + @half_speed + @waiting }

// The four figures that the page shows for a pairing.
pub data Costs { clashes: Int, strays: Int, first: Int, second: Int }

pub fn Pairing.part(self, side: Side) -> read Part {
  if side == :first { @first } else { @second }
}

pub fn Pairing.instrument(self, side: Side) -> Instrument { Instrument.of(side, @flute) }

pub fn Pairing.side_on(self, instrument: Instrument) -> Side {
  claim @instrument(result) == instrument

  if instrument == :flute { @flute } else { @flute.other() }
}

pub fn Pairing.part_on(self, instrument: Instrument) -> read Part { @part(@side_on(instrument)) }

// The flute's notes are from C4 to C7, and the strings' from C2 to C6.
pub spec fn Pairing.is_playable(self) -> Bool {
  @part(@flute).is_within(60, 96) and @part(@flute.other()).is_within(36, 84)
}

pub fn Pairing.end(self) -> Int { max(@first.end(), @second.end()) }

pub spec fn Pairing.is_unrepaired(self) -> Bool { @first.tally() == 0 and @second.tally() == 0 }

pub fn Pairing.unrepaired(self) -> Pairing {
  Pairing {
    ..self,
    first: Part(@first.tune, @first.placement),
    second: Part(@second.tune, @second.placement),
  }
}

pub fn Pairing.clashes(self) -> List<Meeting> {
  clashes.meetings(@first, @second).filter(meeting => meeting.points() > 0)
}

// A stray is a note that's outside the shared key.
pub fn Pairing.strays(self) -> Int { @key.count_strays(@first.pitches() + @second.pitches()) }

// Costs are always worked out from the notes, and never stored, so they can't be out of date.
pub fn Pairing.costs(self) -> Costs {
  // Each family is charged for all that it gives up, and for nothing of the other's.
  spec first = Concessions.of(@first)
  spec second = Concessions.of(@second)
  claim result.first == first.notes + first.new_key + first.half_speed + first.waiting
  claim result.second == second.notes + second.new_key + second.half_speed + second.waiting

  Costs {
    clashes: @clashes().sum(meeting => meeting.points()),
    strays: @strays() * points_per_stray,
    first: Concessions.of(@first).total(),
    second: Concessions.of(@second).total(),
  }
}

pub fn Pairing.total(self) -> Int {
  // So the ranking is by the figures that are shown, and by nothing else.
  spec shown = @costs()
  claim result == shown.clashes + shown.strays + shown.first + shown.second

  costs = @costs()
  costs.clashes + costs.strays + costs.first + costs.second
}

// Returns the cheapest few, cheapest first. Those that tie stay in the order that they came.
pub fn shortlist(pairings: [Pairing]) -> List<Pairing> {
  claim result.size == min(pairings.size, shortlist_size)
  claim every i in 1..result.size { result[i - 1].total() <= result[i].total() }
  claim every kept in result { pairings.has(kept) }
  claim if pairings.size <= shortlist_size {
    every other in pairings { result.has(other) }
  }

  claim if has_no_repeats(pairings) { has_no_repeats(result) }

  // The couple never misses a pairing that's cheaper than one they're shown.
  claim every other in pairings {
    result.has(other) or every kept in result { kept.total() <= other.total() }
  }

  var ranked = pairings.sorted_by(pairing => pairing.total())
  ranked.truncate(shortlist_size)
  ranked
}

pub spec fn has_no_repeats(pairings: [Pairing]) -> Bool {
  every j in 0..pairings.size {
    every i in 0..j { pairings[i] != pairings[j] }
  }
}

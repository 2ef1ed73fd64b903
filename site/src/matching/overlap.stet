// How long two tunes sound at once. Without a rule about that, the way to avoid every clash would
// be to take turns.
import ../music/tune { Tune }
import ./part { Part, Placement }
import ./played { Played }

// A tune's place in time, whatever its key and repairs. `stretch` is 2 at half speed.
pub spec data Rhythm { tune: Tune, start: Int, stretch: Int }

pub spec fn Rhythm.of(tune: Tune, placement: Placement) -> Rhythm {
  Rhythm { tune, start: placement.start, stretch: if placement.is_slow { 2 } else { 1 } }
}

spec fn Rhythm.end(self) -> Int { @start + @tune.notes.sum(note => note.length) * @stretch }

spec fn Rhythm.sounds_at(self, time: Int) -> Bool {
  any i in 0..@tune.notes.size {
    from = @start + @tune.notes[..i].sum(note => note.length) * @stretch
    @tune.notes[i].pitch is not none and from <= time < from + @tune.notes[i].length * @stretch
  }
}

spec fn Rhythm.sounding_time(self) -> Int {
  @tune.notes.filter(note => note.pitch is not none).sum(note => note.length) * @stretch
}

spec fn Rhythm.time_with(self, other: Rhythm) -> Int {
  range_list(@start, @end()).count(time => @sounds_at(time) and other.sounds_at(time))
}

// Both sound at once for at least two thirds of the smaller sounding time.
pub spec fn is_duet(first: Rhythm, second: Rhythm) -> Bool {
  3 * first.time_with(second) >= 2 * min(first.sounding_time(), second.sounding_time())
}

// Some note of one staff is heard during some note of the other.
pub spec fn are_heard_together(first: Part, second: Part) -> Bool {
  any a in first.played() {
    any b in second.played() {
      a.pitch is not none
        and b.pitch is not none
        and a.start < b.start + b.length
        and b.start < a.start + a.length
    }
  }
}

pub fn is_enough(first: Part, second: Part) -> Bool {
  spec a = Rhythm.of(first.tune, first.placement)
  spec b = Rhythm.of(second.tune, second.placement)
  claim result == is_duet(a, b)

  (first_notes, second_notes) = (first.played(), second.played())
  var together = 0
  for time in first.placement.start..first.end() {
    // It has counted the ticks so far at which both sound.
    invariant together == range_list(a.start, time).count(it => a.sounds_at(it) and b.sounds_at(it))

    prove is_heard_at(first_notes, time) == a.sounds_at(time)
    prove is_heard_at(second_notes, time) == b.sounds_at(time)
    if is_sounding(first_notes, time) and is_sounding(second_notes, time) { together += 1 }
  }

  3 * together >= 2 * min(sounding_time(first), sounding_time(second))
}

spec fn is_heard_at(notes: [Played], time: Int) -> Bool {
  any note in notes {
    note.pitch is not none and note.start <= time < note.start + note.length
  }
}

fn is_sounding(notes: [Played], time: Int) -> Bool {
  proved require every note in notes { note.length > 0 }
  proved require every j in 0..notes.size {
    every i in 0..j { notes[i].start + notes[i].length <= notes[j].start }
  }

  claim result == is_heard_at(notes, time)

  note = notes.get(notes.partition_point(it => it.start + it.length <= time)) else return false
  note.start <= time and note.pitch is not none
}

fn sounding_time(part: Part) -> Int {
  part.tune.notes.filter(note => note.pitch is not none).sum(note => note.length)
    * part.placement.stretch()
}

proof fn played_in_rhythm(part: Part, time: Int) {
  claim is_heard_at(part.played(), time) == Rhythm.of(part.tune, part.placement).sounds_at(time)
}

pub proof fn duets_are_heard_together(first: Part, second: Part) {
  spec a = Rhythm.of(first.tune, first.placement)
  spec b = Rhythm.of(second.tune, second.placement)

  require not first.tune.is_silent() and not second.tune.is_silent() and is_duet(a, b)

  claim are_heard_together(first, second)

  prove a.sounding_time() > 0 and b.sounding_time() > 0
  if range_list(a.start, a.end()).first_where(it => a.sounds_at(it) and b.sounds_at(it))
      is some(time) {
    played_in_rhythm(first, time)
    played_in_rhythm(second, time)
  }
}

pub spec fn has_no_rests(tune: Tune) -> Bool {
  every note in tune.notes { note.pitch is not none }
}

// Without rests, it's just a matter of where each tune starts and ends.
pub proof fn without_rests(a: Rhythm, b: Rhythm) {
  require has_no_rests(a.tune)
    and has_no_rests(b.tune)
    and 1 <= a.stretch <= 2
    and 1 <= b.stretch <= 2

  spec shared = max(min(a.end(), b.end()) - max(a.start, b.start), 0)
  claim is_duet(a, b) == (3 * shared >= 2 * min(a.end() - a.start, b.end() - b.start))

  sounds_throughout_until(a, b, a.end())
}

proof fn sounds_throughout_until(a: Rhythm, b: Rhythm, end: Int) {
  require has_no_rests(a.tune)
    and has_no_rests(b.tune)
    and 1 <= a.stretch <= 2
    and 1 <= b.stretch <= 2
  require a.start <= end <= a.end()
  decreases end - a.start
  claim range_list(a.start, end).count(time => a.sounds_at(time) and b.sounds_at(time))
    == max(min(end, b.end()) - max(a.start, b.start), 0)

  if end > a.start {
    sounds_throughout_until(a, b, end - 1)

    // The last tick counts just when it's within both tunes.
    sounds_throughout(a, end - 1)
    sounds_throughout(b, end - 1)
  }
}

proof fn sounds_throughout(rhythm: Rhythm, time: Int) {
  require has_no_rests(rhythm.tune) and 1 <= rhythm.stretch <= 2
  claim rhythm.sounds_at(time) == (rhythm.start <= time < rhythm.end())

  if rhythm.start <= time < rhythm.end() { sounds_within(rhythm, time, rhythm.tune.notes.size) }
}

proof fn sounds_within(rhythm: Rhythm, time: Int, count: Int) {
  spec notes = rhythm.tune.notes

  require has_no_rests(rhythm.tune) and 1 <= rhythm.stretch <= 2 and 0 <= count <= notes.size
  require 0 <= time - rhythm.start < notes[..count].sum(note => note.length) * rhythm.stretch

  claim rhythm.sounds_at(time)

  if time - rhythm.start < notes[..count - 1].sum(note => note.length) * rhythm.stretch {
    sounds_within(rhythm, time, count - 1)
  }
}

// How long two tunes sound at once. Without a rule about that, the way to avoid every clash would
// be to take turns.
import ../music/tune { Tune }
import ./part { Part, Placement }

// A tune's place in time, whatever its key and repairs. `pace` is 2 at half speed.
pub spec data Rhythm { tune: Tune, start: Int, pace: Int }

pub spec fn Rhythm.of(tune: Tune, placement: Placement) -> Rhythm {
  Rhythm { tune, start: placement.start, pace: if placement.is_slow { 2 } else { 1 } }
}

spec fn Rhythm.end(self) -> Int { @start + @tune.notes.sum(note => note.length) * @pace }

spec fn Rhythm.sounds_at(self, time: Int) -> Bool {
  any i in 0..@tune.notes.size {
    from = @start + @tune.notes[..i].sum(note => note.length) * @pace
    @tune.notes[i].pitch is not none and from <= time < from + @tune.notes[i].length * @pace
  }
}

spec fn Rhythm.sounding_time(self) -> Int {
  @tune.notes.filter(note => note.pitch is not none).sum(note => note.length) * @pace
}

spec fn Rhythm.time_with(self, other: Rhythm) -> Int {
  range_list(@start, @end()).count(time => @sounds_at(time) and other.sounds_at(time))
}

// Both sound at once for at least two thirds of the smaller sounding time.
pub spec fn is_duet(first: Rhythm, second: Rhythm) -> Bool {
  3 * first.time_with(second) >= 2 * min(first.sounding_time(), second.sounding_time())
}

// Some note of one staff is heard during some note of the other.
pub spec fn are_heard_together(first: Part, second: Part) -> Bool {
  any a in first.played() {
    any b in second.played() {
      a.pitch is not none
        and b.pitch is not none
        and a.start < b.start + b.length
        and b.start < a.start + a.length
    }
  }
}

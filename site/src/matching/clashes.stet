// Where two parts meet on a strong beat, and how badly they clash there.
import ./part { Part }
import ./played { Played }

pub table Interval | title: Str      | points: Int {
  unison           | "unison"        | 0
  minor_second     | "minor second"  | 4
  major_second     | "major second"  | 3
  minor_third      | "minor third"   | 0
  major_third      | "major third"   | 0
  fourth           | "fourth"        | 1
  tritone          | "tritone"       | 4
  fifth            | "fifth"         | 0
  minor_sixth      | "minor sixth"   | 0
  major_sixth      | "major sixth"   | 0
  minor_seventh    | "minor seventh" | 3
  major_seventh    | "major seventh" | 4
}

// Whole octaves make no difference.
pub fn Interval.between(a: Int, b: Int) -> Interval { Interval.all[(a - b).abs() % 12] }

// A note that's sounding, by its place in its tune.
pub data Sounding { index: Int, pitch: Int }

// A strong beat of either part, at which both are sounding.
pub data Meeting { key time: Int, is_downbeat: Bool, first: Sounding, second: Sounding }

pub fn Meeting.interval(self) -> Interval { Interval.between(@first.pitch, @second.pitch) }

pub fn Meeting.points(self) -> Int { @points_after(0, 0) }

// The points that it would cost if its notes were altered by these semitones.
pub fn Meeting.points_after(self, first_alteration: Int, second_alteration: Int) -> Int {
  interval = Interval.between(@first.pitch + first_alteration, @second.pitch + second_alteration)
  if @is_downbeat { 2 * interval.points } else { interval.points }
}

// Each meeting is of two notes that aren't rests, and none goes back to an earlier note.
pub spec fn follow(found: [Meeting], first: Part, second: Part) -> Bool {
  (every meeting in found {
    meeting.first.is_note_of(first) and meeting.second.is_note_of(second)
  })
    and every j in 0..found.size {
      every i in 0..j {
        found[i].first.index <= found[j].first.index
          and found[i].second.index <= found[j].second.index
      }
    }
}

spec fn Sounding.is_note_of(self, part: Part) -> Bool {
  0 <= @index < part.tune.notes.size and part.tune.notes[@index].pitch is not none
}

// The meetings are in order of time.
pub fn meetings(first: Part, second: Part) -> List<Meeting> {
  claim follow(result, first, second)

  (first_notes, second_notes) = (first.played(), second.played())
  var found = List<Meeting>()
  for time in max(first.placement.start, second.placement.start)..min(first.end(), second.end()) {
    invariant every meeting in found {
      meeting.first.is_note_of(first)
        and meeting.second.is_note_of(second)
        and have_ended(first_notes[..meeting.first.index], time)
        and have_ended(second_notes[..meeting.second.index], time)
    }

    if not (first.is_strong_beat(time) or second.is_strong_beat(time)) { continue }
    found.push(Meeting {
      time,
      is_downbeat: first.is_downbeat(time) or second.is_downbeat(time),
      first: sounding_at(first_notes, time) else continue,
      second: sounding_at(second_notes, time) else continue,
    })
  }

  found
}

spec fn have_ended(notes: [Played], time: Int) -> Bool {
  every note in notes { note.start + note.length <= time }
}

// The time has to be within the part. It's none during a rest.
fn sounding_at(notes: [Played], time: Int) -> Sounding? {
  note = notes[notes.partition_point(it => it.start + it.length <= time)]
  Sounding { index: note.index, pitch: try note.pitch }
}

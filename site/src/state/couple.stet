// The couple's two tunes.
import widgets/toasts
import ../matching/pairing { Side }
import ../music/editing { Edit }
import ../music/tune { Tune, max_notes }
import ../music/wedding { Family, Wedding, sample_wedding }

pub var entered = sample_wedding

// A cursor that's past the end of its tune is at the end.
var cursors = [max_notes, max_notes]

// These change only with the music, so typing a name doesn't start a search.
pub live first_tune = @entered.first.tune
pub live second_tune = @entered.second.tune

pub fn name_of(side: Side) -> Text { @entered.name_of(side) }

pub fn family(side: Side) -> Family { @entered.family(side) }

// Every change to what the couple has entered is made here.
pub fn change(side: Side, make_change: fn(edit Family)) { make_change(edit @entered.family(side)) }

// How many of a family's notes come before its cursor.
pub fn cursor(side: Side) -> Int { min(@cursors[Int(side)], family(side).tune.notes.size) }

pub fn move_cursor(side: Side, to: Int) { @cursors[Int(side)] = max(to, 0) }

// Makes an edit at the cursor. If it's refused, this says why and returns false.
pub fn edit_notes(side: Side, step: Edit) -> Bool {
  var edited = family(side).tune
  next = editing.apply(edit edited, cursor(side), step) catch refusal {
    toasts.show(refusal.advice)
    return false
  }

  change(side, it => it.tune = copy edited)
  move_cursor(side, next)
  true
}

// The family's terms stay as they are.
pub fn replace_song(side: Side, title: Str, song: Tune) {
  change(side, it => {
    it.title = title
    it.tune = Tune { ..it.tune, notes: song.notes, meter: song.meter, pickup: song.pickup }
  })

  move_cursor(side, max_notes)
}

// The couple's two tunes, which are kept in the browser, and the steps that can be undone.
import storage
import extra/undo
import widgets/toasts
import ../matching/pairing { Side }
import ../music/editing { Edit }
import ../music/tune { Tune, max_notes }
import ../wedding/wedding { Family, Wedding, sample_wedding }

var history = undo.History<Wedding>.new()

live saved = storage.slot("wedding", sample_wedding, on.outside_change: forget_steps())

pub live entered = @saved.value
pub live can_undo = @history.can_undo()
pub live can_redo = @history.can_redo()

// The field whose text was the last thing changed, so that a run of typing is one step.
var last_typed: Text? = none

// A cursor that's past the end of its tune is at the end.
var cursors = [max_notes, max_notes]

// These change only with the music, so typing a name doesn't start a search.
pub live first_tune = @entered.first.tune
pub live second_tune = @entered.second.tune

pub fn name_of(side: Side) -> Text { @entered.name_of(side) }

pub fn family(side: Side) -> Family { @entered.family(side) }

// Every step that can be undone is made here.
pub fn replace_all(next: Wedding, typed_in: Text? = none) {
  if next == @entered { return }
  if typed_in is none or typed_in != @last_typed { @history.record(@entered) }
  @last_typed = typed_in
  @saved.set(next)
}

pub fn change(side: Side, make_change: fn(edit Family), typed_in: Text? = none) {
  var next = copy @entered
  make_change(edit next.family(side))
  replace_all(next, typed_in: typed_in)
}

pub fn rename(side: Side, name: Str) {
  change(side, it => it.name = name, typed_in: "{side.name} name")
}

pub fn retitle(side: Side, title: Str) {
  change(side, it => it.title = title, typed_in: "{side.name} title")
}

// Undo would erase another tab's work. A run of typing ends too, since its step has gone.
fn forget_steps() {
  @history.clear()
  @last_typed = none
}

pub fn step_back() {
  var earlier = copy @entered
  if @history.undo(edit earlier) { restore(earlier) }
}

pub fn step_forward() {
  var later = copy @entered
  if @history.redo(edit later) { restore(later) }
}

// A cursor keeps its distance from the end, so it moves back over a note that's taken away again.
fn restore(version: Wedding) {
  for side in Side.all {
    move_cursor(
      side,
      cursor(side) + version.family(side).tune.notes.size - family(side).tune.notes.size,
    )
  }

  @last_typed = none
  @saved.set(version)
}

// How many of a family's notes come before its cursor.
pub fn cursor(side: Side) -> Int { min(@cursors[Int(side)], family(side).tune.notes.size) }

pub fn move_cursor(side: Side, to: Int) { @cursors[Int(side)] = max(to, 0) }

// Makes an edit at the cursor. If it's refused, this says why and returns false.
pub fn edit_notes(side: Side, step: Edit) -> Bool {
  var edited = family(side).tune
  next = editing.apply(edit edited, cursor(side), step) catch refusal {
    toasts.show(refusal.advice)
    return false
  }

  change(side, it => it.tune = copy edited)
  move_cursor(side, next)
  true
}

// The family's terms stay as they are.
pub fn replace_song(side: Side, title: Str, song: Tune) {
  change(side, it => {
    it.title = title
    it.tune = Tune { ..it.tune, notes: song.notes, meter: song.meter, pickup: song.pickup }
  })

  move_cursor(side, max_notes)
}

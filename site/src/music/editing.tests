import ./notation

fn after(text: Str, from: Int, changes: [Edit]) -> Text {
  var tune = Tune { notes: notation.parse(text) }, cursor = from
  for change in changes { cursor = apply(edit tune, cursor, change) }
  notation.write(tune)
}

test "a note goes in at the cursor, and becomes the selected one" {
  expect after("C4:0.5 E", 1, [:add(62), :nudge(-1), :toggle_lock]) == "C4:0.5 C#4:0.5! E4"
  expect after("C4", 0, [:add_rest, :set_length(8)]) == "r:2 C4"
  expect after("C4 D E", 2, [:delete, :delete]) == "E4"
}

test "a locked note can't be touched until it's unlocked" {
  expect after("C4!", 1, [
    each(Edit.delete, Edit.nudge(1), Edit.set_length(2)),
  ]) fails Refusal.locked
  expect after("C4!", 1, [:toggle_lock, :delete]) == ""
}

test "other mistakes are refused" {
  expect after("", 0, [each(Edit.delete, Edit.toggle_lock)]) fails Refusal.no_note
  expect after("r", 1, [each(Edit.nudge(1), Edit.toggle_lock)]) fails Refusal.rest
  expect after("C6", 1, [:nudge(1)]) fails Refusal.out_of_range
  expect after("C ".repeat(96), 5, [:add_rest]) fails Refusal.full
}

test "a letter gives the nearest note that's in range" {
  tune = Tune { notes: notation.parse("B4 r C6") }
  expect [0, 2].map(cursor => Int(nearest_pitch(tune, cursor, 0))) == [60, 72]
  expect nearest_pitch(tune, 3, 2) == 74
}

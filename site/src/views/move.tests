import codec
import sha256 { sha256 }
import test_tabs { BrowserTab, css, open_tab }
import ../entering { choose_move, enter_notes, enter_walk, settle_on }
import ../processional/examples { sample_pairing }
import ../processional/model
import ../reading { fit_of, move_of }
import ../saving { saved_midi }
import ../sound/passage { Cue }
import ../sound/reading_back { midi_counts, midi_notes, midi_signs }
import ../targets { field }

with test_tabs

fn open_steps(tab: BrowserTab) -> List<Text> {
  tab.texts(css(".move option:not([disabled])")).map(it => Text(it.cut('(').0.trim()))
}

fn advice_on(tab: BrowserTab) -> Text { tab.texts(css("#move-advice"))[0] }

test "each step shows the key signature that it gives, whichever is chosen" {
  tab = open_tab("/")
  expect move_of(tab) == "No move (2 sharps)" and open_steps(tab).size == 13
  choose_move(tab, 1)
  expect tab.texts(css(".move option")) == [
    "Down 6 (4 flats)", "Down 5 (3 sharps)", "Down 4 (2 flats)", "Down 3 (5 sharps)",
    "Down 2 (no sharps or flats)", "Down 1 (5 flats)", "No move (2 sharps)", "Up 1 (3 flats)",
    "Up 2 (4 sharps)", "Up 3 (1 flat)", "Up 4 (6 sharps)", "Up 5 (1 sharp)", "Up 6 (4 flats)",
  ]
}

// The page saved this for the sample before there were moves.
const unmoved_sha256 = "2155079a1066829f91e7ff8dd2bb687a1dc2db527bca3d99067133c3b9132c3b"

test "the MIDI file follows the move, and with none it's the same as ever" {
  tab = open_tab("/")
  choose_move(tab, 1)
  file = saved_midi(tab)
  expect midi_signs(file) == ["0: -3 sharps", "0: 4/4"] and midi_counts(file) == [49, 81]
  expect midi_notes(file)
    == model.perform(sample_pairing(1), 1).notes.map(it => Cue { ..it, pitch: it.pitch + 1 })
  choose_move(tab, 0)
  expect codec.hex(sha256(saved_midi(tab))) == unmoved_sha256
}

test "a move changes no time or repeat" {
  tab = open_tab("/")
  choose_move(tab, 1)
  expect tab.texts(css(".timetable dd")) == ["0:00", "0:18", "0:36", "0:57", "1:00"]
  enter_walk(tab, "2:00")
  choose_move(tab, -1)
  file = saved_midi(tab)
  expect fit_of(tab) == "4 times, to 2:00"
  expect midi_signs(file)[0] == "0: -5 sharps" and midi_counts(file) == [121, 201]
}

test "a move costs nothing, and leaves the tunes and the pairing's own score alone" {
  tab = open_tab("/")
  (before, tunes) = (tab.texts(css("#pairings, .families")), tab.stored(:local, "wedding"))
  choose_move(tab, 1)
  expect tab.texts(css("#pairings, .families")) == before and tab.stored(:local, "wedding") == tunes
  expect tab.texts(css(".grand-total dd")) == ["4"]
  expect tab.count(css(".score .sign")) == 2 * tab.count(css(".score .voice"))
}

test "a move outlasts the choice of another pairing" {
  tab = open_tab("/")
  choose_move(tab, 3)
  settle_on(tab, 2, 104)
  expect move_of(tab) == "Up 3 (1 flat)"
  expect midi_notes(saved_midi(tab)) == model.perform(sample_pairing(2), 1, move: 3).notes
}

// The flute has this from D4 to A6.
test "a step that's out of range isn't offered, and isn't used if it was chosen before" {
  tab = open_tab("/")
  choose_move(tab, 4)
  for side in ["first", "second"] { enter_notes(tab, side, "D3 A5 D4") }
  expect open_steps(tab) == ["Down 2", "Down 1", "No move", "Up 1", "Up 2", "Up 3"]
  reasons = "Down 3 would be too low for the flute. Up 4 would be too high for the flute."
  expect advice_on(tab) == "Up 4 can’t be used, so the piece isn’t moved. {reasons}"
  refused = saved_midi(tab)

  choose_move(tab, 0)
  expect advice_on(tab) == reasons and saved_midi(tab) == refused
  choose_move(tab, 3)
  expect midi_notes(saved_midi(tab)).map(it => it.pitch).max() == 96
}

test "the piece isn't moved while a family refuses a new key, and the step is remembered" {
  tab = open_tab("/")
  choose_move(tab, 1)
  moved = saved_midi(tab)
  tab.click(field("second", "key"))
  expect open_steps(tab) == ["No move"]
  expect advice_on(tab)
    == "Up 1 can’t be used, so the piece isn’t moved. "
      + "To move it, tick “May change key” for The Bakers."
  expect codec.hex(sha256(saved_midi(tab))) == unmoved_sha256

  tab.click(field("first", "key"))
  expect advice_on(tab).ends_with("for The Lins and The Bakers.")
  for side in ["first", "second"] { tab.click(field(side, "key")) }
  expect advice_on(tab) == "Choose the key of the hymn that follows." and saved_midi(tab) == moved
}

import json
import test_tabs { css, open_blank_tab, open_tab }
import ../entering { choose_move, enter_walk, settle_on }
import ../listening { FakeSpeaker, listen, tones }
import ../music/wedding { sample_wedding }
import ../processional/model
import ../reading { choice_of, fit_of, idea_of, move_of }
import ../saving { saved_midi }
import ../sound/reading_back { midi_notes }
import ../sound/speaker { Speaker }
import ../targets { card, padlock }

with test_tabs, Speaker = FakeSpeaker {}

test "after a reload, the same pairing is shown and played at the same pace" {
  set_time_limit(120s)
  tab = open_tab("/")
  settle_on(tab, 3, 80)
  tab.reload()
  expect choice_of(tab) == "No. 3 at 80"
  expect idea_of(tab) == "The Bakers lead by 10 beats"
  third = search.best_pairings(sample_wedding.first.tune, sample_wedding.second.tune)[2]
  expect midi_notes(saved_midi(tab)) == model.perform(third, 1).notes

  // Ten beats take seven and a half seconds.
  tab.click("Together")
  listen(7s)
  entry = tones().first_where(it => it.instrument == :strings) else panic("they never came in")
  expect (entry.at - tones()[0].at).to_fixed(3) == "7.500"
}

test "an older save, which has only the tunes, opens at No. 1 and 104" {
  var entered = sample_wedding
  entered.first.name = "The Okafors"
  tab = open_blank_tab()
  tab.store(:local, "wedding", json.encode(entered))
  tab.visit("/")
  expect tab.value("Name of the first family") == "The Okafors" and choice_of(tab) == "No. 1 at 104"
}

test "choosing and changing the pace aren't steps for Undo, in this tab or another" {
  set_time_limit(120s)
  (hers, his) = (open_tab("/"), open_tab("/"))
  settle_on(hers, 2, 120)
  expect hers.is_disabled("Undo")
  hers.type("Name of the first family", "The Okafors")
  settle_on(his, 4, 60)
  hers.click("Undo")
  expect hers.value("Name of the first family") == "The Lins" and hers.is_disabled("Undo")
  expect choice_of(hers) == "No. 4 at 60" and choice_of(his) == "No. 4 at 60"
}

test "a pairing and a pace can be chosen even when they can't be saved" {
  tab = open_tab("/")
  tab.set_storage_full(true)
  settle_on(tab, 3, 80)
  expect choice_of(tab) == "No. 3 at 80"
}

test "the walk survives a reload, is shared by a browser's tabs, and is no step for Undo" {
  (hers, his) = (open_tab("/"), open_tab("/"))
  enter_walk(hers, "1:00")
  expect hers.is_disabled("Undo") and his.value("The walk") == "1:00"
  hers.type("Name of the first family", "The Okafors")
  enter_walk(his, "2:00")
  hers.click("Undo")
  expect hers.value("Name of the first family") == "The Lins"
  hers.reload()
  expect hers.value("The walk") == "2:00" and fit_of(hers) == "4 times, to 2:00"
}

test "a choice that was saved before there were walks keeps its pace, and has no walk" {
  tab = open_blank_tab()
  tab.store(:local, "choice", `{"timing":null,"tempo":80}`)
  tab.visit("/")
  expect choice_of(tab) == "No. 1 at 80" and tab.value("The walk") == ""
}

test "the move survives a reload, is shared by a browser's tabs, and is no step for Undo" {
  set_time_limit(120s)
  (hers, his) = (open_tab("/"), open_tab("/"))
  choose_move(hers, 1)
  expect hers.is_disabled("Undo") and move_of(his) == "Up 1 (3 flats)"
  hers.type("Name of the first family", "The Okafors")
  choose_move(his, -1)
  hers.click("Undo")
  expect hers.value("Name of the first family") == "The Lins"
  hers.reload()
  expect move_of(hers) == "Down 1 (5 flats)"
}

test "a choice that was saved before there were moves keeps its pace and walk, and has no move" {
  tab = open_blank_tab()
  tab.store(:local, "choice", `{"timing":null,"tempo":80,"walk":45}`)
  tab.visit("/")
  expect choice_of(tab) == "No. 1 at 80" and tab.value("The walk") == "0:45"
  expect move_of(tab) == "No move (2 sharps)"
}

test "No. 1 stands in while a lock rules out the chosen timing, and the choice then comes back" {
  set_time_limit(120s)
  tab = open_tab("/")
  tab.click(card("No. 3"))
  expect idea_of(tab) == "The Bakers lead by 10 beats"
  tab.click("Lock note 10 for The Bakers")
  expect choice_of(tab) == "No. 1 at 104"
  tab.reload()
  expect choice_of(tab) == "No. 1 at 104"

  tab.click(padlock("second", 10))
  expect choice_of(tab) == "No. 3 at 104"
  expect idea_of(tab) == "The Bakers lead by 10 beats"
}

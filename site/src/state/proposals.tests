import json
import test_tabs { css, open_blank_tab, open_tab }
import ../entering { settle_on }
import ../listening { FakeSpeaker, listen, tones }
import ../processional/model
import ../reading { choice_of, idea_of, move_of }
import ../saving { saved_midi }
import ../settings { Setting }
import ../sound/reading_back { midi_notes }
import ../sound/speaker { Speaker }
import ../targets { card, padlock }
import ../wedding/wedding { sample_wedding }

with test_tabs, Speaker = FakeSpeaker {}

test "after a reload, the same pairing is shown and played at the same pace" {
  set_time_limit(120s)
  tab = open_tab("/")
  settle_on(tab, 3, 80)
  tab.reload()
  expect choice_of(tab) == "No. 3 at 80"
  expect idea_of(tab) == "The Bakers lead by 10 beats"
  third = search.best_pairings(sample_wedding.first.tune, sample_wedding.second.tune)[2]
  expect midi_notes(saved_midi(tab)) == model.perform(third, 1).notes

  // Ten beats take seven and a half seconds.
  tab.click("Together")
  listen(7s)
  entry = tones().first_where(it => it.instrument == :strings) else panic("they never came in")
  expect (entry.at - tones()[0].at).to_fixed(3) == "7.500"
}

test "an older save, which has only the tunes, opens at No. 1 and 104" {
  var entered = sample_wedding
  entered.first.name = "The Okafors"
  tab = open_blank_tab()
  tab.store(:local, "wedding", json.encode(entered))
  tab.visit("/")
  expect tab.value("Name of the first family") == "The Okafors" and choice_of(tab) == "No. 1 at 104"
}

test "each setting survives a reload, is shared by a browser's tabs, and is no step for Undo" {
  set_time_limit(120s)
  (setting, hers, his) = (each(Setting.all), open_tab("/"), open_tab("/"))
  setting.set_to_hers(hers)
  expect hers.is_disabled("Undo") and setting.shown_on(his) == setting.hers
  hers.type("Name of the first family", "The Okafors")
  setting.set_to_his(his)
  hers.click("Undo")
  expect hers.value("Name of the first family") == "The Lins" and hers.is_disabled("Undo")
  expect setting.shown_on(hers) == setting.his and setting.shown_on(his) == setting.his
  hers.reload()
  expect setting.shown_on(hers) == setting.his
}

test "a pairing and a pace can be chosen even when they can't be saved" {
  tab = open_tab("/")
  tab.set_storage_full(true)
  settle_on(tab, 3, 80)
  expect choice_of(tab) == "No. 3 at 80"
}

test "a choice saved before there were walks or moves keeps the rest, and gains neither" {
  (json_text, walk) =
    each((`{"timing":null,"tempo":80}`, ""), (`{"timing":null,"tempo":80,"walk":45}`, "0:45"))
  tab = open_blank_tab()
  tab.store(:local, "choice", json_text)
  tab.visit("/")
  expect choice_of(tab) == "No. 1 at 80" and tab.value("The walk") == walk
  expect move_of(tab) == "No move (2 sharps)"
}

test "No. 1 stands in while a lock rules out the chosen timing, and the choice then comes back" {
  set_time_limit(120s)
  tab = open_tab("/")
  tab.click(card("No. 3"))
  expect idea_of(tab) == "The Bakers lead by 10 beats"
  tab.click("Lock note 10 for The Bakers")
  expect choice_of(tab) == "No. 1 at 104"
  tab.reload()
  expect choice_of(tab) == "No. 1 at 104"

  tab.click(padlock("second", 10))
  expect choice_of(tab) == "No. 3 at 104"
  expect idea_of(tab) == "The Bakers lead by 10 beats"
}

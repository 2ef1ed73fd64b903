import test_tabs { BrowserTab, css, open_blank_tab, open_tab }
import ../entering { enter_notes, notes_of }
import ../listening { FakeSpeaker }
import ../sound/speaker { Speaker }
import ../targets { button, field, padlock }

with test_tabs, Speaker = FakeSpeaker {}

test "the tunes and their locks outlast a reload" {
  tab = open_tab("/")
  enter_notes(tab, "second", "C4! D4")
  tab.reload()
  expect notes_of(tab, "second") == "C4! D4"
}

test "Clear can be undone and redone, and a typed name is one step" {
  tab = open_tab("/")
  tab.type("Name of the first family", "The Okafors")
  tab.click(button("first", "Clear"))
  tab.click("Undo")
  expect tab.count(css(".side-first .padlock")) == 40
    and tab.value("Name of the first family") == "The Okafors"
  tab.press("ctrl+z")
  expect tab.value("Name of the first family") == "The Lins" and tab.is_disabled("Undo")
  tab.click("Redo")
  tab.press("ctrl+shift+z")
  expect tab.count(css(".side-first .padlock")) == 0 and tab.is_disabled("Redo")
}

test "after a wrong note is undone, the right one goes in its place" {
  tab = open_tab("/")
  enter_notes(tab, "first", "C4 E F")
  tab.focus(css(".side-first .melody"))
  for key in ["left", "left", "g", "ctrl+z", "d"] { tab.press(key) }
  expect notes_of(tab, "first") == "C4 D4 E4 F4"
}

test "two tabs each keep the other's work, and Undo can't erase it" {
  (hers, his) = (open_tab("/"), open_tab("/"))
  hers.click(button("first", "Clear"))
  hers.click(button("first", "Type the notes"))
  hers.type("Notes", "C4")
  enter_notes(his, "second", "E4")
  hers.click("Use these notes")
  expect (notes_of(his, "first"), notes_of(hers, "second")) == ("C4", "E4")
  hers.click("Undo")
  expect hers.is_disabled("Undo") and notes_of(hers, "second") == "E4"
}

test "saved text that can't be read leaves the sample" {
  tab = open_blank_tab()
  tab.store(:local, "wedding", "[1, 2")
  tab.visit("/")
  expect tab.value("Title of the first tune") == "Jasmine Flower"
}

test "a name that's typed over after another tab's change can be got back" {
  (hers, his) = (open_tab("/"), open_tab("/"))
  hers.type("Name of the first family", "The Okafors")
  enter_notes(his, "second", "E4")
  hers.type("Name of the first family", "x")
  hers.click("Undo")
  expect hers.value("Name of the first family") == "The Okafors"
}

type Change = name | title | notes | padlock | allowance

// What can happen between two changes.
type Interruption = other_tab | other_change | undo_and_redo | reload

// Each `number` gives a different result from the one before it.
fn make(tab: BrowserTab, kind: Change, number: Int) {
  match kind {
    :name => tab.type("Name of the first family", "Family {number}")
    :title => tab.type("Title of the first tune", "Song {number}")
    :notes => enter_notes(tab, "first", "C4:{number}")
    :padlock => tab.click(padlock("first", number))
    :allowance => tab.type(field("first", "allowance"), "{number}")
  }
}

test "whatever came before a change, one Undo takes back just that change" {
  (kind, interruption) = (each(Change.all), each(Interruption.all))
  tab = open_tab("/")
  make(tab, kind, 1)
  match interruption {
    :other_tab => open_tab("/").type("Name of the second family", "The Okafors")
    :other_change => tab.type("Name of the second family", "The Okafors")
    :undo_and_redo => for label in ["Undo", "Redo"] { tab.click(label) }
    :reload => tab.reload()
  }

  before = tab.stored(:local, "wedding")
  make(tab, kind, 2)
  expect tab.stored(:local, "wedding") != before
  tab.click("Undo")
  expect tab.stored(:local, "wedding") == before
}

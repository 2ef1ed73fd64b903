import test_tabs { css, open_blank_tab, open_tab }
import ../entering { button, enter_notes, notes_of }
import ../listening { FakeSpeaker }
import ../sound/speaker { Speaker }

with test_tabs, Speaker = FakeSpeaker {}

test "the tunes and their locks outlast a reload" {
  tab = open_tab("/")
  enter_notes(tab, "second", "C4! D4")
  tab.reload()
  expect notes_of(tab, "second") == "C4! D4"
}

test "Clear can be undone and redone, and a typed name is one step" {
  tab = open_tab("/")
  tab.type("Name of the first family", "The Okafors")
  tab.click(button("first", "Clear"))
  tab.click("Undo")
  expect tab.count(css(".side-first .padlock")) == 40
    and tab.value("Name of the first family") == "The Okafors"
  tab.press("ctrl+z")
  expect tab.value("Name of the first family") == "The Lins" and tab.is_disabled("Undo")
  tab.click("Redo")
  tab.press("ctrl+shift+z")
  expect tab.count(css(".side-first .padlock")) == 0 and tab.is_disabled("Redo")
}

test "after a wrong note is undone, the right one goes in its place" {
  tab = open_tab("/")
  enter_notes(tab, "first", "C4 E F")
  tab.focus(css(".side-first .melody"))
  for key in ["left", "left", "g", "ctrl+z", "d"] { tab.press(key) }
  expect notes_of(tab, "first") == "C4 D4 E4 F4"
}

test "two tabs each keep the other's work, and Undo can't erase it" {
  (hers, his) = (open_tab("/"), open_tab("/"))
  hers.click(button("first", "Clear"))
  hers.click(button("first", "Type the notes"))
  hers.type("Notes", "C4")
  enter_notes(his, "second", "E4")
  hers.click("Use these notes")
  expect (notes_of(his, "first"), notes_of(hers, "second")) == ("C4", "E4")
  hers.click("Undo")
  expect hers.is_disabled("Undo") and notes_of(hers, "second") == "E4"
}

test "saved text that can't be read leaves the sample" {
  tab = open_blank_tab()
  tab.store(:local, "wedding", "[1, 2")
  tab.visit("/")
  expect tab.value("Title of the first tune") == "Jasmine Flower"
}

test "a name that's typed over after another tab's change can be got back" {
  (hers, his) = (open_tab("/"), open_tab("/"))
  hers.type("Name of the first family", "The Okafors")
  enter_notes(his, "second", "E4")
  hers.type("Name of the first family", "x")
  hers.click("Undo")
  expect hers.value("Name of the first family") == "The Okafors"
}

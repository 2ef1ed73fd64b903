import test_tabs { BrowserTab, css, open_tab }
import ../entering { button, enter_notes, notes_of }

with test_tabs

const questions = css("dialog h2")

fn pick_song(tab: BrowserTab, side: Str, title: Str) {
  tab.click(button(side, "Songbook"))
  tab.click(title)
}

test "Clear asks once a song has a lock of the family's own, and one Undo brings it all back" {
  tab = open_tab("/")
  pick_song(tab, "first", "Sakura")
  expect tab.count(questions) == 0
  tab.click(css(".side-first [data-note='4'] .padlock"))
  sakura = notes_of(tab, "first")
  expect sakura.starts_with("A4! A4! B4:2! | A4! A4 ")

  tab.click(button("first", "Clear"))
  expect tab.texts(questions) == ["Clear the tune of The Lins?"]
  tab.press("ctrl+z")
  tab.click("Keep the tune")
  expect notes_of(tab, "first") == sakura and tab.value("Title of the first tune") == "Sakura"

  tab.click(button("first", "Clear"))
  tab.click("Clear the tune")
  expect notes_of(tab, "first") == "" and tab.value("Title of the first tune") == ""
  tab.click("Undo")
  expect notes_of(tab, "first") == sakura and tab.value("Title of the first tune") == "Sakura"
}

test "the songbook asks before it replaces a family's own tune, and Escape declines" {
  tab = open_tab("/")
  enter_notes(tab, "second", "C4! D4")
  pick_song(tab, "second", "Sakura")
  expect tab.texts(questions) == ["Replace the tune of The Bakers with Sakura?"]
  tab.press("escape")
  expect notes_of(tab, "second") == "C4! D4"

  pick_song(tab, "second", "Sakura")
  tab.click("Replace the tune")
  expect notes_of(tab, "second").starts_with("A4! A4! B4:2!")
  tab.click("Undo")
  expect notes_of(tab, "second") == "C4! D4"
}

test "a songbook song is cleared, and an empty tune is filled, without a question" {
  tab = open_tab("/")
  enter_notes(tab, "second", "C4! D4")
  tab.click(button("first", "Clear"))
  expect notes_of(tab, "first") == ""
  pick_song(tab, "first", "Sakura")
  expect tab.count(questions) == 0 and tab.value("Title of the first tune") == "Sakura"
}

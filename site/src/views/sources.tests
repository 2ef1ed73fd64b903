import test_tabs { BrowserTab, css, open_tab }
import ../entering { choose_song, enter_notes, notes_of, submit_notes }
import ../targets { button, padlock }

with test_tabs

const questions = css("dialog h2")

test "Clear asks once a song has a lock of the family's own, and one Undo brings it all back" {
  tab = open_tab("/")
  choose_song(tab, "first", "Sakura")
  expect tab.count(questions) == 0
  tab.click(padlock("first", 4))
  sakura = notes_of(tab, "first")
  expect sakura.starts_with("A4! A4! B4:2! | A4! A4 ")

  tab.click(button("first", "Clear"))
  expect tab.texts(questions) == ["Clear the tune of The Lins?"]
  tab.press("ctrl+z")
  tab.click("Keep the tune")
  expect notes_of(tab, "first") == sakura and tab.value("Title of the first tune") == "Sakura"

  tab.click(button("first", "Clear"))
  tab.click("Clear the tune")
  expect notes_of(tab, "first") == "" and tab.value("Title of the first tune") == ""
  tab.click("Undo")
  expect notes_of(tab, "first") == sakura and tab.value("Title of the first tune") == "Sakura"
}

test "the songbook asks before it replaces a family's own tune, and Escape declines" {
  tab = open_tab("/")
  enter_notes(tab, "second", "C4! D4")
  choose_song(tab, "second", "Sakura")
  expect tab.texts(questions) == ["Replace the tune of The Bakers with Sakura?"]
  tab.press("escape")
  expect notes_of(tab, "second") == "C4! D4"

  choose_song(tab, "second", "Sakura")
  tab.click("Replace the tune")
  expect notes_of(tab, "second").starts_with("A4! A4! B4:2!")
  tab.click("Undo")
  expect notes_of(tab, "second") == "C4! D4"
}

test "a songbook song is cleared, and an empty tune is filled, without a question" {
  tab = open_tab("/")
  enter_notes(tab, "second", "C4! D4")
  tab.click(button("first", "Clear"))
  expect notes_of(tab, "first") == ""
  choose_song(tab, "first", "Sakura")
  expect tab.count(questions) == 0 and tab.value("Title of the first tune") == "Sakura"
}

test "typed notes that keep every lock replace the tune without a question" {
  tab = open_tab("/")
  enter_notes(tab, "first", "C4! D E:2!")
  submit_notes(tab, "first", "C4! F G E:2! A!")
  expect tab.count(questions) == 0 and notes_of(tab, "first") == "C4! F4 G4 E4:2! A4!"
}

test "typed notes that lose a lock ask, and declining keeps both the tune and the text" {
  tab = open_tab("/")
  enter_notes(tab, "second", "C4! D E:2!")
  before = tab.stored(:local, "wedding")
  submit_notes(tab, "second", "C4! D E:2")
  expect tab.texts(questions) == ["Type the notes", "Replace the tune of The Bakers?"]
  tab.click("Keep typing")
  expect tab.value("Notes") == "C4! D E:2" and tab.stored(:local, "wedding") == before

  tab.click("Use these notes")
  tab.click("Replace the tune")
  expect tab.count(questions) == 0 and notes_of(tab, "second") == "C4! D4 E4:2"
  tab.click("Undo")
  expect tab.stored(:local, "wedding") == before
}

test "a lock that another tab adds during the typing is asked about, and its title is kept" {
  (hers, his) = (open_tab("/"), open_tab("/"))
  enter_notes(hers, "first", "C4 D")
  hers.click(button("first", "Type the notes"))
  hers.type("Notes", "E4")
  his.click(padlock("first", 2))
  hers.click("Use these notes")
  his.type("Title of the first tune", "Ours")
  hers.click("Replace the tune")
  expect notes_of(his, "first") == "E4" and his.value("Title of the first tune") == "Ours"
}

test "Escape asks before it drops changed text, however often it's pressed" {
  tab = open_tab("/")
  enter_notes(tab, "first", "C4! D E:2!")
  submit_notes(tab, "first", "C4! D E:2")
  tab.click("Keep typing")
  for _ in 0..3 {
    tab.press("escape")
    expect tab.texts(questions) == ["Type the notes", "Drop the notes that you typed?"]
    tab.press("escape")
    expect tab.texts(questions) == ["Type the notes"] and tab.value("Notes") == "C4! D E:2"
  }

  tab.press("escape")
  tab.click("Drop them")
  expect tab.count(questions) == 0 and notes_of(tab, "first") == "C4! D4 E4:2!"
}

test "Escape closes unchanged text at once, and Cancel closes any" {
  tab = open_tab("/")
  before = notes_of(tab, "first")
  tab.click(button("first", "Type the notes"))
  tab.press("escape")
  expect tab.count(questions) == 0

  tab.click(button("first", "Type the notes"))
  tab.type("Notes", "C4")
  tab.click("Cancel")
  expect tab.count(questions) == 0 and notes_of(tab, "first") == before
}

import test_tabs { css, open_tab }
import ../entering { enter_notes, notes_of }
import ../listening { FakeSpeaker, listen, tones }
import ../reading { expect_honest_figures }
import ../sound/speaker { Speaker }
import ../targets { card, field, listen_button, padlock }

with test_tabs, Speaker = FakeSpeaker {}

fn lins(selector: Str) -> Text { css(".family.side-first {selector}") }

fn lins_button(label: Str) -> Text { lins("button[aria-label='{label}']") }

test "a piano key adds a note after the chosen one, and sounds it" {
  tab = open_tab("/")
  tab.click(lins("[data-note='8'] .body"))
  tab.click(lins_button("Add E4"))
  tab.click(lins_button("½ beat"))
  tab.click(lins_button("Lower"))
  tab.click(lins_button("Lower"))
  expect tab.has_text(lins(".selection"), "Note 9 of 41: D4 for ½ beat.")
  expect tones().map(it => it.pitch) == [69, 64, 63, 62]
  expect tab.has_text(css(".side-second .selection"), "Note 24 of 24")
  expect_honest_figures(tab)
}

test "a tune can be entered from the keyboard" {
  tab = open_tab("/")
  tab.focus(lins(".melody"))
  for key in ["e", "shift+left", "f", "up", "l", "r", "backspace"] { tab.press(key) }
  expect tab.has_text(lins(".selection"), "Note 42 of 42: F♯4 for 1½ beats, locked.")
  tab.press("left")
  tab.press("shift+right")
  expect tab.has_text(lins(".selection"), "Note 41 of 42: E4 for 2 beats.")
}

test "a full tune refuses another note, says so, and keeps its selection" {
  set_time_limit(120s)
  tab = open_tab("/")
  enter_notes(tab, "first", "C4 ".repeat(96))
  tab.click(lins_button("Add E4"))
  expect tab.is_visible("That’s as many notes as a tune can have.")
  expect tab.texts(lins(".selection")) == ["Note 96 of 96: C4 for 1 beat. New notes go after it."]
}

test "a locked note can't be deleted until its padlock is opened" {
  tab = open_tab("/")
  tab.click(lins_button("Delete the note"))
  expect tab.is_visible("That note is locked. Unlock it first.") and tab.count(lins(".locked")) == 4
  tab.click(padlock("first", 40))
  tab.click(lins_button("Delete the note"))
  expect tab.has_text(lins(".selection"), "Note 39 of 39") and tab.count(lins(".locked")) == 3
}

test "no tool, key or term changes a locked note, or the other family's tune" {
  tab = open_tab("/")
  enter_notes(tab, "second", "G4 A4!")
  enter_notes(tab, "first", "C4 E4:0.5!")
  for label in ["Higher", "Lower", "Lower", "2 beats", "Delete the note"] {
    tab.click(lins_button(label))
  }

  tab.focus(lins(".melody"))
  for key in ["up", "up", "down", "shift+left", "backspace", "f"] { tab.press(key) }
  tab.type(field("first", "meter"), "3/4")
  tab.type(field("first", "pickup"), "1 beat")
  tab.type(field("first", "allowance"), "0")
  for term in ["key", "speed"] { tab.click(field("first", term)) }
  expect notes_of(tab, "first") == "C4 | E4:0.5! F4:0.5" and notes_of(tab, "second") == "G4 A4!"
}

test "a repair can be vetoed from the tally, and then no pairing has it" {
  tab = open_tab("/")
  mark = css(".score .side-first .mark[data-note='12']")
  expect tab.count(mark) == 1
  tab.click("Lock note 12 for The Lins")
  expect tab.count(lins("[data-note='12'] .locked")) == 1
  expect notes_of(tab, "first").contains("A4:2 | F#4! F#4:0.5")
  for rank in 1..=5 {
    tab.click(card("No. {rank}"))
    expect tab.count(mark) == 0
    expect_honest_figures(tab)
  }
}

test "a family's name follows it to the tally, and typing it adds no notes" {
  tab = open_tab("/")
  tab.type("Name of the first family", "Abe")
  expect tab.texts(css(".tally.side-first h3")) == ["Abe on strings"]
  expect tab.has_text(lins(".selection"), "of 40")
  tab.type("Name of the first family", " ")
  expect tab.texts(css(".tally.side-first h3")) == ["The first family on strings"]
}

test "Listen plays a tune once, as it was written" {
  tab = open_tab("/")
  tab.type("Pace", "160")
  tab.click(listen_button("second"))
  listen(14s)
  expect tones().size == 24 and tones()[19].pitch == 69
  expect tab.texts(css(".listen")) == ["Listen", "Listen"]
}

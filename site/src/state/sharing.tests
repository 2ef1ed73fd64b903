import test_tabs { BrowserTab, open_blank_tab, open_tab }
import ../entering { choose_move, enter_notes, enter_walk, notes_of, settle_on }
import ../reading { choice_of, fit_of, move_of }
import ../saving { saved_midi }
import ../settings { Setting }

with test_tabs

fn link_to(notes: Str) -> Text {
  tab = open_tab("/")
  enter_notes(tab, "first", notes)
  link_from(tab)
}

fn link_from(tab: BrowserTab) -> Text {
  tab.click("Copy a link")
  "/#{(tab.copied() else "").cut('#').1 else ""}"
}

test "a link opens the tunes in another browser, just once" {
  tab = open_tab(link_to("C4! G4:2"), browser: "phone")
  expect notes_of(tab, "first") == "C4! G4:2"
  enter_notes(tab, "first", "D4")
  tab.reload()
  expect notes_of(tab, "first") == "D4"
}

test "a link asks before it replaces someone's own work" {
  (answer, kept) = each(("Open", "C4"), ("Cancel", "A4"))
  tab = open_tab("/", browser: "phone")
  enter_notes(tab, "first", "A4")
  tab.visit(link_to("C4"))
  tab.click(answer)
  expect notes_of(tab, "first") == kept
}

test "a damaged link says so" {
  tab = open_tab("/#tunes=W3si")
  expect tab.is_visible("That link is damaged, so its tunes couldn’t be opened.")
}

test "a fresh page takes each setting from a link, unasked, and saves the sender's processional" {
  set_time_limit(120s)
  (setting, is_open_already) = (each(Setting.all), each(false, true))
  sender = open_tab("/")
  setting.set_to_hers(sender)
  reader = if is_open_already {
    open_tab("/", browser: "phone")
  } else {
    open_blank_tab(browser: "phone")
  }

  reader.visit(link_from(sender))
  expect setting.shown_on(reader) == setting.hers
  reader.reload()
  expect saved_midi(reader) == saved_midi(sender)
}

test "a link's setting replaces the reader's, even with the same tunes, unless it's declined" {
  set_time_limit(300s)
  (setting, answer) = (each(Setting.all), each("Open", "Cancel"))
  (sender, reader) = (open_tab("/"), open_tab("/", browser: "phone"))
  enter_notes(sender, "first", "C4 E G:2")
  enter_notes(reader, "first", each("C4 E G:2", "D4 F A:2"))
  setting.set_to_hers(sender)
  setting.set_to_his(reader)
  (hers, his) = (setting.shown_on(sender), setting.shown_on(reader))
  expect hers != his
  kept = if answer == "Open" { hers } else { his }

  reader.visit(link_from(sender))
  reader.click(answer)
  expect setting.shown_on(reader) == kept
  reader.reload()
  expect setting.shown_on(reader) == kept
}

// The page made this before links had a choice in them.
const older_link = "/#tunes="
  + "W3siZmFtaWx5Ijp7Im5hbWUiOiJUaGUgT2thZm9ycyIsInRpdGxlIjoiT3VycyIsInR1bmUiOnsibm90ZXMiOltdLCJt"
  + "ZXRlciI6ImZvdXJfZm91ciIsInBpY2t1cCI6MCwiYWxsb3dhbmNlIjozLCJtYXlfY2hhbmdlX2tleSI6dHJ1ZSwibWF5"
  + "X3Nsb3dfZG93biI6dHJ1ZX19LCJub3RlcyI6IkM0ISBENCBFNCBGNCB8IEc0OjIgRTQ6MiB8IEM0OjQifSx7ImZhbWls"
  + "eSI6eyJuYW1lIjoiVGhlIEJha2VycyIsInRpdGxlIjoiVGhlaXJzIiwidHVuZSI6eyJub3RlcyI6W10sIm1ldGVyIjoi"
  + "Zm91cl9mb3VyIiwicGlja3VwIjowLCJhbGxvd2FuY2UiOjMsIm1heV9jaGFuZ2Vfa2V5Ijp0cnVlLCJtYXlfc2xvd19k"
  + "b3duIjp0cnVlfX0sIm5vdGVzIjoiRTQgRjQgRzQgQTQgfCBHNDoyIEM1OjIgfCBFNTo0In1d"

// The page made this, at a pace of 80, before links had a walk in them.
const link_without_walk = "/#tunes="
  + "eyJmYW1pbGllcyI6W3siZmFtaWx5Ijp7Im5hbWUiOiJUaGUgTGlucyIsInRpdGxlIjoiSmFzbWluZSBGbG93ZXIiLCJ0"
  + "dW5lIjp7Im5vdGVzIjpbXSwibWV0ZXIiOiJmb3VyX2ZvdXIiLCJwaWNrdXAiOjAsImFsbG93YW5jZSI6MywibWF5X2No"
  + "YW5nZV9rZXkiOnRydWUsIm1heV9zbG93X2Rvd24iOnRydWV9fSwibm90ZXMiOiJDNCBFNCBHNDoyIn0seyJmYW1pbHki"
  + "OnsibmFtZSI6IlRoZSBCYWtlcnMiLCJ0aXRsZSI6IkxvbmRvbiBCcmlkZ2UiLCJ0dW5lIjp7Im5vdGVzIjpbXSwibWV0"
  + "ZXIiOiJmb3VyX2ZvdXIiLCJwaWNrdXAiOjAsImFsbG93YW5jZSI6MywibWF5X2NoYW5nZV9rZXkiOnRydWUsIm1heV9z"
  + "bG93X2Rvd24iOnRydWV9fSwibm90ZXMiOiJDNCBFNCBHNDoyIn1dLCJjaG9pY2UiOnsidGVtcG8iOjgwfX0"

// The page made this, with a walk of 0:45, before links had a move in them.
const link_without_move = "/#tunes="
  + "eyJmYW1pbGllcyI6W3siZmFtaWx5Ijp7Im5hbWUiOiJUaGUgTGlucyIsInRpdGxlIjoiSmFzbWluZSBGbG93ZXIiLCJ0"
  + "dW5lIjp7Im5vdGVzIjpbXSwibWV0ZXIiOiJmb3VyX2ZvdXIiLCJwaWNrdXAiOjAsImFsbG93YW5jZSI6MywibWF5X2No"
  + "YW5nZV9rZXkiOnRydWUsIm1heV9zbG93X2Rvd24iOnRydWV9fSwibm90ZXMiOiJDNCBFNCBHNDoyIn0seyJmYW1pbHki"
  + "OnsibmFtZSI6IlRoZSBCYWtlcnMiLCJ0aXRsZSI6IkxvbmRvbiBCcmlkZ2UiLCJ0dW5lIjp7Im5vdGVzIjpbXSwibWV0"
  + "ZXIiOiJmb3VyX2ZvdXIiLCJwaWNrdXAiOjAsImFsbG93YW5jZSI6MywibWF5X2NoYW5nZV9rZXkiOnRydWUsIm1heV9z"
  + "bG93X2Rvd24iOnRydWV9fSwibm90ZXMiOiJDNCBFNCBHNDoyIn1dLCJjaG9pY2UiOnsidGVtcG8iOjEwNCwid2FsayI6"
  + "NDV9fQ"

test "an older link opens its tunes, and what it lacks is as on a fresh page" {
  set_time_limit(120s)
  (address, notes, choice, walk) = each(
    (older_link, "C4! D4 E4 F4 | G4:2 E4:2 | C4:4", "No. 1 at 104", ""),
    (link_without_walk, "C4 E4 G4:2", "No. 1 at 80", ""),
    (link_without_move, "C4 E4 G4:2", "No. 1 at 104", "0:45"),
  )
  tab = open_tab("/")
  each(Setting.all).set_to_hers(tab)
  tab.visit(address)
  tab.click("Open")
  expect notes_of(tab, "first") == notes and choice_of(tab) == choice
  expect tab.value("The walk") == walk and move_of(tab).starts_with("No move")
  expect fit_of(tab).starts_with("once") == walk.is_empty()
}

const question = "Open the tunes in this link?"

// As in "No. 3 at 120, walk 2:00, move 2".
fn whole_choice_of(tab: BrowserTab) -> Text {
  "{choice_of(tab)}, walk {tab.value("The walk")}, move {tab.value("Move the piece")}"
}

test "reopening an older link asks before it erases the couple's choice" {
  set_time_limit(120s)
  tab = open_tab("/")
  address = link_from(tab)
  settle_on(tab, 3, 120)
  enter_walk(tab, "2:00")
  choose_move(tab, 2)

  tab.visit(address)
  expect tab.is_visible(question)
  tab.click("Cancel")
  expect whole_choice_of(tab) == "No. 3 at 120, walk 2:00, move 2"
  tab.reload()
  expect whole_choice_of(tab) == "No. 3 at 120, walk 2:00, move 2" and not tab.is_visible(question)

  tab.visit(address)
  tab.click("Open")
  expect whole_choice_of(tab) == "No. 1 at 104, walk , move 0"
}

test "having clicked No. 1 is no reason to ask" {
  set_time_limit(120s)
  (sender, reader) = (open_tab("/"), open_tab("/", browser: "phone"))
  enter_walk(sender, "2:00")
  address = link_from(sender)
  settle_on(sender, 1, 104)
  for rank in [3, 1] { settle_on(reader, rank, 104) }
  for tab in [sender, reader] {
    tab.visit(address)
    expect not tab.is_visible(question)
      and whole_choice_of(tab) == "No. 1 at 104, walk 2:00, move 0"
  }
}

type Change = name | pairing | pace | walk | move

fn make(change: Change, tab: BrowserTab) {
  match change {
    :name => tab.type("Name of the first family", "The Okafors")
    :pairing => settle_on(tab, 3, 104)
    :pace => tab.type("Pace", "120")
    :walk => enter_walk(tab, "2:00")
    :move => choose_move(tab, 2)
  }
}

test "any one change makes a link ask, even in a new tab, unless the link would change nothing" {
  set_time_limit(120s)
  tab = open_tab("/")
  before = link_from(tab)
  make(each(Change.all), tab)
  (after, choice) = (link_from(tab), whole_choice_of(tab))
  tab.close()
  for (address, asks) in [(after, false), (before, true), (older_link, true)] {
    reopened = open_tab(address)
    expect reopened.is_visible(question) == asks
    if asks { reopened.click("Cancel") }
    expect whole_choice_of(reopened) == choice and link_from(reopened) == after
    reopened.close()
  }
}

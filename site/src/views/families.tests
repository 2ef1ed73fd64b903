import test_tabs { css, open_tab }
import ../entering { choose_song, enter_notes, notes_of }
import ../reading { expect_honest_figures, numbers }
import ../targets { button, card, field }

with test_tabs

test "a song from the songbook brings its meter, and keeps the family's terms" {
  tab = open_tab("/")
  tab.type(field("second", "allowance"), "1")
  choose_song(tab, "second", "Amazing Grace")
  expect tab.value("Title of the second tune") == "Amazing Grace"
  expect notes_of(tab, "second").starts_with("D4! | G4:2! B4:0.5 G4:0.5 | B4:2")
  expect tab.has_text(css(".tally.side-second"), "of 1 allowed")
  expect_honest_figures(tab)
}

test "a mistake in the typed notes is explained, and Cancel leaves the tune alone" {
  tab = open_tab("/")
  before = notes_of(tab, "first")
  enter_notes(tab, "first", "C D H")
  expect tab.has_text(css("dialog [role=alert]"), "“H” isn’t a note.")
  expect tab.value("Notes") == "C D H"
  tab.click("Cancel")
  expect notes_of(tab, "first") == before
}

test "with a tune cleared there are no pairings, until it has a note" {
  tab = open_tab("/")
  tab.click(button("first", "Clear"))
  expect tab.count(css(".score")) == 0 and tab.has_text(css(".empty"), "It takes two.")
  enter_notes(tab, "first", "D")
  expect_honest_figures(tab)
}

test "a shorter meter shortens a pickup that no longer fits" {
  tab = open_tab("/")
  enter_notes(tab, "first", "C D E F")
  tab.type(field("first", "pickup"), "3 beats")
  expect notes_of(tab, "first") == "C4 D4 E4 | F4"
  tab.type(field("first", "meter"), "2/4")
  expect notes_of(tab, "first") == "C4 | D4 E4 | F4"
}

// A whole note of D against one of C costs 6 on the downbeat and 3 on the third beat.
test "stubborn families are left with the clash, until one allows a repair" {
  tab = open_tab("/")
  enter_notes(tab, "first", "D:4")
  enter_notes(tab, "second", "C:4")
  for side in ["first", "second"] {
    tab.click(field(side, "key"))
    tab.click(field(side, "speed"))
    tab.type(field(side, "allowance"), "0")
  }

  expect numbers(tab, ".total") == [9] and numbers(tab, ".clash text") == [6, 3]
  expect_honest_figures(tab)
  tab.type(field("second", "allowance"), "1")
  expect numbers(tab, ".total") == [2] and numbers(tab, ".cost b") == [0, 2, 0]
  expect_honest_figures(tab)
}

test "the tally says how a tune was moved, slowed and delayed" {
  tab = open_tab("/")
  enter_notes(tab, "first", "C4:4 D:4 E:4 F:4 B:4 A:4 G:4 C:4")
  enter_notes(tab, "second", "D4:2 E:2 F#:2 G:2 C#:2 B:2 A:2 D:2")
  tab.click(field("first", "key"))
  tab.click(card("Side by side, with The Bakers at half speed"))
  expect tab.texts(css(".tally.side-second dt"))[1..]
    == ["Moves down 2 semitones", "Goes at half speed", "Starts at once"]
  expect numbers(tab, ".tally.side-second dd") == [0, 1, 2, 0]
  expect tab.texts(css(".score .side-second .meter")) == ["4", "2"]
}

// No key has more than three of these five neighbors.
test "notes outside the shared key are counted, even on weak beats" {
  tab = open_tab("/")
  enter_notes(tab, "first", "C4:0.5 C#:0.5 D:0.5 Eb:0.5 E:2")
  enter_notes(tab, "second", "C:4")
  expect tab.texts(css(".friction dt")) == ["Clashes: 0", "Notes outside the key: 2"]
  expect numbers(tab, ".grand-total dd") == [2]
  expect_honest_figures(tab)
}

// The second tune is so high that it would go down three octaves, but its one low note lets it go
// down only one. A step down from there would be to B1.
test "a repair at the bottom of the strings' range goes up, and is marked and tallied" {
  set_time_limit(120s)
  tab = open_tab("/")
  tab.click(field("first", "key"))
  enter_notes(
    tab,
    "first",
    "D#4:.5! A#:.25! A#:.25! E:.25! E:.25! C#:.25! C#:.25! " + "D#:6! ".repeat(3),
  )
  high = ("Bb5:.25 " + "C6:.25 ".repeat(7)).repeat(5)
  plunge = "C3:.25 A5:.25 A:.25 Eb5:.25 Eb:.25 C6:.25 C:.25 C:.25 "
  enter_notes(tab, "second", high + plunge + high)
  expect tab.texts(css(".tally li > span")) == ["Note 41: C♯2 → D♯2"]
  expect_honest_figures(tab)
}

test "the gray notes that were given up keep their accidentals and ledger lines" {
  tab = open_tab("/")
  for side in ["first", "second"] { tab.click(field(side, "key")) }
  enter_notes(tab, "first", "C5:2 F#:2 G:2 C#5:2 C6:2 Bb5:2 A:2 G:2 C5:4")
  enter_notes(tab, "second", "C4:2! C:2! E:2! C:2! F:2! A:2! F:2! B:2! C:4!")
  expect tab.texts(css(".tally li > span"))
    == ["Note 2: F♯5 → G5", "Note 4: C♯5 → C5", "Note 6: B♭5 → A5"]
  expect tab.count(css(".mark .accidental")) == 3
  expect [2, 4, 6].map(note => tab.count(css(".mark[data-note='{note}'] .ledger"))) == [0, 0, 1]
}

test "the keyboard can find out what each clash is" {
  tab = open_tab("/")
  for (side, notes) in [("first", "D:2! F#:2!"), ("second", "C:4!")] {
    enter_notes(tab, side, notes)
    for term in ["key", "speed"] { tab.click(field(side, term)) }
  }

  tab.press_in("List the clashes", "enter")
  expect tab.texts(css(".clash-list li")) == [
    "A major second costs 6: note 1 of The Lins against note 1 of The Bakers",
    "A tritone costs 4: note 2 of The Lins against note 1 of The Bakers",
  ]
}

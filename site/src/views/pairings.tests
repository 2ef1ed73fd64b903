import json
import test_tabs { css, open_blank_tab, open_tab }
import ../entering { choose_song, enter_notes }
import ../matching/model
import ../matching/samples { tune_of }
import ../music/songbook
import ../reading { expect_honest_figures, numbers }
import ../targets { card, chosen_card, field }
import ../wedding/wedding { sample_wedding }

with test_tabs

test "each pairing's tallies match its marks, and add up to its rank's cost" {
  tab = open_tab("/")
  expect tab.count(css(".pairing-cards [role=tab]")) == 5
  for rank in 1..=5 {
    tab.click(card("No. {rank}"))
    expect tab.has_text(chosen_card, "No. {rank}")
    expect_honest_figures(tab)
  }
}

// With Jasmine Flower two beats late, London Bridge's G in its third bar meets an F sharp, and its
// A in the sixth meets a B. Every other strong beat is consonant.
test "the sample's best pairing mends its two clashes, one from each family" {
  tab = open_tab("/")
  expect tab.texts(css(".tally h3")) == ["The Bakers on flute", "The Lins on strings"]
  expect tab.texts(css(".tally li > span")) == ["Note 20: A5 → G5", "Note 12: F♯3 → G3"]
  expect tab.texts(css(".tally.side-first dt"))
    == ["Notes altered: 1 of 3 allowed", "Keeps its key", "Keeps its speed", "Waits 2 beats"]
  expect tab.texts(css(".friction dt"))[0] == "Clashes: 0, from 2 before repairs"
  expect numbers(tab, ".grand-total dd") == [4]

  // G is just above the treble staff, and in the top space of the bass staff.
  expect tab.attribute(css(".score .side-second .mark circle"), "cy") == "-20"
  expect tab.attribute(css(".score .side-first .mark circle"), "cy") == "-12"

  // The ghost of the F sharp is on the line below.
  ghost = tab.attribute(css(".score .side-first .mark .head"), "transform") else ""
  expect ghost.contains(" -8) ")
}

test "each card names the family that leads, and any that's at half speed" {
  tab = open_tab("/")
  expect tab.texts(css(".idea"))[..2]
    == ["The Bakers lead by 2 beats", "The Bakers lead by 4 beats, with The Lins at half speed"]
  enter_notes(tab, "first", "r:4 D4 E F G")
  enter_notes(tab, "second", "C4 D E F r:4")
  tab.type("Name of the first family", "The Okafors")
  expect tab.texts(css(".idea"))[0] == "The Okafors lead by 4 beats"
}

test "the chosen pairing stays chosen when an edit changes its rank" {
  tab = open_tab("/")
  tab.click(card("The Bakers lead by 10 beats"))
  expect tab.has_text(chosen_card, "No. 3")
  tab.click(field("first", "speed"))
  expect tab.has_text(chosen_card, "No. 2")
    and tab.has_text(chosen_card, "The Bakers lead by 10 beats")
}

test "every ring and bolt in the score has a line beside it, which needs no mouse" {
  set_time_limit(120s)
  at = each(0..songbook.songs.size / 2)
  tab = open_tab("/")
  for offset, side in ["first", "second"] {
    choose_song(tab, side, songbook.songs[2 * at + offset].title)
  }

  tab.click(card("No. 5"))
  for label in tab.texts(css("aside summary")) { tab.press_in(label, "enter") }
  listed =
    tab.texts(css("aside li")).filter_map(it => (try it.cut(':').0.cut_text(" costs ").1).to_int())
  expect listed == numbers(tab, ".score .clash text")
  expect tab.count(css("aside li")) == tab.count(css(".score .mark, .score .clash"))
}

const needs_overlap = "These two tunes can’t sound together for long enough. "
  + "Try longer tunes, fewer rests, the same pickup (“Before the first bar”), "
  + "or letting one slow down."

test "two tunes that have no pairing are told what to try" {
  tab = open_tab("/")
  enter_notes(tab, "first", "C4 r:3 C r:3")
  enter_notes(tab, "second", "r E4 r:3 E r:2")
  expect tab.texts(css(".empty")) == [needs_overlap]

  for (side, notes) in [("first", "C4"), ("second", "E4")] {
    enter_notes(tab, side, notes)
    tab.click(field(side, "speed"))
  }

  tab.type(field("first", "pickup"), "1 beat")
  expect tab.texts(css(".empty")) == [needs_overlap]
}

test "the page asks for notes only if a family gave none, and otherwise proposes or explains" {
  set_time_limit(120s)
  kinds = ["", "r:2", "C4", "r:0.5 E4:0.25 r:2 G:0.25"]
  (first, second) = (tune_of(each(kinds)), tune_of(each(kinds)))
  var entered = sample_wedding
  entered.first.tune = first
  entered.second.tune = second
  tab = open_blank_tab()
  tab.store(:local, "wedding", json.encode(entered))
  tab.visit("/")

  advice = tab.texts(css(".empty"))
  if first.pitches().is_empty() or second.pitches().is_empty() {
    expect advice
      == ["It takes two. Give each family a few notes, and the proposals will appear here."]
  } else if model.every_timing(first, second).is_empty() {
    expect advice == [needs_overlap]
  } else {
    expect advice.is_empty() and tab.count(css(".score")) == 1
  }
}

test "a waiting staff has rests for its wait" {
  tab = open_tab("/")
  expect tab.count(css(".score .side-first .rest")) == 1
  expect tab.count(css(".score .side-second .rest")) == 0

  // Ten beats are half a bar and two whole ones.
  tab.click(card("No. 3"))
  expect tab.count(css(".score .side-first .rest")) == 3
}

test "a waiting staff's label is just above it, and well below the other" {
  set_time_limit(120s)
  tab = open_tab("/")
  label = tab.bounding_box(css(".score .instrument", text: "Strings, after 2 beats"))
  flute = tab.bounding_box(css("[aria-label='Score, line 1'] .side-second .lines"))
  strings = tab.bounding_box(css("[aria-label='Score, line 1'] .side-first .lines"))
  gap = strings.y - (label.y + label.height)
  expect 0.0 < gap and 2.0 * gap < label.y - (flute.y + flute.height)
}

test "the price list gives every cost, with the harshest clashes first" {
  tab = open_tab("/")
  tab.click("How the costs are counted")
  expect tab.texts(css("details .columns p"))[..2] == [
    "Concessions. An altered note costs 2, a new key 1 and half speed 2. "
      + "Waiting costs 1 for every full 4 beats. "
      + "Only a note that clashes is ever altered, and only by one step of the scale.",
    "Between them. On each strong beat of either tune, a minor second costs 4, a tritone costs 4, "
      + "a major seventh costs 4, a major second costs 3, a minor seventh costs 3, "
      + "a fourth costs 1. That’s doubled on the first beat of a bar. "
      + "Each note outside the shared key costs 1.",
  ]
}

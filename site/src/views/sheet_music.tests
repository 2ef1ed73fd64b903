import test_tabs { BrowserTab, css, open_tab }
import ../engraving/glyphs
import ../entering { choose_move, choose_song, enter_notes, enter_walk, settle_on }
import ../reading { numbers }

with test_tabs

fn sheet(selector: Str) -> Text { css(".sheet-music {selector}") }

// For each section, its first bar's number and any time signature on its top staff.
fn openings(tab: BrowserTab) -> List<Text> {
  ["flute", "strings", "together"]
    .map(name => {
      meter = tab.texts(sheet("[data-section={name}] .meter"))
      "{tab.texts(sheet("[data-section={name}] .bar-number"))[0]} {meter[..min(meter.size, 2)].join("/")}"
    })
    .map(it => Text(it.trim()))
}

// The flute's and the strings'.
fn on_each_staff(tab: BrowserTab, flute: Str, selector: Str) -> List<Int> {
  [flute, if flute == "first" { "second" } else { "first" }].map(
    side => Int(tab.count(sheet(".voice.side-{side} {selector}")))
  )
}

test "the sample's score has its headings, 26 bars and two rings on each staff" {
  tab = open_tab("/")
  expect tab.texts(sheet("h3")) == ["London Bridge & Jasmine Flower"]
  expect tab.texts(sheet(".players span")) == ["The Bakers on flute", "The Lins on strings"]
  expect numbers(tab, ".sheet-music .pace") == [104]
  expect tab.texts(sheet("h4")) == ["Flute alone", "Strings alone", "Together"]
  expect openings(tab) == ["1 4/4", "9", "17"]
  expect tab.count(sheet(".bar-number")) == tab.count(sheet(".line"))
  expect on_each_staff(tab, "second", ".bar") == [26, 26] and tab.count(sheet(".repeat")) == 0
  expect on_each_staff(tab, "second", ".sign") == List.filled(2, 2 * tab.count(sheet(".line")))
  expect on_each_staff(tab, "second", ".mark") == [2, 2]
  expect tab.count(css(".tally dt", text: "Notes altered: 1 of 3 allowed")) == 2
}

test "Together is written once, with repeat signs and its count" {
  tab = open_tab("/")
  enter_walk(tab, "2:00")
  expect tab.texts(sheet("h4"))[2] == "Together Play 4 times"
  expect on_each_staff(tab, "second", ".bar") == [26, 26]
  expect on_each_staff(tab, "second", ".repeat") == [2, 2]
}

test "two tunes of one bar fill five minutes with four bars" {
  tab = open_tab("/")
  enter_notes(tab, "first", "C4 E G:2")
  enter_notes(tab, "second", "E4 G C:2")
  tab.type("Pace", "160")
  enter_walk(tab, "5:00")
  expect on_each_staff(tab, "first", ".bar") == [4, 4] and tab.is_visible("Play 198 times")
  expect numbers(tab, ".sheet-music .pace") == [160]
}

test "each change of meter is written" {
  tab = open_tab("/")
  settle_on(tab, 2, 104)
  expect openings(tab) == ["1 4/2", "9 4/4", "17 4/2"]
  expect on_each_staff(tab, "first", ".bar") == [26, 26]
}

test "a part has one staff, on which silent bars are joined" {
  tab = open_tab("/")
  choose_song(tab, "first", "Amazing Grace")
  choose_song(tab, "second", "Twinkle, Twinkle")
  expect openings(tab) == ["1 3/4", "9 4/4", "21"] and tab.count(sheet(".long-rest")) == 0
  expect on_each_staff(tab, "first", ".bar") == [33, 33] and tab.count(sheet(".sign")) == 0

  tab.click("Flute part")
  expect openings(tab) == ["1 3/4", "9 4/4", "21"] and tab.texts(sheet(".long-rest")) == ["12", "4"]
  expect on_each_staff(tab, "first", ".bar") == [33 - 11 - 3, 0]

  tab.click("Strings part")
  expect tab.texts(sheet("[data-section=flute] .long-rest")) == ["8"]
  expect on_each_staff(tab, "first", ".bar") == [0, 33 - 7] and tab.count(sheet(".mark")) == 4
}

// The sharps on each staff of each line. Flats count as negative.
fn signature_on(tab: BrowserTab) -> F64 {
  counts = [1, -1].map(it => tab.count(sheet(".sign[d='{glyphs.accidental(it)}']")))
  F64(Int(counts[0]) - counts[1]) / F64(tab.count(sheet(".voice")))
}

// A♭5 is 24 above the treble's middle line, and A♭3 is 16 above the bass's.
test "a moved score says so, and has its new key signature and the same bars and rings" {
  tab = open_tab("/")
  choose_move(tab, 1)
  expect tab.texts(sheet("header .moved")) == ["Moved up 1 semitone"] and signature_on(tab) == -3.0
  expect on_each_staff(tab, "second", ".bar") == [26, 26]
  expect on_each_staff(tab, "second", ".mark") == [2, 2]
  expect tab.count(sheet(".side-second .mark circle[cy='-24']")) == 2
  expect tab.count(sheet(".side-first .mark circle[cy='-16']")) == 2

  for (move, heading, sharps) in [(-2, "down 2", 0.0), (4, "up 4", 6.0), (-6, "down 6", -4.0)] {
    choose_move(tab, move)
    expect tab.texts(sheet(".moved")) == ["Moved {heading} semitones"]
    expect signature_on(tab) == sharps
  }

  choose_move(tab, 0)
  expect tab.count(sheet(".moved")) == 0 and signature_on(tab) == 2.0
}

test "a ring names the old pitch in the new key, except in the pairing's own score" {
  tab = open_tab("/")
  choose_move(tab, 1)
  for (scope, title) in [
    ("[data-section=flute] .side-second", "Note 20 was B♭5"),
    ("[data-section=together] .side-second", "Note 20 was B♭5"),
    ("[data-section=strings] .side-first", "Note 12 was G3"),
    (".score .side-second", "Note 20 was A5"),
    (".score .side-first", "Note 12 was F♯3"),
  ] {
    expect tab.name_of(css("{scope} .mark")) == title
  }
}

test "a bar that's too wide goes on under its number in parentheses, and takes up its tie" {
  set_time_limit(120s)
  tab = open_tab("/")
  tab.resize(390, 800)
  enter_notes(
    tab,
    "first",
    "C4:.25 C#:.25 D:.25 Eb:.25 E:.25 F:.25 F#:.25 G:.25 "
      + "G#:.25 A:.25 Bb:.25 B:.25 C:.25 B:.25 Bb:.25 A:.25",
  )
  enter_notes(tab, "second", "C4:4")
  expect tab.texts(sheet(".bar-number")) == ["1", "(1)", "2", "3", "(3)"]
  expect tab.count(sheet(".taken-up")) == 1
  expect tab.count(sheet("[data-section=together] .line:last-child .side-second .taken-up")) == 1

  tab.resize(1300, 800)
  expect tab.texts(sheet(".bar-number")) == ["1", "2", "3"] and tab.count(sheet(".taken-up")) == 0
}

test "a blank title gives way to its family's name, and a blank name to its side" {
  tab = open_tab("/")
  tab.type("Title of the first tune", " ")
  tab.type("Title of the second tune", "")
  tab.type("Name of the second family", "")
  for score in [".score", ".sheet-music"] {
    expect tab.texts(css("{score} h3")) == ["The second family & The Lins"]
  }

  expect tab.texts(sheet(".players span")) == ["The second family on flute", "The Lins on strings"]
}

test "both parts follow the move, on paper too" {
  set_time_limit(120s)
  tab = open_tab("/")
  enter_walk(tab, "2:00")
  choose_move(tab, -1)
  for (edition, label) in [
    ("Flute part", "Print the flute part"),
    ("Strings part", "Print the strings part"),
  ] {
    tab.click(edition)
    tab.click(label)
    tab.set_printing(true)
    expect tab.is_visible("Moved down 1 semitone") and tab.is_visible("Play 4 times")
    expect signature_on(tab) == -5.0 and not tab.is_visible("Move the piece")
    tab.set_printing(false)
    expect tab.is_visible("Move the piece")
  }
}

test "a move that can't be used isn't in the heading" {
  tab = open_tab("/")
  choose_move(tab, 3)
  settle_on(tab, 2, 104)
  expect tab.texts(sheet(".moved")) == ["Moved up 3 semitones"] and signature_on(tab) == -1.0
  for side in ["first", "second"] { enter_notes(tab, side, "C3 C6") }
  expect tab.count(sheet(".moved")) == 0 and signature_on(tab) == 0.0
}

test "a ringed dotted note's dot is clear of its ring, in every score" {
  set_time_limit(120s)
  tab = open_tab("/")
  choose_song(tab, "first", "Row, Row, Row Your Boat")
  choose_song(tab, "second", "Auld Lang Syne")
  for (edition, score) in [
    ("Full score", ".score"),
    ("Full score", "[data-section=flute]"),
    ("Flute part", "[data-section=flute]"),
  ] {
    tab.click(edition)
    mark = "{score} .side-second .mark[data-note='14']"
    ring = tab.bounding_box(css("{mark} > circle"))
    dot = tab.bounding_box(css("{mark} + .ink .dot"))
    expect ring.x + ring.width + dot.width / 2.0 < dot.x < ring.x + 1.5 * ring.width
  }
}

// Measures each dot within `scope` against each sharp, flat and natural there, gray ones included.
fn expect_dots_clear_of_signs(tab: BrowserTab, scope: Str) {
  shapes = [-1, 0, 1].map(it => "{scope} [d='{glyphs.accidental(it)}']")
  expect tab.count(css(shapes[1])) > 0
  signs = tab.bounding_boxes(css(shapes.join(", ")))
  for dot in tab.bounding_boxes(css("{scope} .dot")) {
    expect signs.filter(sign => sign.overlaps(dot)) == []
  }
}

test "a natural is clear of the dot before it, in every score, on screen and on paper" {
  set_time_limit(120s)
  tab = open_tab("/")
  tab.resize(each(1300, 390), 800)
  enter_notes(tab, "first", "C4 E4 G4 A4 | G4 F#4:.75 F4:.25 E4 C4 | D4 F4 A4 B4 | C5 G4 C4:2")
  for scope in [".sheet-music", ".score", ".melody"] { expect_dots_clear_of_signs(tab, scope) }
  for edition in ["Full score", "Strings part"] {
    tab.click(edition)
    tab.click("Print the {edition.lower_ascii()}")
    for is_printing in [true, false] {
      tab.set_printing(is_printing)
      expect_dots_clear_of_signs(tab, ".sheet-music")
    }
  }
}

test "a crowded part's dots are clear of its naturals and its rings" {
  set_time_limit(120s)
  tab = open_tab("/")
  tab.resize(1300, 800)
  enter_notes(tab, "first", "E4:.75 F4:.25 G4:.75 G4:.25 F#4:.75 F4:.25 E4 ".repeat(4))
  tab.click("Flute part")
  expect_dots_clear_of_signs(tab, ".sheet-music")

  (rings, dots) =
    (tab.bounding_boxes(sheet(".mark > circle")), tab.bounding_boxes(sheet(".mark + .ink .dot")))
  expect rings.size == 6 and dots.size == 6
  for at, dot in dots {
    expect rings[at].x + rings[at].width + dot.width / 2.0 < dot.x
  }
}

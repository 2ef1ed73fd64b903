// Helpers that read the page back, as a careful guest would.
import test_tabs { BrowserTab, css }

fn numbers_in(text: Str) -> List<Int> {
  text.replace(":", " ").words().list().filter_map(word => word.to_int())
}

pub fn numbers(tab: BrowserTab, selector: Str) -> List<Int> {
  tab.texts(css(selector)).flat_map(text => numbers_in(text))
}

// As in "No. 3 at 80".
pub fn choice_of(tab: BrowserTab) -> Text {
  "{tab.texts(css("[aria-selected=true] .heading span"))[0]} at {tab.value("Pace")}"
}

// What the chosen card says of its timing, as in "The Bakers lead by 10 beats".
pub fn idea_of(tab: BrowserTab) -> Text { tab.texts(css("[aria-selected=true] .idea")).join(" ") }

// The times that Together is played, and when the closing bar begins, as in "4 times, to 2:00".
pub fn fit_of(tab: BrowserTab) -> Text {
  "{tab.texts(css(".timetable b"))[0]}, to {tab.texts(css(".timetable dd"))[3]}"
}

// As in "Up 1 (3 flats)".
pub fn move_of(tab: BrowserTab) -> Text {
  tab.texts(css(".move option[value='{tab.value("Move the piece")}']"))[0]
}

// Checks the brief's rules against nothing but what the page shows.
pub fn expect_honest_figures(tab: BrowserTab) {
  totals = numbers(tab, "[role=tab] .total")
  expect not totals.is_empty() and totals == totals.sorted()
  costs = numbers(tab, "[role=tab] .cost b")
  expect totals == List.filled_by(totals.size, i => costs[3 * i..3 * i + 3].sum())

  chosen = numbers(tab, "[role=tab][aria-selected=true] .total")
  expect numbers(tab, ".grand-total dd") == chosen
  expect numbers(tab, ".tally dd, .friction dd").sum() == chosen[0]
  expect numbers(tab, ".score .clash text").sum() == numbers(tab, ".friction dd")[0]
  expect tab.count(css(".score .clash"))
    == numbers_in(tab.texts(css(".friction dt"))[0].replace(",", ""))[0]
  for side in ["first", "second"] { expect_tally_to_match_marks(tab, side) }
}

fn expect_tally_to_match_marks(tab: BrowserTab, side: Str) {
  tally = ".tally.side-{side}"
  [altered, allowed, ..] = numbers(tab, "{tally} dt") else panic("the tally has no count")
  expect altered <= allowed
  expect tab.count(css(".score .side-{side} .mark")) == altered
  expect numbers(tab, "{tally} dd").sum() == numbers(tab, "[aria-selected=true] .side-{side} b")[0]

  listed = tab.texts(css("{tally} li > span")).map(line => numbers_in(line)[0])
  expect listed.size == altered
  for number in listed {
    expect tab.count(css(".score .side-{side} .mark[data-note='{number}']")) == 1
  }
}

// The parts of the couple's choice, for the tests of what holds for all of them. Each can be set to
// her value or to his, and the table says what the page then shows for the sample's tunes. The
// pairing is set together with its pace.
import test_tabs { BrowserTab }
import ./entering { choose_move, enter_walk, settle_on }
import ./reading { choice_of, fit_of, idea_of, move_of }

pub table Setting | hers: Str                                 | his: Str {
  pairing         | "No. 3 at 80 The Bakers lead by 10 beats" | "No. 4 at 60 The Lins lead by 10 beats"
  walk            | "2:00: 4 times, to 2:00"                  | "0:45: once, to 0:57"
  move            | "Up 1 (3 flats)"                          | "Down 1 (5 flats)"
}

pub fn Setting.set_to_hers(self, tab: BrowserTab) {
  match self {
    :pairing => settle_on(tab, 3, 80)
    :walk => enter_walk(tab, "2:00")
    :move => choose_move(tab, 1)
  }
}

pub fn Setting.set_to_his(self, tab: BrowserTab) {
  match self {
    :pairing => settle_on(tab, 4, 60)
    :walk => enter_walk(tab, "0:45")
    :move => choose_move(tab, -1)
  }
}

pub fn Setting.shown_on(self, tab: BrowserTab) -> Text {
  match self {
    :pairing => "{choice_of(tab)} {idea_of(tab)}"
    :walk => "{tab.value("The walk")}: {fit_of(tab)}"
    :move => move_of(tab)
  }
}

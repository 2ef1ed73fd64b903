// Where the page's controls are, for those that a label alone doesn't single out. A side is "first"
// or "second".
import test_tabs { css }

pub fn button(side: Str, text: Str) -> Text { css(".family.side-{side} button", text: text) }

pub fn field(side: Str, name: Str) -> Text { css(".family.side-{side} [name={name}]") }

// Notes are numbered from 1.
pub fn padlock(side: Str, note: Int) -> Text {
  css(".family.side-{side} [data-note='{note}'] .padlock")
}

// The pairing's card that shows these words, such as "No. 3".
pub fn card(words: Str) -> Text { css("[role=tab]", showing: words) }

pub const chosen_card = css("#pairings [role=tab][aria-selected=true]")

// Each of these says Stop while its own music plays.
pub const hear_at_top = css(".invitation .hear")
pub const hear_by_score = css("#processional .hear")
pub const hear_buttons = css(".hear")
pub const play_button = css(".transport .primary")

pub fn listen_button(side: Str) -> Text { css(".family.side-{side} .listen") }

// Whichever of those says Stop, apart from the one at the top.
pub const stop_button = css("#processional .hear, .transport .primary, .listen", text: "Stop")

// A button that plays the loop, such as "Flute alone".
pub fn loop_button(text: Str) -> Text { css(".transport button", text: text) }

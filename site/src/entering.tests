// Helpers that work the page's controls. A side is "first" or "second".
import test_tabs { BrowserTab }
import ./targets { button, card }

pub fn submit_notes(tab: BrowserTab, side: Str, notes: Str) {
  tab.click(button(side, "Type the notes"))
  tab.type("Notes", "")
  tab.paste("Notes", notes)
  tab.click("Use these notes")
}

// This agrees to lose the old tune's locks, if the page asks.
pub fn enter_notes(tab: BrowserTab, side: Str, notes: Str) {
  submit_notes(tab, side, notes)
  if tab.is_visible("Replace the tune") { tab.click("Replace the tune") }
}

pub fn notes_of(tab: BrowserTab, side: Str) -> Text {
  tab.click(button(side, "Type the notes"))
  notes = tab.value("Notes")
  tab.click("Cancel")
  notes
}

pub fn settle_on(tab: BrowserTab, rank: Int, pace: Int) {
  tab.click(card("No. {rank}"))
  tab.type("Pace", "{pace}")
}

pub fn choose_song(tab: BrowserTab, side: Str, title: Str) {
  tab.click(button(side, "Songbook"))
  tab.click(title)
}

pub fn enter_walk(tab: BrowserTab, text: Str) {
  tab.type("The walk", text)
  tab.press_in("The walk", "enter")
}

pub fn choose_move(tab: BrowserTab, semitones: Int) { tab.type("Move the piece", "{semitones}") }

// Helpers that work the page's controls. A side is "first" or "second".
import test_tabs { BrowserTab, css, wait }
import ./targets { button, card }

pub fn submit_notes(tab: BrowserTab, side: Str, notes: Str) {
  tab.click(button(side, "Type the notes"))
  tab.type("Notes", "")
  tab.paste("Notes", notes)
  tab.click("Use these notes")
}

// This agrees to lose the old tune's locks, if the page asks.
pub fn enter_notes(tab: BrowserTab, side: Str, notes: Str) {
  submit_notes(tab, side, notes)
  if tab.is_visible("Replace the tune") { tab.click("Replace the tune") }
}

pub fn notes_of(tab: BrowserTab, side: Str) -> Text {
  tab.click(button(side, "Type the notes"))
  notes = tab.value("Notes")
  tab.click("Cancel")
  notes
}

pub fn settle_on(tab: BrowserTab, rank: Int, pace: Int) {
  tab.click(card("No. {rank}"))
  tab.type("Pace", "{pace}")
}

pub fn choose_song(tab: BrowserTab, side: Str, title: Str) {
  tab.click(button(side, "Songbook"))
  tab.click(title)
}

pub fn enter_walk(tab: BrowserTab, text: Str) {
  tab.type("The walk", text)
  tab.press_in("The walk", "enter")
}

pub fn choose_move(tab: BrowserTab, semitones: Int) { tab.type("Move the piece", "{semitones}") }

pub type Pointer = mouse | finger

// Presses the target's middle, in Chromium. The mouse's button is down for long enough that the
// page is redrawn, as it is for a person.
pub fn Pointer.press(self, tab: BrowserTab, target: Str) {
  if self == :finger { return tab.tap(target) }
  box = tab.bounding_box(target)
  tab.point_at(target, box.width / 2.0, box.height / 2.0)
  tab.pointer_down()
  wait(100ms)
  tab.pointer_up()
}

// Helpers that save the processional from the page, and return the file.
import test_tabs { BrowserTab, becomes_true }

pub fn saved_midi(tab: BrowserTab) -> List<u8> {
  earlier = tab.downloads().size
  tab.click("Save as MIDI")
  [file] = tab.downloads()[earlier..] else panic("a click should save one file")
  expect file.name == "processional.mid"
  file.body
}

pub fn saved_recording(tab: BrowserTab) -> List<u8> {
  tab.click("Save a recording")
  awaited_recording(tab)
}

// Waits for a recording that has been asked for, which has to be the tab's only download.
pub fn awaited_recording(tab: BrowserTab) -> List<u8> {
  expect becomes_true(60s, () => tab.downloads().size == 1)
  tab.downloads()[0].body
}

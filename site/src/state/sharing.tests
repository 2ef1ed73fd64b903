import test_tabs { open_tab }
import ../entering { enter_notes, notes_of }

with test_tabs

fn link_to(notes: Str) -> Text {
  tab = open_tab("/")
  enter_notes(tab, "first", notes)
  tab.click("Copy a link")
  "/#{(tab.copied() else "").cut('#').1 else ""}"
}

test "a link opens the tunes in another browser, just once" {
  tab = open_tab(link_to("C4! G4:2"), browser: "phone")
  expect notes_of(tab, "first") == "C4! G4:2"
  enter_notes(tab, "first", "D4")
  tab.reload()
  expect notes_of(tab, "first") == "D4"
}

test "a link asks before it replaces someone's own work" {
  (answer, kept) = each(("Open", "C4"), ("Cancel", "A4"))
  tab = open_tab("/", browser: "phone")
  enter_notes(tab, "first", "A4")
  tab.visit(link_to("C4"))
  tab.click(answer)
  expect notes_of(tab, "first") == kept
}

test "a damaged link says so" {
  tab = open_tab("/#tunes=W3si")
  expect tab.is_visible("That link is damaged, so its tunes couldn’t be opened.")
}

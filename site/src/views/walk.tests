import test_tabs { css, open_tab }
import ../entering { choose_song, enter_notes, enter_walk, settle_on }
import ../pressing { Press }
import ../reading { fit_of }
import ../saving { saved_midi }
import ../sound/reading_back { midi_counts }
import ../targets { button, hear_buttons }

with test_tabs

test "with no walk, Together is played once, and the times are rounded down" {
  tab = open_tab("/")
  expect tab.value("The walk") == "" and fit_of(tab) == "once, to 0:57"
  expect tab.texts(css(".timetable dd")) == ["0:00", "0:18", "0:36", "0:57", "1:00"]
  settle_on(tab, 2, 104)
  expect tab.texts(css(".timetable dd")) == ["0:00", "0:36", "0:55", "1:36", "1:41"]
}

test "the times follow the tunes, and go when there's no pairing" {
  tab = open_tab("/")
  choose_song(tab, "first", "Amazing Grace")
  choose_song(tab, "second", "Twinkle, Twinkle")
  expect fit_of(tab) == "once, to 1:09" and tab.is_visible("The processional")
  tab.click(button("first", "Clear"))
  expect not tab.is_visible("The processional") and tab.is_disabled(hear_buttons)
}

test "a walk sets the count, on the page and in the MIDI file, and a blank removes it" {
  tab = open_tab("/")
  enter_walk(tab, "2:00")
  expect fit_of(tab) == "4 times, to 2:00" and midi_counts(saved_midi(tab)) == [121, 201]
  enter_walk(tab, " 2:01 ")
  expect fit_of(tab) == "5 times, to 2:20" and tab.value("The walk") == "2:01"
  tab.type("Pace", "60")
  expect fit_of(tab) == "2 times, to 2:16"
  enter_walk(tab, " ")
  expect fit_of(tab) == "once, to 1:40" and tab.value("The walk") == ""
}

test "anything else is explained, and changes nothing" {
  advice = "Give minutes:seconds, from 0:20 to 5:00, or leave it blank for no walk."
  tab = open_tab("/")
  enter_walk(tab, "2:00")
  for wrong in ["0:19", "5:01", "1:60", "soon"] {
    enter_walk(tab, wrong)
    expect tab.texts(css("#walk-advice")) == ["“{wrong}” wasn’t used. {advice}"]
    expect tab.value("The walk") == "2:00" and fit_of(tab) == "4 times, to 2:00"
  }

  enter_walk(tab, "1:00")
  expect tab.texts(css("#walk-advice")) == [advice]
}

test "Fit the pace sets the nearest that fits, and then has nothing to change" {
  (length, before, pace, after) = each(
    ("1:40", "4 times, to 2:00", "102", "3 times, to 1:41"),
    ("1:30", "3 times, to 1:39", "112", "3 times, to 1:32"),
  )
  tab = open_tab("/")
  enter_walk(tab, length)
  expect fit_of(tab) == before
  for _ in 0..2 {
    tab.click("Fit the pace")
    expect tab.value("Pace") == pace and fit_of(tab) == after
  }
}

test "Fit the pace needs a walk, and says if no pace fits" {
  tab = open_tab("/")
  tab.click("Fit the pace")
  expect tab.is_visible("Give the length of the walk first.")

  // Leaving the field enters the walk, as Enter does.
  tab.type("The walk", "0:30")
  tab.click("Fit the pace")
  expect tab.is_visible("No pace brings the closing bar within three seconds after a walk of 0:30.")
  expect tab.value("Pace") == "104" and fit_of(tab) == "once, to 0:57"
}

// With these tunes a repeat takes one more line, so losing it scrolls a page that's at its end.
test "the press that ends an entry does its own job too, whatever the entry moves" {
  set_time_limit(300s)
  (press, width) = (each(Press.mouse, Press.finger), each(390, 1300))
  rambling = "about two minutes, or maybe a little more if Grandmother walks with us ".repeat(2)
  tab = open_tab("/")
  tab.resize(width, 1400)
  for side in ["first", "second"] { enter_notes(tab, side, "C4 E G E ".repeat(7)) }
  for target in ["Save as MIDI", "Flute part"] {
    for (typed, walk) in [("2:00", "2:00"), ("", ""), (rambling[..], ""), ("0:20", "0:20")] {
      tab.click("Full score")
      tab.type("The walk", typed)
      tab.scroll_by("The walk", 0.0, 5000.0)
      saved = tab.downloads().size
      press.click(tab, target)
      expect tab.value("The walk") == walk and tab.is_focused(target)
      expect tab.is_visible(css(".sheet-music h4 em")) == (walk == "2:00")
      if target == "Flute part" {
        expect tab.has_text(css(".edition"), target)
      } else {
        tab.click(target)
        [first, second] = tab.downloads()[saved..] else panic("each press should save a file")
        expect first.body == second.body
      }
    }
  }
}

import test_tabs { css, open_tab }
import ./entering { choose_move, enter_walk, submit_notes }
import ./listening { FakeSpeaker, tones }
import ./reading { expect_honest_figures, fit_of, idea_of, move_of, numbers }
import ./saving { saved_midi }
import ./sound/reading_back { midi_counts }
import ./targets { card, hear_at_top }

test "the page opens on a pairing that one press plays" with test_tabs, Speaker = FakeSpeaker {} {
  tab = open_tab("/")
  expect tab.texts(css(".score h3")) == ["London Bridge & Jasmine Flower"]
  expect tab.count(css(".score .side-first .mark")) == 1
  expect tab.count(css(".score .side-second .mark")) == 1
  tab.click(hear_at_top)
  expect tones()[0].pitch == 81
}

test "the page fits a phone" with test_tabs {
  set_time_limit(120s)
  tab = open_tab("/")
  tab.resize(360, 740)
  expect not tab.overflows_horizontally(css("html"))
}

test "random use breaks nothing, and leaves the figures honest"
    with test_tabs, Speaker = FakeSpeaker {} {
  set_time_limit(300s)
  tab = open_tab("/")
  tab.run_random_steps(60)
  tab.reload()
  if tab.count(css(".score")) > 0 { expect_honest_figures(tab) }
}

test "README.md's example runs as it's shown" with test_tabs {
  set_time_limit(120s)
  tab = open_tab("/")
  submit_notes(
    tab,
    "first",
    "E4! D! C! D | E E E:2 | D D D:2 | E G G:2 | E D C D | E E E E | D D E D | C:4!",
  )
  tab.click("Replace the tune")
  tab.type("Title of the first tune", "Mary Had a Little Lamb")
  expect numbers(tab, ".total") == [1, 4, 5, 6, 6] and idea_of(tab) == "Side by side"
  expect tab.is_visible("Moves down 2 semitones") and tab.count(css(".score .mark")) == 0

  tab.click(card("No. 2"))
  expect idea_of(tab) == "The Lins lead by 4 beats"
  expect tab.texts(css(".tally h3")) == ["The Lins on flute", "The Bakers on strings"]
  expect tab.texts(css(".tally li > span")) == ["Note 11: F♯3 → G3"]
  expect numbers(tab, ".tally dd") == [0, 0, 0, 0, 2, 0, 0, 1]
  expect numbers(tab, ".friction dd") == [1, 0] and tab.count(css(".score .clash")) == 1
  expect_honest_figures(tab)

  enter_walk(tab, "1:30")
  expect tab.value("Pace") == "104" and fit_of(tab) == "3 times, to 1:39"
  tab.click("Fit the pace")
  expect tab.value("Pace") == "112" and fit_of(tab) == "3 times, to 1:32"
  expect tab.texts(css(".timetable dd"))[4] == "1:34"

  choose_move(tab, 2)
  expect move_of(tab) == "Up 2 (3 sharps)" and tab.is_visible("Moved up 2 semitones")
  expect midi_counts(saved_midi(tab)) == [105, 97]
}

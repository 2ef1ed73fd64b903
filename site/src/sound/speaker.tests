import test_tabs { BrowserTab, css, open_tab }
import ../entering { enter_notes }
import ../listening { InterruptedSpeaker, listen, tones }
import ../targets { card, hear_by_score, listen_button, loop_button, play_button, stop_button }

with test_tabs, Speaker = InterruptedSpeaker {}

// This ends during the next call.
fn expect_it_to_play() {
  sent = tones().size
  listen(11s)
  expect tones().size > sent
}

// At 60 beats a minute, the rests last as many seconds as beats.
fn open_with_rests(beats: Int) -> BrowserTab {
  tab = open_tab("/")
  rest = if beats == 0 { "" } else { "r:{beats} " }
  for side in ["first", "second"] { enter_notes(tab, side, rest + "C4 E G E ".repeat(4)) }
  tab.type("Pace", "60")
  tab
}

test "after a call, whatever is asked for is played, whatever rest it opens with" {
  set_time_limit(300s)
  tab = open_with_rests(each(0, 2, 6))
  for request in [
    hear_by_score,
    play_button,
    loop_button("Strings alone"),
    loop_button("Together"),
    listen_button("first"),
  ] {
    tab.click(request)
    expect_it_to_play()
    tab.click(stop_button)
  }
}

test "a loop that a call cut off plays on for any section's button, or another pairing" {
  set_time_limit(300s)
  tab = open_with_rests(each(0, 4))
  for request in [
    loop_button("Play"),
    loop_button("Flute alone"),
    loop_button("Together"),
    card("No. 2"),
  ] {
    tab.click(request)
    expect_it_to_play()
  }
}

import test_tabs { BrowserTab, css, open_tab }
import ../entering { enter_notes }
import ../listening { FakeSpeaker, listen, tones }
import ../pressing { Press }
import ../sound/speaker { Speaker }
import ../targets { hear_at_top, hear_by_score, listen_button, play_button }

with test_tabs, Speaker = FakeSpeaker {}

const play_buttons: List<Text> = [hear_at_top, hear_by_score, play_button, listen_button("first")]

fn open_short_tunes() -> BrowserTab {
  tab = open_tab("/")
  for side in ["first", "second"] { enter_notes(tab, side, "C4 E G:2") }
  tab
}

// Something else is played instead, and runs out. It takes no step of the pointer or the keyboard.
fn let_the_music_end(tab: BrowserTab) {
  tab.fire_event(listen_button("second"), "click")
  listen(4s)
  expect not tab.is_visible("Stop")
}

test "after any Stop, nothing plays, even if the music ended while it was held down" {
  set_time_limit(120s)
  (tab, press) = (open_short_tunes(), each(Press.all))
  for target in play_buttons {
    tab.click(target)
    expect tab.texts(target) == ["Stop"]
    press.begin(tab, target)
    let_the_music_end(tab)
    sent = tones().size
    press.end(tab)
    listen(500ms)
    expect tones().size == sent and not tab.is_visible("Stop")
  }
}

// A screen reader clicks with no press before it.
test "a press of Stop that slides off the button doesn't count toward the next" {
  set_time_limit(120s)
  (tab, is_by_key) = (open_short_tunes(), each(true, false))
  for target in play_buttons {
    tab.click(target)
    Press.mouse.begin(tab, target)
    tab.point_at(target, -10.0, 15.0)
    tab.pointer_up()
    expect tab.texts(target) == ["Stop"]
    let_the_music_end(tab)
    for should_play in [true, false] {
      if is_by_key { tab.press_in(target, "enter") } else { tab.fire_event(target, "click") }
      expect tab.is_visible("Stop") == should_play
    }
  }
}

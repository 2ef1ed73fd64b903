import test_tabs { BrowserTab, css, open_tab }
import ../entering { enter_notes }
import ../listening { FakeSpeaker, listen, tones }
import ../sound/speaker { Speaker }

with test_tabs, Speaker = FakeSpeaker {}

const other_tune = css(".side-second .listen")

const buttons: List<Text> = [
  css(".invitation .hear"),
  css("#processional .hear"),
  css(".transport .primary"),
  css(".side-first .listen"),
]

type Hold = mouse | finger | space_bar

fn Hold.begin(self, tab: BrowserTab, button: Str) {
  match self {
    :mouse => {
      tab.hover(button)
      tab.pointer_down()
    }
    :finger => tab.finger_down(button, 15.0, 15.0)
    :space_bar => {
      tab.focus(button)
      tab.key_down("space")
    }
  }
}

fn Hold.end(self, tab: BrowserTab) {
  match self {
    :mouse => tab.pointer_up()
    :finger => tab.finger_up()
    :space_bar => {
      tab.key_repeat("space")
      tab.key_up("space")
    }
  }
}

fn open_short_tunes() -> BrowserTab {
  tab = open_tab("/")
  for side in ["first", "second"] { enter_notes(tab, side, "C4 E G:2") }
  tab
}

// Something else is played instead, and runs out. It takes no step of the pointer or the keyboard.
fn let_the_music_end(tab: BrowserTab) {
  tab.fire_event(other_tune, "click")
  listen(4s)
  expect not tab.is_visible("Stop")
}

test "after any Stop, nothing plays, even if the music ended while it was held down" {
  set_time_limit(120s)
  (tab, hold) = (open_short_tunes(), each(Hold.all))
  for button in buttons {
    tab.click(button)
    expect tab.texts(button) == ["Stop"]
    hold.begin(tab, button)
    let_the_music_end(tab)
    sent = tones().size
    hold.end(tab)
    listen(500ms)
    expect tones().size == sent and not tab.is_visible("Stop")
  }
}

// A screen reader clicks with no press before it.
test "a press of Stop that slides off the button doesn't count toward the next" {
  set_time_limit(120s)
  (tab, is_by_key) = (open_short_tunes(), each(true, false))
  for button in buttons {
    tab.click(button)
    Hold.mouse.begin(tab, button)
    tab.point_at(button, -10.0, 15.0)
    tab.pointer_up()
    expect tab.texts(button) == ["Stop"]
    let_the_music_end(tab)
    for should_play in [true, false] {
      if is_by_key { tab.press_in(button, "enter") } else { tab.fire_event(button, "click") }
      expect tab.is_visible("Stop") == should_play
    }
  }
}

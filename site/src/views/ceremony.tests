import test_tabs { BrowserTab, css, open_tab }
import ../entering { choose_move, enter_notes, enter_walk, settle_on }
import ../listening { FakeSpeaker, listen, tones }
import ../pressing { Press }
import ../processional/examples { one_bar_each }
import ../processional/model
import ../reading { fit_of }
import ../sound/speaker { Speaker }
import ../targets { hear_at_top, hear_buttons, hear_by_score, loop_button }

with test_tabs, Speaker = FakeSpeaker {}

fn is_playing(tab: BrowserTab) -> Bool { tab.texts(hear_buttons) == ["Stop", "Stop"] }

// Each bar lasts four seconds, so Together is played three times, and the closing bar is at 0:20.
fn open_short_piece() -> BrowserTab {
  tab = open_tab("/")
  enter_notes(tab, "first", "C4 E G:2")
  enter_notes(tab, "second", "E4 G C:2")
  tab.type("Pace", "60")
  enter_walk(tab, "0:20")
  tab
}

test "either button plays the whole piece once, with every note on time, and stops" {
  set_time_limit(120s)
  tab = open_short_piece()
  tab.click(each(hear_at_top, hear_by_score))
  listen(23s)
  expect is_playing(tab)
  listen(4s)
  expect not is_playing(tab) and tab.count(css(".playhead, .sounding")) == 0

  heard = tones()
    .map(it => "{it.instrument.name} {it.pitch} {(it.at - tones()[0].at).round()} {it.seconds}")
  expect heard == model.perform(one_bar_each(), 3).notes.map(it => {
    "{it.instrument.name} {it.pitch} {F64(it.start) / 4.0} {F64(it.length) / 4.0}"
  })
}

test "the score is followed through each repeat to the closing bar, and the pairing's isn't" {
  set_time_limit(120s)
  tab = open_short_piece()
  tab.click(hear_by_score)
  var places = List<Text>()
  for (name, caption, notes) in [
    ("flute", "Flute alone", 1),
    ("strings", "Strings alone", 1),
    ("together", "Together, 1 of 3", 2),
    ("together", "Together, 2 of 3", 2),
    ("together", "Together, 3 of 3", 2),
    ("together", "Together, 3 of 3", 2),
  ] {
    listen(1500ms)
    expect tab.count(css("[data-section={name}] .playhead")) == 1
      and tab.count(css(".playhead")) == 1
    expect tab.count(css("[data-section={name}] .sounding")) == notes
    expect tab.count(css(".sounding")) == notes and tab.texts(css(".listening span")) == [caption]
    places.push(
      tab.attribute(
        css(".side-first .sounding .head, [data-section=strings] .sounding .head"),
        "transform",
      ) else ""
    )
    listen(2500ms)
  }

  expect places[2] == places[3] and places[3] == places[4] and places[4] != places[5]
}

type Interruption = stop | other_pairing | other_tune | undo | longer_walk | faster_pace | move

test "it stops for Stop, or if the pairing, the count or the move changes, and doesn't start again" {
  set_time_limit(120s)
  tab = open_short_piece()
  tab.click(hear_by_score)
  listen(1s)
  silences = Speaker.silence.calls.size
  match each(Interruption.all) {
    :stop => tab.click(hear_by_score)
    :other_pairing => settle_on(tab, 2, 60)
    :other_tune => enter_notes(tab, "first", "C4 E E:2")
    :undo => tab.click("Undo")
    :longer_walk => enter_walk(tab, "0:21")
    :faster_pace => tab.type("Pace", "62")
    :move => choose_move(tab, 1)
  }

  sent = tones().size
  expect not is_playing(tab) and Speaker.silence.calls.size > silences
  tab.type("Pace", "60")
  enter_walk(tab, "0:20")
  listen(3s)
  expect tones().size == sent and tab.count(css(".playhead")) == 0
}

test "Stop, straight after typing a walk, enters the walk and leaves silence" {
  set_time_limit(300s)
  (press, width) = each((Press.mouse, 1300), (Press.finger, 390))
  tab = open_tab("/")
  tab.resize(width, 800)
  tab.click(hear_by_score)
  listen(20s)
  tab.type("The walk", "2:00")
  press.click(tab, hear_by_score)
  sent = tones().size
  listen(2s)
  expect tab.texts(hear_buttons) == ["Hear the processional", "Hear the processional"]
  expect tones().size == sent and fit_of(tab) == "4 times, to 2:00"
}

test "Hear the processional, straight after typing a walk, plays it with that walk" {
  set_time_limit(120s)
  tab = open_tab("/")
  tab.type("The walk", "2:00")
  each(Press.mouse, Press.finger).click(tab, hear_by_score)
  listen(1s)
  expect is_playing(tab) and tones()[0].pitch == 81 and fit_of(tab) == "4 times, to 2:00"
}

test "it carries on through a new pace, walk, name or part that leaves the count alone" {
  tab = open_tab("/")
  tab.type("Pace", "120")
  tab.click(hear_by_score)
  listen(3500ms)
  enter_walk(tab, "0:30")
  tab.type("Name of the first family", "The Okafors")
  tab.click("Flute part")
  sent = tones().size
  tab.type("Pace", "60")
  listen(2s)
  expect is_playing(tab) and tones()[sent..sent + 2].map(it => it.pitch) == [81, 76]
  expect tones()[sent + 1].seconds == 1.0 and tab.count(css(".sheet-music .playhead")) == 1
}

test "it's heard in its new key, while the loop carries on in the old one" {
  set_time_limit(120s)
  tab = open_tab("/")
  tab.click(hear_by_score)
  choose_move(tab, 1)
  expect not is_playing(tab) and tones()[0].pitch == 81

  var sent = tones().size
  tab.click(hear_by_score)
  expect is_playing(tab) and tones()[sent].pitch == 82

  sent = tones().size
  tab.click(loop_button("Flute alone"))
  silences = Speaker.silence.calls.size
  choose_move(tab, 2)
  listen(1s)
  expect tones()[sent..sent + 4].map(it => it.pitch) == [81, 83, 81, 79]
  expect Speaker.silence.calls.size == silences
}

test "the loop and the processional each silence the other" {
  tab = open_tab("/")
  tab.click("Strings alone")
  listen(1s)
  var sent = tones().size, silences = Speaker.silence.calls.size
  tab.click(hear_by_score)
  listen(2s)
  expect Speaker.silence.calls.size > silences and tab.is_visible("Play")
  expect tones().size > sent and tones()[sent..].all(it => it.instrument == :flute)

  sent = tones().size
  silences = Speaker.silence.calls.size
  tab.click("Strings alone")
  listen(2s)
  expect Speaker.silence.calls.size > silences and not is_playing(tab)
  expect tones().size > sent and tones()[sent..].all(it => it.instrument == :strings)
}

test "on a phone, the line that's playing and Stop stay in sight until the reader scrolls" {
  set_time_limit(120s)
  tab = open_tab("/")
  tab.resize(360, 640)
  tab.type("Pace", "160")
  tab.click(hear_at_top)
  listen(13s)
  for target in [css("[data-section=strings] #line-in-play"), hear_by_score] {
    box = tab.bounding_box(target)
    expect 0.0 <= box.y and box.y + box.height <= 640.0
  }

  tab.scroll_by(hear_by_score, 0.0, -5000.0)
  listen(6s)
  expect is_playing(tab) and tab.bounding_box(css("#line-in-play")).y > 640.0
}

test "paper gets the score or the part that was asked for, at full width even from a phone" {
  set_time_limit(120s)
  tab = open_tab("/")
  wide_lines = tab.count(css(".score svg"))
  tab.resize(360, 640)
  expect tab.count(css(".score svg")) > wide_lines
  for (edition, label, staves) in [
    ("Full score", "Print the full score", 2),
    ("Flute part", "Print the flute part", 1),
    ("Strings part", "Print the strings part", 1),
  ] {
    tab.click(edition)
    tab.click("Print the score")
    tab.set_printing(true)
    expect tab.count(css(".score svg")) == wide_lines
    expect tab.is_visible(css(".score")) and tab.is_visible(css(".tally"))
    expect not tab.is_visible(css(".sheet-music"))
    tab.set_printing(false)

    tab.click(label)
    tab.set_printing(true)
    expect tab.is_visible(css(".sheet-music"))
    expect tab.has_text(css(".sheet-music header"), edition)
    expect tab.count(css(".sheet-music .voice"))
      == staves * tab.count(css(".line[viewBox^='0 0 720']"))
    expect not tab.is_visible(css(".score, .tally, button, input, h1, h2"))
    tab.set_printing(false)
    expect tab.count(css(".score svg")) > wide_lines
  }
}

test "the browser's own Print gives the pairing's score, until a part's tab is clicked" {
  set_time_limit(120s)
  tab = open_tab("/")
  tab.set_printing(true)
  expect tab.is_visible(css(".score")) and tab.is_visible(css(".tally"))
  expect not tab.is_visible(css(".sheet-music"))
  tab.set_printing(false)

  tab.click("Strings part")
  tab.set_printing(true)
  expect tab.texts(css(".edition")) == ["A processional for flute and strings · Strings part"]
  expect tab.texts(css(".sheet-music .instrument")) == ["Strings"]
  expect not tab.is_visible(css(".score, .tally"))
}

import test_tabs { css, open_tab }
import ../entering { enter_notes, settle_on }
import ../listening { FakeSpeaker, listen, tones }
import ../matching/samples { tune_of }
import ../matching/search
import ../music/tune { Tune }
import ../reading { choice_of }
import ../sound/reading_back { loop_notes }
import ../targets { button, card, chosen_card, field }

with test_tabs, Speaker = FakeSpeaker {}

const pressed = css(".transport [aria-pressed=true]")

// At 120 beats a minute, each of the sample's tunes takes 16 seconds.
test "the tunes play apart, then together, and then go round again" {
  set_time_limit(480s)
  tab = open_tab("/")
  tab.type("Pace", "120")
  tab.click("Play")
  listen(8s)
  for (title, staves) in [
    ("Flute alone", 1), ("Strings alone", 1), ("Together", 2), ("Flute alone", 1),
  ] {
    expect tab.texts(pressed) == [title] and tab.count(css(".score .sounding")) == staves
    expect tab.count(css(".playhead")) == 1
    listen(17s)
  }

  (flute, strings, both) = (tones()[..24], tones()[24..64], tones()[64..128])
  expect flute.all(it => it.instrument == :flute) and strings.all(it => it.instrument == :strings)

  // The twentieth note is the repaired one, G for A.
  expect flute[16..].map(it => it.pitch) == [79, 78, 79, 79, 76, 81, 78, 74]
  expect flute[..3].map(it => it.seconds) == [0.75, 0.25, 0.5]
  under = both.filter(it => it.instrument == :strings)
  expect under.map(it => it.pitch) == strings.map(it => it.pitch)
  expect (under[0].at - both[0].at).to_fixed(3) == "1.000"
}

test "the loop sounds every note of the chosen pairing, with its repairs, and then repeats" {
  set_time_limit(120s)
  (first, second) = ("C4:2! D r E:2 B3:2 C4:0.25", "D4:2 C:2! F:2 A:2 G:0.5")
  tunes = [first, second].map(it => Tune { ..tune_of(it), may_change_key: false })
  pairing = search.best_pairings(tunes[0], tunes[1])[3]
  expect pairing.first.tally() + pairing.second.tally() > 0

  tab = open_tab("/")
  for (side, notes) in [("first", first), ("second", second)] {
    enter_notes(tab, side, notes)
    tab.click(field(side, "key"))
  }

  tab.click(card("No. 4"))
  tab.type("Pace", "120")
  tab.click("Play")
  listen(26s)
  (score, sounded) = (loop_notes(pairing), tones())
  for at, cue in score + [score[0]] {
    tone = sounded[at]
    expect (tone.instrument, tone.pitch, tone.seconds)
      == (cue.instrument, cue.pitch, F64(cue.length) / 8.0)
  }

  together = score.size / 2
  for at in together..score.size {
    ticks = 8.0 * (sounded[at].at - sounded[together].at)
    expect ticks.to_fixed(3) == "{score[at].start - score[together].start}.000"
  }
}

test "Stop silences the notes that were sent ahead, and sends no more" {
  tab = open_tab("/")
  tab.click("Together")
  listen(2s)
  (sent, silences) = (tones().size, Speaker.silence.calls.size)
  tab.click("Stop")
  listen(5s)
  expect tones().size == sent and Speaker.silence.calls.size > silences
  expect tab.count(css(".playhead, .sounding")) == 0
}

test "a change of pace carries on from the same note" {
  tab = open_tab("/")
  tab.type("Pace", "120")
  tab.click("Play")
  listen(3500ms)
  sent = tones().size
  tab.type("Pace", "60")
  listen(2s)
  expect tones()[sent..sent + 2].map(it => it.pitch) == [81, 76]
  expect tones()[sent + 1].seconds == 1.0
}

test "the next pairing follows only if that's asked for" {
  set_time_limit(120s)
  is_asked = each(false, true)
  tab = open_tab("/")
  if is_asked { tab.click("Play each pairing in turn") }
  tab.click("Together")
  listen(25s)
  expect tab.has_text(chosen_card, if is_asked { "No. 2" } else { "No. 1" })
  expect tab.texts(pressed) == ["Flute alone"]
}

test "playing each pairing in turn moves the saved choice, and the switch itself isn't saved" {
  set_time_limit(120s)
  (rank, time, reached) = each((5, 30s, "No. 1 at 160"), (3, 20s, "No. 4 at 160"))
  tab = open_tab("/")
  settle_on(tab, rank, 160)
  tab.click("Play each pairing in turn")
  tab.click("Together")
  listen(time)
  expect choice_of(tab) == reached and tab.is_checked("Play each pairing in turn")
  tab.click("Stop")
  tab.reload()
  expect choice_of(tab) == reached and not tab.is_checked("Play each pairing in turn")
}

test "a browser with no sound says so" {
  tab = open_tab("/")
  Speaker.now.answer_next(none)
  tab.click("Play")
  expect tab.is_visible("This browser can’t make sound.") and tab.is_visible("Play")
}

test "clearing a tune stops the music, and Undo doesn't start it again" {
  tab = open_tab("/")
  tab.click("Together")
  listen(1s)
  tab.click(button("first", "Clear"))
  sent = tones().size
  tab.click("Undo")
  listen(2s)
  expect tones().size == sent and tab.is_visible("Play")
}

import math { tau }
import test_tabs { css, open_tab }
import ../entering { choose_move, enter_notes, enter_walk }
import ../matching/search
import ../pressing { Press }
import ../processional/model
import ../reading { fit_of }
import ../saving { awaited_recording, saved_midi, saved_recording }
import ../sound/reading_back { midi_counts, midi_notes }
import ../targets { card, field }
import ../wedding/wedding { sample_wedding }

with test_tabs

test "the MIDI file has the pace that was set" {
  tab = open_tab("/")
  tab.type("Pace", "120")
  expect saved_midi(tab).contains([0x51, 3, 0x07, 0xA1, 0x20])
}

test "the MIDI file has the notes of whichever pairing is chosen" {
  set_time_limit(120s)
  tab = open_tab("/")
  for at, pairing in search.best_pairings(sample_wedding.first.tune, sample_wedding.second.tune) {
    tab.click(card("No. {at + 1}"))
    expect midi_notes(saved_midi(tab)) == model.perform(pairing, 1).notes
  }
}

test "one click after typing a walk enters it, and saves the MIDI file that follows from it" {
  set_time_limit(120s)
  (typed, counts) = each(("2:00", [121, 201]), ("9:99", [49, 81]))
  tab = open_tab("/")
  tab.resize(each(1300, 1920), 800)
  tab.type("The walk", typed)
  Press.mouse.click(tab, "Save as MIDI")
  expect tab.downloads().size == 1 and midi_counts(tab.downloads()[0].body) == counts
  expect tab.has_text(css("#walk-advice"), "“9:99” wasn’t used.") == (typed == "9:99")
}

test "one click after typing a walk prints the score with that walk" {
  set_time_limit(120s)
  tab = open_tab("/")
  tab.resize(1300, 800)
  tab.type("The walk", "2:00")
  Press.mouse.click(tab, "Print the full score")
  tab.set_printing(true)
  expect tab.is_visible("Play 4 times") and not tab.is_visible(css(".score"))
}

// The closing bar begins at 2:00, and lasts a little over two seconds. The hall rings for two more.
test "one click after typing a walk saves a recording with that walk" {
  set_time_limit(300s)
  tab = open_tab("/")
  tab.resize(1300, 800)
  tab.type("The walk", "2:00")
  Press.mouse.click(tab, "Save a recording")
  wav = awaited_recording(tab)
  expect fit_of(tab) == "4 times, to 2:00" and wav.size / (4 * 32_000) == 124
}

test "the widest tunes are within each instrument's range, in the score and the MIDI file" {
  tab = open_tab("/")
  for side in ["first", "second"] { enter_notes(tab, side, "C3 C6 C6 C6 C6 C6") }
  expect tab.texts(css(".total"))[0] == "Cost 0"
  cues = midi_notes(saved_midi(tab))
  expect Set.of(cues.map(it => "{it.instrument.name} {it.pitch}"))
    == Set.of(["flute 60", "flute 96", "strings 36", "strings 72"].map(it => "{it}"))

  // C4 and C7 have one and five ledger lines in the treble, and C2 and C5 two and four in the bass.
  expect tab.count(css(".score .ledger")) == (1 + 5 * 5) + (2 + 5 * 4)
}

// How loud a frequency is in the left channel, over a tenth of a second.
fn loudness(wav: [u8], from_ms: Int, hertz: F64) -> F64 {
  var across = 0.0, along = 0.0
  for frame in 0..3200 {
    bits = Int(wav.le16(44 + 4 * (32 * from_ms + frame)) else panic("the file is too short"))
    sample = F64((bits + 32_768) % 65_536 - 32_768) / 32_768.0
    angle = tau * hertz * F64(frame) / 32_000.0
    across += sample * angle.sin()
    along += sample * angle.cos()
  }

  (across * across + along * along).sqrt() / 1600.0
}

// Each section is one second of A and one of rest, and the closing bar is two seconds of A.
test "the real instruments are in tune, and are recorded apart and then together" {
  set_time_limit(120s)
  tab = open_tab("/")
  enter_notes(tab, "first", "A4:2")
  enter_notes(tab, "second", "A4:2")
  tab.type("Pace", "120")
  wav = saved_recording(tab)
  expect loudness(wav, 200, 880.0) > 0.08 and loudness(wav, 200, 220.0) < 0.01
  expect loudness(wav, 200, 831.0) < 0.02 and loudness(wav, 200, 932.0) < 0.02
  expect loudness(wav, 2200, 220.0) > 0.05 and loudness(wav, 2200, 880.0) < 0.05
  expect loudness(wav, 4200, 220.0) > 0.05 and loudness(wav, 4200, 880.0) > 0.08
  expect loudness(wav, 5900, 220.0) < 0.02 and loudness(wav, 5900, 880.0) < 0.02
  expect loudness(wav, 6200, 220.0) > 0.05 and loudness(wav, 6200, 880.0) > 0.08
  expect wav.size == 44 + 4 * 32_000 * (8 + 2)
}

// Each bar lasts two seconds, so Together is played eight times from 0:04.
test "a recording has every repeat, and the closing bar as the walk ends" {
  set_time_limit(120s)
  tab = open_tab("/")
  for side in ["first", "second"] { enter_notes(tab, side, "A4:2 E5:2") }
  tab.type("Pace", "120")
  enter_walk(tab, "0:20")
  wav = saved_recording(tab)
  for second in 4..=20 {
    (flute, strings) = if second % 2 == 0 and second < 20 { (440.0, 110.0) } else { (659.3, 164.8) }
    expect loudness(wav, 1000 * second + 200, flute) > 0.08
    expect loudness(wav, 1000 * second + 200, strings) > 0.05
  }

  // The strings swell and fade as they beat against each other, and this is a swell.
  expect loudness(wav, 21_600, 659.3) > 0.08 and loudness(wav, 21_600, 164.8) > 0.05
  expect wav.size == 44 + 4 * 32_000 * (22 + 2)
}

// B4 is 494 Hz, and C5 is 523 Hz.
test "a recording has the repaired note in place of the written one, alone and together" {
  set_time_limit(120s)
  tab = open_tab("/")
  for (side, notes) in [("first", "B4:2"), ("second", "C4:2!")] {
    enter_notes(tab, side, notes)
    tab.click(field(side, "key"))
  }

  expect tab.texts(css(".tally li > span")) == ["Note 1: B4 → C5"]
  tab.type("Pace", "120")
  wav = saved_recording(tab)
  for from_ms in [200, 4200] {
    expect loudness(wav, from_ms, 523.0) > 0.08 and loudness(wav, from_ms, 494.0) < 0.02
  }
}

// B♭5 is 932 Hz, and B♭3 is 233 Hz.
test "a recording follows the move, through to the closing bar" {
  set_time_limit(120s)
  tab = open_tab("/")
  for side in ["first", "second"] { enter_notes(tab, side, "A4:2") }
  tab.type("Pace", "120")
  choose_move(tab, 1)
  wav = saved_recording(tab)
  for ms in [200, 4200, 6200] {
    expect loudness(wav, ms, 932.3) > 0.08 and loudness(wav, ms, 880.0) < 0.02
  }

  for ms in [2200, 4200, 6200] {
    expect loudness(wav, ms, 233.1) > 0.05 and loudness(wav, ms, 220.0) < 0.03
  }

  expect wav.size == 44 + 4 * 32_000 * (8 + 2)
}

test "a recording that would be too long is refused" {
  set_time_limit(120s)
  tab = open_tab("/")
  enter_notes(tab, "second", "C")
  enter_notes(tab, "first", "C:6 ".repeat(32))
  tab.type("Pace", "60")
  tab.click("Save a recording")
  expect tab.is_visible("A recording can last up to 6 minutes. Try a faster pace, or MIDI.")
}

// With no walk it would last 4:32, and Together again adds 2:12.
test "the repeats count toward a recording's six minutes, so a shorter walk is suggested" {
  set_time_limit(120s)
  tab = open_tab("/")
  enter_notes(tab, "second", "C")
  enter_notes(tab, "first", "C:6 ".repeat(22))
  tab.type("Pace", "60")
  enter_walk(tab, "5:00")
  tab.click("Save a recording")
  expect tab.is_visible(
    "A recording can last up to 6 minutes. Try a shorter walk, a faster pace, or MIDI."
  )
}

// A page test gives up on a call to the browser that takes over five seconds. Each note lasts 400
// ms, so the strings begin at 38.4 seconds and both play from 76.8.
test "the longest tunes are recorded without a long wait, and with every note on time" {
  set_time_limit(300s)
  tab = open_tab("/")
  for side in ["first", "second"] { enter_notes(tab, side, "A4 C#5 E5 ".repeat(32)) }
  tab.type("Pace", "150")
  wav = saved_recording(tab)
  for note in 0..96 {
    (ms, hertz) = (250 + 400 * note, [440.0, 554.4, 659.3][note % 3])
    for section in [0, 76_800] { expect loudness(wav, section + ms, hertz) > 0.08 }
    for section in [38_400, 76_800] { expect loudness(wav, section + ms, hertz / 4.0) > 0.05 }
  }
}

import ../matching/part { Part, Placement }
import ../matching/samples { tune_of }
import ./looping

// At 120 beats a minute, a tick is an eighth of a second.
test "tones are timed from where playing begins, even in the middle of a note" {
  music = looping.solo(Part(tune_of("C4 r D:2 E:0.25"), Placement { start: 8 }), :strings)
  (from, times) = each(
    (8.0, [(10.0, 0.5), (11.0, 1.0), (12.0, 0.125)][..]),
    (12.0, [(10.5, 1.0), (11.5, 0.125)][..]),
    (22.0, [(10.0, 0.25), (10.25, 0.125)][..]),
  )
  expect tones_of(music, from, 120, 10.0).map(it => (it.at, it.seconds)) == times
}

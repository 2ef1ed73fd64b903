// Where the things round a note are drawn, and the room that they need along a line. Whatever draws
// or spaces them takes its figures from here, and the claims keep the two in step.
//
// An offset goes from the center of a note's head to the center of something else, and a reach goes
// from a thing's center to its edge.
import ./glyphs { accidental_reach }

pub const ledger_reach = 8.0
pub const accidental_offset = 10.5

// A ring's line is 2 wide in views/score_parts.css.
pub const ring_radius = 9.0
const ring_reach = ring_radius + 1.0

pub const dot_radius = 1.5
pub const dot_offset = 9.0
pub const ringed_dot_offset = ring_reach + 2.0 + dot_radius

// A ghost is the small gray note that a repair gave up. It's set back if the altered note has an
// accidental. Its own accidental is measured from its own head.
pub const ghost_scale = 0.8
pub const ghost_offset = 16.0
pub const ghost_setback = 4.0
pub const ghost_ledger_reach = 6.0
pub const ghost_accidental_offset = 8.0

pub const double_bar_width = 4.0

// The gap after a bar line, and the width of a repeat sign with a gap beside it.
pub const bar_line_room = 4.0
pub const repeat_room = 14.0

// The least gap between a dot and what follows it.
const dot_gap = 1.0

const ghost_accidental_reach = ghost_accidental_offset + ghost_scale * accidental_reach

// The furthest thing that's drawn before a note's head, how far back its ink goes, and the room
// that it's given.
pub table Before   | room: F64 | ink: F64 {
  ledger_lines     | 8.0       | ledger_reach
  ring             | 16.0      | ring_reach
  accidental       | 16.0      | accidental_offset + accidental_reach
  ghost            | 22.0      | ghost_offset + ghost_ledger_reach
  accidental_ghost | 32.0      | ghost_offset + ghost_setback + ghost_accidental_reach
}

// Where a note's dot is, how far on the ink goes, and the least room that it's given. A ringed dot
// always has room for a double bar.
pub table After | room: F64 | ink: F64 {
  dot           | 11.5      | dot_offset + dot_radius
  last_dot      | 16.0      | dot_offset + dot_radius + double_bar_width
  ringed_dot    | 20.0      | ringed_dot_offset + dot_radius + double_bar_width
}

// Ink that left its room could hide a dot, and the players would read the wrong rhythm.
claim every before: Before { before.ink <= before.room }
claim every after: After { after.ink + dot_gap <= after.room }

// Music's signs as SVG paths, since few devices have a font for them. Each is drawn round its own
// origin, for a staff whose lines are 8 apart.
import ./pieces { Clef }

pub const filled_head = "M-4.6 1.9A5 3.5-22 1 1 4.6-1.9A5 3.5-22 1 1-4.6 1.9Z"
const half_hole = "M-3.6 2A4.1 1.6-29 1 1 3.6-2A4.1 1.6-29 1 1-3.6 2Z"

const whole_head = "M-6.2 0A6.2 4 0 1 1 6.2 0A6.2 4 0 1 1-6.2 0Z"
  + "M-1.8-2.7A3.2 2.3 56 1 1 1.8 2.7A3.2 2.3 56 1 1-1.8-2.7Z"

pub table head(length: Int) -> Text {
  1..=7   => filled_head
  8..=15  => filled_head + half_hole
  16..=31 => whole_head
  else    => whole_head + "M-8-6h1.4v12h-1.4ZM6.6-6H8v12H6.6Z"
}

const eighth_rest = "M4-6L0 8H-1.2L2.3-2.8C-5 1-5.5-6.5-1.8-6.3C.8-6-1-2.5 3-6Z"
const second_hook = "M0 8L-2.3 16H-3.5L-.3 5.2C-7.3 9-7.8 1.5-4.1 1.7C-1.5 2-3.3 5.5 .7 2L-1.2 8Z"

pub table rest(length: Int) -> Text {
  1       => eighth_rest + second_hook
  2..=3   => eighth_rest
  4..=7   => "M-2-12L4-5C0-2 0 1 4 6C-1 4-2 8 1 12C-6 8-5 1 1 3.6L-4-2C0-5 1-8-2-12Z"
  8..=15  => "M-5-4H5V0H-5Z"
  16..=31 => "M-5-8H5V-4H-5Z"
  else    => "M-2.5-8h5V0h-5Z"
}

pub const flag = "M0 0C1 7 11 8 6 20C8 11 3 9 0 8Z"

// How far the widest accidental, a sharp, goes to either side of its origin.
pub const accidental_reach = 3.2

pub table accidental(semitones: Int) -> Str {
  1    => "M-1.8-9h.8v19h-.8ZM1-10h.8V9H1ZM-3.2-3.6l6.4-2v2.4l-6.4 2ZM-3.2 3.2l6.4-2v2.4l-6.4 2Z"
  0    => "M-2.4-10h.8V5h-.8ZM1.6-5h.8v15h-.8ZM-2-3.8l4-1.2v2.3l-4 1.2ZM-2 2.7l4-1.2v2.3L-2 5Z"
  else => "M-2.6-14h.9V-2.6C4-7 6 0-2.6 5ZM-1.7-1.3V3.2C3 0 1.5-4.5-1.7-1.3Z"
}

const treble_line = "M0 13C-6 10-4 1 2 1C11 1 12 16 1 16C-10 16-13 4-4-4C3-10 6-14 6-20"
  + "C6-28-1-28-1-16L4 21C5 28-3 29-4 24"

const bass_dots = dot(-5.0, -8.0, 2.8) + dot(12.0, -12.0, 1.5) + dot(12.0, -4.0, 1.5)

// A clef is a line, thickened by a filled shape.
pub table clef_line(clef: Clef) -> Text {
  :treble => treble_line
  :bass   => "M-7-8C-8-18 7-19 7-7C7 2-1 8-8 12"
}

pub table clef_fill(clef: Clef) -> Text {
  :treble => "M-8 11C-14-3 5-10 6-20C8-7-10-2-8 11Z" + dot(-2.5, 23.0, 2.5)
  :bass   => "M1-15.6C13-15 9 4-8 12C4 4 7-12 1-15.6Z" + bass_dots
}

fn dot(x: F64, y: F64, radius: F64) -> Text {
  "M{x - radius} {y}a1 1 0 0 1 {2.0 * radius} 0a1 1 0 0 1 {-2.0 * radius} 0Z"
}

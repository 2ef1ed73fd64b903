// How fast the music goes, and so how long it lasts.
import ./tune { ticks_per_beat }

// The slider goes from the slowest to the fastest in steps of `pace_step`. Only a link that was
// made by hand has a pace between two steps.
pub const slowest_pace = 60
pub const fastest_pace = 160
pub const pace_step = 2

// In beats a minute.
pub type Pace = Int where slowest_pace <= it <= fastest_pace

pub fn seconds_per_tick(pace: Pace) -> F64 { 60.0 / F64(pace * ticks_per_beat) }

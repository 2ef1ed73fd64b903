// How wide the music is drawn. A smaller window gets fewer bars to a line, and not smaller notes.
var window_width = Window.size().0

task follow_window {
  loop {
    await Window.wait_for(["resize"])
    @window_width = Window.size().0
  }
}

pub live score_width = match @window_width {
  0..=599 => 320.0
  600..=1099 => 560.0
  else => 720.0
}

pub live editor_width = if @window_width < 600 { 320.0 } else { 520.0 }

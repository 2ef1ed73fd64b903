// How wide the music is drawn. A smaller window gets fewer bars to a line, and not smaller notes.
var window_width = Window.size().0

task follow_window {
  loop {
    await Window.wait_for(["resize"])
    @window_width = Window.size().0
  }
}

var is_printing = false

pub fn lay_out_for_paper() { @is_printing = true }

task notice_printing {
  loop {
    await Window.wait_for(["beforeprint"])
    @is_printing = true
  }
}

// A browser that can't print never says that it has finished, so a press counts too.
task notice_end_of_printing {
  loop {
    await Window.wait_for(["afterprint", "pointerdown"])
    @is_printing = false
  }
}

// Paper is as wide from a phone as from a desk.
pub live score_width = match @window_width {
  0..=599 if not @is_printing => 320.0
  600..=1099 if not @is_printing => 560.0
  else => 720.0
}

pub live editor_width = if @window_width < 600 { 320.0 } else { 520.0 }

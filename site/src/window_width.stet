// How much room there is to draw music in.

var window_width = Window.size().0

task follow_window {
  loop {
    await Window.wait_for(["resize"])
    @window_width = Window.size().0
  }
}

// Music is drawn a little larger than its own units, where there's room.
fn in_units(pixels: Int) -> F64 { max(360.0, F64(pixels) / 1.12) }

// These follow the widths in style.css.
pub live beside_panel =
  in_units(if @window_width > 1000 { min(@window_width, 1600) - 490 } else { @window_width - 60 })

pub live in_example = in_units(min(@window_width - 60, 680))

// How much room there is to draw music in.

var window_width = Window.size().0

task follow_window {
  loop {
    await Window.wait_for(["resize"])
    @window_width = Window.size().0
  }
}

// Music is drawn a little larger than its own units, where there's room.
fn in_units(pixels: Int) -> F64 { max(360.0, F64(pixels) / 1.12) }

// These follow style.css, and are in pixels, of which a rem has 16.
const widest_one_column = 1000
const widest_workbench = 1600

// What the music can't have of a wide window: the workbench's padding, the gap, the panel, and the
// paper's padding and border. The last 4 are to spare. The drawing is scaled to the room that it
// really gets, so neither sum has to be exact.
const taken_beside_panel = 2 * 24 + 20 + 384 + 2 * (16 + 1) + 4

// In one column, there's only the page's padding, and the paper's padding and border. The last 18
// are enough for a scroll bar.
const taken_in_one_column = 2 * 12 + 2 * (8 + 1) + 18

pub live beside_panel = in_units(
  if @window_width > widest_one_column {
    min(@window_width, widest_workbench) - taken_beside_panel
  } else {
    @window_width - taken_in_one_column
  }
)

const widest_example = 680

pub live in_example = in_units(min(@window_width - taken_in_one_column, widest_example))

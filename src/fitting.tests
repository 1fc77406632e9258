// How the score's lines fit the window. test/printing.py has how they fit on paper.
import test_tabs { BoundingBox, BrowserTab, css }
import server/scenarios
import ../share/bowing { TypedPart }
import ../share/rhythm { whole_note }
import ./ensemble { gathered }
import ./main { play }

with scenarios, test_tabs

fn right_of(box: BoundingBox) -> F64 { box.x + box.width }

fn is_in_sight(tab: BrowserTab, boxes: [BoundingBox]) -> Bool {
  score = tab.bounding_box(css(".score:not(.legend)"))
  boxes.all(box => box.x >= score.x - 0.5 and right_of(box) <= right_of(score) + 0.5)
}

test "a busy bar leaves the other bars in sight at their usual size, and its notes can be picked" {
  set_time_limit(120s)
  (first, second, count) = each<(TypedPart, TypedPart, Int)>(
    ("4*28 | 32*32", "4*28 | 16t*24", 32),
    ("4*28 | 16*16", "4*28 | 8t*12", 16),
  )

  width = each(390, 1024)
  play(() => {
    four = gathered()
    tab = four.ann.open_tab("/pieces/{four.add_piece(["4*32", "4*32", "4*32", "4*32"])}")
    tab.resize(width, 800)
    usual = tab.bounding_box(css("#note-cello-0 .target")).width

    tab.visit("/pieces/{four.add_piece([first, second, "4*32", "4*32"])}")
    quarters = tab.bounding_boxes(css(".cello .target"))[..28]
    expect quarters.all(box => (box.width - usual).abs() < 0.01) and is_in_sight(tab, quarters)
    expect not tab.overflows_horizontally(css("html"))

    for i in 0..count {
      note = "#note-first_violin-{7 * whole_note + i * whole_note / count}"
      tab.click(css(note))
      expect is_in_sight(tab, [tab.bounding_box(css("{note}.selected .target"))])
    }
  })
}

// A bar of quarters, and then busier ones, up to one that fits no window.
const rhythms: List<Text> = ["4*4", "8t*12", "16*16", "16t5*20", "32*32", "64*64"]

type Rhythm = Int where 0 <= it < 6
type WindowWidth = Int where 280 <= it <= 2000
type Screen = score | my_part | typing

test "whatever the other bars hold, a line is in sight at its usual size unless it's one busy bar" (
  bars: [(Rhythm, Rhythm); 4],
  width: WindowWidth,
  screen: Screen,
) {
  set_time_limit(120s)
  play(() => {
    four = gathered()
    parts = [bars.map(it => rhythms[it.0]), bars.map(it => rhythms[it.1])].map(
      typed => TypedPart.of("4*4 {typed.join(" ")}") else panic("it's short")
    )
    tab = four.ann.open_tab("/pieces/{four.add_piece(["4*4"])}")
    tab.resize(width, 800)
    show(tab, screen)
    usual = tab.bounding_box(css("#note-first_violin-0 .target")).width

    tab.visit("/pieces/{four.add_piece(parts)}")
    show(tab, screen)
    expect not tab.overflows_horizontally(css("main"))
    drawn = bars.map(it => if screen is :my_part { it.0 } else { max(it.0, it.1) })
    for i, busiest in [0] + drawn {
      line = "svg:has(#note-first_violin-{i * whole_note})"
      if busiest > 0 and tab.count(css("{line} .bars text")) == 1 { continue }
      expect is_in_sight(tab, [tab.bounding_box(css(line))])
      size = tab.bounding_box(css("#note-first_violin-{i * whole_note} .target")).width
      expect (size - usual).abs() < 0.01
    }
  })
}

fn show(tab: BrowserTab, screen: Screen) {
  if screen is :my_part { tab.click("My part") }
  if screen is :typing { tab.click("Edit my notes") }
}

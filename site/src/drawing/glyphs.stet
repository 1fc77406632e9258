// The shapes of music, as SVG paths, so that no font is needed. A staff is a single line, with the
// stems below it and the bowings above.
import /share/bowing { Direction }
import /share/rhythm { Value }

// Heights, from the top of a staff.
pub const ending_y = -16.0
pub const upper_sign_y = -9.0  // The first time's, if a note has two.
pub const sign_y = 14.0
pub const staff_line_y = 42.0
pub const stem_y = 66.0
pub const tuplet_y = 75.0
pub const staff_height = 84.0

// The room that's added above each staff of a score with repeats.
pub const repeat_headroom = 24.0

pub fn move_to(x: F64, y: F64) -> Text { "M{x.to_fixed(1)} {y.to_fixed(1)}" }

pub fn bow_sign(direction: Direction, x: F64, y: F64 = sign_y) -> Text {
  match direction {
    :down => "{move_to(x - 4.5, y + 5.0)}v-9h9v9m0 -7.5h-9"
    :up => "{move_to(x - 4.0, y - 5.0)}l4 10.5l4 -10.5"
  }
}

pub fn head(x: F64) -> Text {
  "{move_to(x - 5.0, staff_line_y + 2.0)}a5.4 3.8 -22 1 1 10 -4a5.4 3.8 -22 1 1 -10 4z"
}

// A stem is on the left of its head.
pub fn stem_x(x: F64) -> F64 { x - 5.0 }

pub fn stem(x: F64) -> Text { "{move_to(stem_x(x), staff_line_y + 1.0)}V{stem_y}" }

// Flags and beams are counted from 1, at the end of the stem.
fn level_y(level: Int) -> F64 { stem_y - 4.6 * F64(level - 1) }

pub fn flag(x: F64, level: Int) -> Text {
  "{move_to(stem_x(x), level_y(level))}c1 -5 9 -6 7 -14c0 5 -3 8 -7 9.5z"
}

pub fn beam(from: F64, to: F64, level: Int) -> Text {
  (left, right) = (stem_x(min(from, to)), stem_x(max(from, to)))
  "{move_to(left, level_y(level))}v-2.4H{right.to_fixed(1)}v2.4z"
}

pub fn dot(x: F64, y: F64) -> Text { "{move_to(x - 1.4, y)}a1.4 1.4 0 1 1 0 .01z" }

pub fn rest(value: Value, x: F64) -> Text {
  match value {
    :whole => "{move_to(x - 5.0, staff_line_y)}h10v4.5h-10z"
    :half => "{move_to(x - 5.0, staff_line_y)}v-4.5h10v4.5z"
    :quarter => "{move_to(x - 2.0, staff_line_y - 12.0)}l5.5 6.5q-5 4 .5 10q-7 -2 -4 6q-7 -9 2 -7.5l-5 -5.5q5 -3.5 1 -9.5z"
    else => flagged_rest(value.flags, x)
  }
}

fn flagged_rest(flags: Int, x: F64) -> Text {
  height = 9.0 + 5.0 * F64(flags)
  var path = "{move_to(x + 4.0, staff_line_y - 7.0)}l{-height / 4.0} {height}z"
  for i in 0..flags {
    tip = move_to(x + 4.0 - 1.25 * F64(i), staff_line_y - 7.0 + 5.0 * F64(i))
    path += "{tip}q-3 4 -6 2.5a1.7 1.7 0 1 1 1 -.5q2.5 .5 5 -2z"
  }

  path
}

// A slur or a tie, whose ends are at the height `y`.
pub fn arc(from: F64, to: F64, y: F64, rise: F64) -> Text {
  (span, lean) = ((to - from).to_fixed(1), min(18.0, (to - from) / 4.0))
  (near, far) = (lean.to_fixed(1), (to - from - lean).to_fixed(1))
  "{move_to(from, y)}c{near} {-rise} {far} {-rise} {span} 0c-{near} {2.0 - rise} -{far} {2.0 - rise} -{span} 0z"
}

// A tuplet's bracket, with a gap for its number.
pub fn bracket(from: F64, to: F64) -> Text {
  arm = max(0.0, (to - from) / 2.0 - 6.0).to_fixed(1)
  "{move_to(from, tuplet_y - 4.0)}v4h{arm}{move_to(to, tuplet_y - 4.0)}v4h-{arm}"
}

// A thick line at `x`, with a thin one and two dots on its right if `side` is 1, or its left if -1.
pub fn repeat_sign(x: F64, side: F64) -> Text {
  lines = "{move_to(x - 1.2, staff_line_y - 14.0)}h2.4v28h-2.4z{move_to(x + 4.5 * side, staff_line_y - 14.0)}v28z"
  lines + dot(x + 8.5 * side, staff_line_y - 4.0) + dot(x + 8.5 * side, staff_line_y + 4.0)
}

// An ending's bracket. It has no hook at an end that runs on.
pub fn ending(from: F64, to: F64, has_left_hook: Bool, has_right_hook: Bool) -> Text {
  left = if has_left_hook {
    "{move_to(from, ending_y + 14.0)}v-14"
  } else {
    move_to(from, ending_y)
  }

  "{left}H{to.to_fixed(1)}{if has_right_hook { "v14" } else { "" }}"
}

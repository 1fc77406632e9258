// Note lengths, bars and beats. Time is counted in whole ticks from the start of a piece, so two
// notes start together exactly when their starts are equal, and nothing is ever rounded.

// This is 256 × 3 × 5 × 7, which every length that can be written divides into exactly.
pub const whole_note = 26_880

pub const max_bars = 64
pub const max_notes = 400

pub table Value | per_whole: Int | flags: Int {
  whole         | 1              | 0
  half          | 2              | 0
  quarter       | 4              | 0
  eighth        | 8              | 1
  sixteenth     | 16             | 2
  thirty_second | 32             | 3
  sixty_fourth  | 64             | 4
}

// A triplet is three notes in the time of two.
pub table Tuplet | notes: Int | in_time_of: Int | suffix: Str {
  plain          | 1          | 1               | ""
  triplet        | 3          | 2               | "t"
  quintuplet     | 5          | 4               | "t5"
  septuplet      | 7          | 4               | "t7"
}

pub table Dots | count: Int | quarters: Int {
  undotted     | 0          | 4
  dotted       | 1          | 6
  double       | 2          | 7
}

// The length of one written note or rest.
pub data Length { value: Value, dots: Dots = :undotted, tuplet: Tuplet = :plain }

pub fn Length.ticks(self) -> Int {
  // The division leaves nothing over.
  claim result * 4 * @value.per_whole * @tuplet.notes
    == whole_note * @dots.quarters * @tuplet.in_time_of
  claim 0 < result < 2 * whole_note

  whole_note * @dots.quarters * @tuplet.in_time_of / (4 * @value.per_whole * @tuplet.notes)
}

// `pulse` is how many beats are beamed together.
pub table Meter | beats: Int | unit: Int | pulse: Int {
  two_two       | 2          | 2         | 1
  three_two     | 3          | 2         | 1
  two_four      | 2          | 4         | 1
  three_four    | 3          | 4         | 1
  four_four     | 4          | 4         | 1
  five_four     | 5          | 4         | 1
  six_four      | 6          | 4         | 1
  three_eight   | 3          | 8         | 3
  five_eight    | 5          | 8         | 5
  six_eight     | 6          | 8         | 3
  seven_eight   | 7          | 8         | 7
  nine_eight    | 9          | 8         | 3
  twelve_eight  | 12         | 8         | 3
}

pub fn Meter.title(self) -> Text { "{@beats}/{@unit}" }
pub fn Meter.beat_ticks(self) -> Int { whole_note / @unit }
pub fn Meter.bar_ticks(self) -> Int { @beats * @beat_ticks() }

pub type BarNumber = Int where 0 <= it <= 9_999, "Enter a bar number from 0 to 9,999."

// How a piece's bars are counted. An excerpt keeps the numbers that are in the players' own copies.
pub data Bars { meter: Meter = :four_four, first: BarNumber = 1 }

pub fn Bars.number_at(self, tick: Int) -> Int { @first + tick / @meter.bar_ticks() }

pub fn Bars.beat_at(self, tick: Int) -> Int { tick % @meter.bar_ticks() / @meter.beat_ticks() + 1 }

pub fn Bars.tick_of(self, bar: Int, beat: Int) -> Int {
  (bar - @first) * @meter.bar_ticks() + (beat - 1) * @meter.beat_ticks()
}

// Such as "bar 3, beat 2⅓".
pub fn Bars.place(self, tick: Int) -> Text {
  beat = @meter.beat_ticks() + tick % @meter.bar_ticks()
  "bar {@number_at(tick)}, beat {@meter.count_beats(beat)}"
}

// Writes a stretch of time as an exact number of beats, such as "2½" or "1 2/5".
pub fn Meter.count_beats(self, ticks: Int) -> Text {
  (whole, part) = (ticks / @beat_ticks(), ticks % @beat_ticks())
  if part == 0 { return "{whole}" }
  divisor = greatest_common_divisor(part, @beat_ticks())
  (top, bottom) = (part / divisor, @beat_ticks() / divisor)
  match (whole, fraction_sign(top, bottom)) {
    (0, some(sign)) => "{sign}"
    (0, none) => "{top}/{bottom}"
    (_, some(sign)) => "{whole}{sign}"
    (_, none) => "{whole} {top}/{bottom}"
  }
}

table fraction_sign(top: Int, bottom: Int) -> Str? {
  1 | 2 => "½"
  1 | 3 => "⅓"
  2 | 3 => "⅔"
  1 | 4 => "¼"
  3 | 4 => "¾"
  _ | _ => none
}

fn greatest_common_divisor(a: Int, b: Int) -> Int {
  var divisor = a, rest = b
  while rest != 0 { (divisor, rest) = (rest, divisor % rest) }
  divisor
}

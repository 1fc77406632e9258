// Breaks a score into lines, and places each moment along its line. Notes share a column exactly
// when they start together, so what's drawn one above the other is what's compared.
import /share/bowing { Part }
import /share/repeats { signs_of }
import /share/rhythm { Length, Meter, whole_note }
import /share/score { Passage }

// Where the first bar begins, to the right of the players' names.
pub const margin = 46.0

const bar_padding = 20.0
const end_padding = 2.0  // A repeat sign's thick line stands out past the last bar line.
const narrowest_column = 24.0
const room_before_sign = 8.0
const room_after_sign = 32.0  // A clash's line has to pass between its dots and the note.

// How far a line's gaps may grow to fill its width. The last line may have only a bar or two, which
// would look lost if they filled it.
const most_stretch = 4.0
const most_stretch_of_last_line = 1.4

// A note's head or a rest. A tied note has a head for each of its lengths.
pub data Symbol { tick: Int, length: Length, is_rest: Bool }

pub fn Symbol.end(self) -> Int { @tick + @length.ticks() }

pub fn symbols_of(part: Part) -> List<Symbol> {
  var symbols =
    part.rests.map(rest => Symbol { tick: rest.start, length: rest.length, is_rest: true })
  for note in part.notes {
    var tick = note.start
    for length in note.lengths {
      symbols.push(Symbol { tick, length, is_rest: false })
      tick += length.ticks()
    }
  }

  symbols.sorted_by(symbol => symbol.tick)
}

pub data Column { tick: Int, x: F64 }

// One line of the score, from `start` until just before `end`. It's `width` wide, and its last bar
// ends at `right`.
pub data Line {
  key start: Int,
  end: Int,
  bar_lines: List<Column> = [],
  columns: List<Column> = [],
  right: F64,
  width: F64,
}

pub fn Line.has(self, tick: Int) -> Bool { @start <= tick < @end }

// A moment on another line is at this one's edge, so a slur that goes on runs up to it.
pub fn Line.x_of(self, tick: Int) -> F64 {
  if tick < @start { return margin }
  @columns.get(@columns.partition_point(column => column.tick < tick))?.x else @right
}

// Where a passage that begins or ends at this moment has its edge.
pub fn Line.edge_at(self, tick: Int) -> F64 {
  if tick <= @start { return margin }
  if tick >= @end { return @right }
  @bar_lines.first_where(it => it.tick == tick)?.x else (@x_of(tick) - narrowest_column / 2.0)
}

// Where a repeat sign or an ending stands.
pub fn Line.sign_at(self, tick: Int) -> F64 {
  if tick <= @start { return margin }
  if tick >= @end { return @right }
  @x_of(tick) - room_after_sign
}

// `ticks` begins with the bar's own start, and `gaps` has the room that follows each.
data Bar { padding: F64, ticks: List<Int>, gaps: List<F64> }

fn Bar.width(self) -> F64 { @padding + @gaps.sum() }

// The least that a line of these bars needs.
fn width_of(bars: [Bar]) -> F64 { margin + bars.sum(bar => bar.width()) + end_padding }

// Each note and rest gets a column. So does each repeat sign and each edge of a passage, since
// those can fall where no note starts.
pub fn break_into_lines(
  parts: [Part],
  passages: [Passage],
  meter: Meter,
  bar_count: Int,
  width: F64,
) -> List<Line> {
  signs = Set.of(parts.flat_map(part => signs_of(part.repeats).map(it => it.tick)))
  column_ticks = Set.of(parts.flat_map(part => symbols_of(part).map(it => it.tick)))
    .union(signs)
    .union(Set.of(passages.flat_map(passage => [passage.start, passage.end])))
    .into_list()
    .sorted()
  var lines = List<Line>(), bars = List<Bar>()
  for number in 0..bar_count {
    bar = measure(column_ticks, signs, number * meter.bar_ticks(), (number + 1) * meter.bar_ticks())
    if not bars.is_empty() and width_of(bars) + bar.width() > width {
      lines.push(lay_out(bars, meter, width, most_stretch))
      bars.clear()
    }

    bars.push(bar)
  }

  if not bars.is_empty() {
    lines.push(lay_out(bars, meter, width, most_stretch_of_last_line))
  }

  lines
}

// As in print, a note that's twice as long gets less than twice the room.
fn measure(column_ticks: [Int], signs: Set<Int>, start: Int, end: Int) -> Bar {
  ticks = [start] + column_ticks.filter(tick => start < tick < end)
  gaps = List.filled_by(ticks.size, i => {
    next = ticks.get(i + 1) else end
    wholes = F64(next - ticks[i]) / F64(whole_note)
    gap = max(narrowest_column, 76.0 * wholes.sqrt())
    if not signs.has(next) { return gap }
    gap + room_before_sign + if next < end { room_after_sign } else { 0.0 }
  })

  Bar { padding: if signs.has(start) { room_after_sign } else { bar_padding }, ticks, gaps }
}

fn lay_out(bars: [Bar], meter: Meter, width: F64, stretch_limit: F64) -> Line {
  room = width - margin - end_padding - bars.sum(bar => bar.padding)
  stretch = (room / bars.sum(bar => bar.gaps.sum())).clamp(1.0, stretch_limit)
  start = bars[0].ticks[0]
  var line = Line {
    start,
    end: start + bars.size * meter.bar_ticks(),
    right: margin,
    width: max(width, width_of(bars)),  // A bar that's too wide for the window widens its line.
  }

  for bar in bars {
    line.bar_lines.push(Column { tick: bar.ticks[0], x: line.right })
    line.right += bar.padding
    for i, tick in bar.ticks {
      line.columns.push(Column { tick, x: line.right })
      line.right += bar.gaps[i] * stretch
    }
  }

  line
}

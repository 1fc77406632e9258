// Engraves one part's rhythm along one line of the score.
import /share/bowing { Part }
import /share/rhythm { Meter }
import ./glyphs { staff_line_y }
import ./spacing { Line, Symbol }

pub data TupletNumber { x: F64, notes: Int }

// The paths are grouped by how they're painted, so that a staff takes only a few elements.
pub data Engraving {
  solid: Text = "",
  hollow: Text = "",
  lines: Text = "",
  tuplets: List<TupletNumber> = [],
}

pub fn engrave(part: Part, meter: Meter, line: Line) -> Engraving {
  symbols = spacing.symbols_of(part).filter(symbol => line.has(symbol.tick))
  var engraving = Engraving {}
  for symbol in symbols { engraving.add_symbol(symbol, line.x_of(symbol.tick)) }
  for group in beamed_groups(symbols, meter) { engraving.add_beams(group, line) }
  for group in tuplet_groups(symbols) { engraving.add_tuplet(group, line) }
  engraving.add_ties(part, line)
  engraving
}

fn Engraving.add_symbol(edit self, symbol: Symbol, x: F64) {
  value = symbol.length.value
  if symbol.is_rest {
    @solid += glyphs.rest(value, x)
  } else {
    if value is :whole | :half { @hollow += glyphs.head(x) } else { @solid += glyphs.head(x) }
    if value is not :whole { @lines += glyphs.stem(x) }
  }

  for i in 0..symbol.length.dots.count {
    @solid += glyphs.dot(x + 10.0 + 4.5 * F64(i), staff_line_y - 4.0)
  }
}

// The short notes that follow one another within a pulse share a beam.
fn beamed_groups(symbols: [Symbol], meter: Meter) -> List<List<Symbol>> {
  pulse = meter.pulse * meter.beat_ticks()
  var groups = List<List<Symbol>>()
  for symbol in symbols {
    if symbol.is_rest or symbol.length.value.flags == 0 { continue }
    previous = groups.last()?.last()
    if previous is some(last)
        and last.end() == symbol.tick
        and last.tick / pulse == symbol.tick / pulse {
      groups[groups.size - 1].push(symbol)
    } else {
      groups.push([symbol])
    }
  }

  groups
}

fn Engraving.add_beams(edit self, group: [Symbol], line: Line) {
  for i, symbol in group {
    x = line.x_of(symbol.tick)
    for level in 1..=symbol.length.value.flags {
      if group.size == 1 {
        @solid += glyphs.flag(x, level)
      } else if group.get(i + 1) is some(next) and next.length.value.flags >= level {
        @solid += glyphs.beam(x, line.x_of(next.tick), level)
      } else if i == 0 or group[i - 1].length.value.flags < level {
        @solid += glyphs.beam(x, if i == 0 { x + 8.0 } else { x - 8.0 }, level)
      }
    }
  }
}

// A group is complete when its lengths add up to one that needs no tuplet. Those are the multiples
// of 3 × 5 × 7 ticks. A dotted triplet note is one by itself, so the first never completes a group.
fn tuplet_groups(symbols: [Symbol]) -> List<List<Symbol>> {
  var groups = List<List<Symbol>>(), is_open = false
  for i, symbol in symbols {
    if symbol.length.tuplet is :plain { continue }
    if not is_open or symbols[i - 1].length.tuplet != symbol.length.tuplet { groups.push([]) }
    edit group = groups[groups.size - 1]
    group.push(symbol)
    is_open = group.size == 1 or (symbol.end() - group[0].tick) % 105 != 0
  }

  groups
}

fn Engraving.add_tuplet(edit self, group: [Symbol], line: Line) {
  (from, to) = (line.x_of(group[0].tick) - 8.0, line.x_of(group[group.size - 1].tick) + 2.0)
  @lines += glyphs.bracket(from, to)
  @tuplets.push(TupletNumber { x: (from + to) / 2.0, notes: group[0].length.tuplet.notes })
}

fn Engraving.add_ties(edit self, part: Part, line: Line) {
  for note in part.notes {
    var tick = note.start
    for length in note.lengths[..note.lengths.size - 1] {
      next = tick + length.ticks()
      if line.has(tick) or line.has(next) {
        @solid += glyphs.arc(line.x_of(tick) + 4.0, line.x_of(next) - 4.0, staff_line_y - 6.0, 5.0)
      }

      tick = next
    }
  }
}

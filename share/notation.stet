// Reads a part that's typed as note lengths, such as "4. 8 8t*3 r4 | 2~8 8 4".
import ./bowing { Note, Part, Rest, TypedPart }
import ./rhythm { Bars, Dots, Length, Tuplet, Value, max_bars }

pub const max_notes = 400

// If there's a `mistake`, `part` has what came before it, so that the page can draw that much.
pub data Reading { part: Part, mistake: Text? }

type Mistake { message: Text }

// `is_tied` is true after a tie, until the length that it leads to.
type Reader {
  bars: Bars,
  notes: List<Note> = [],
  rests: List<Rest> = [],
  tick: Int = 0,
  is_tied: Bool = false,
}
  claim every i in 1..@notes.size { @notes[i - 1].start < @notes[i].start }
  claim every note in @notes {
    note.start < end_of(note) <= @tick and note.bow is :alternating
  }
  claim every rest in @rests { rest.start + rest.length.ticks() <= @tick }
  claim is_laid_end_to_end(@notes, @rests)
  claim @tick == @notes.sum(ticks_of) + @rests.sum(rest => rest.length.ticks())
  claim if @is_tied { @notes.last() is some(last) and end_of(last) == @tick }

// Each note and rest starts at the sum of the lengths before it, so there's no gap or overlap.
spec fn is_laid_end_to_end(notes: [Note], rests: [Rest]) -> Bool {
  (every note in notes { note.start == ticks_before(note.start, notes, rests) })
    and (every rest in rests { rest.start == ticks_before(rest.start, notes, rests) })
    and every note in notes {
      every rest in rests {
        end_of(note) <= rest.start or rest.start + rest.length.ticks() <= note.start
      }
    }
}

spec fn ticks_before(tick: Int, notes: [Note], rests: [Rest]) -> Int {
  notes.sum(note => if note.start < tick { ticks_of(note) } else { 0 })
    + rests.sum(rest => if rest.start < tick { rest.length.ticks() } else { 0 })
}

spec fn ticks_of(note: Note) -> Int { note.lengths.sum(length => length.ticks()) }
spec fn end_of(note: Note) -> Int { note.start + ticks_of(note) }

pub fn read_part(typed: TypedPart, bars: Bars) -> Reading {
  claim result.part.typed == typed
  claim is_laid_end_to_end(result.part.notes, result.part.rests)
  claim every note in result.part.notes { note.bow is :alternating }

  var reader = Reader { bars }
  reader.read_all(typed) catch mistake {
    return Reading { part: Part(typed, reader.notes, reader.rests), mistake: mistake.message }
  }

  Reading { part: Part(typed, reader.notes, reader.rests), mistake: none }
}

fn Reader.read_all(edit self, typed: Str) {
  spaced = typed.replace("|", " | ").replace("~", " ~ ")
  for word in spaced.words() {
    match word {
      "|" => @check_bar_line()
      "~" => @tie()
      else => @read_word(word)
    }
  }

  if @is_tied {
    fail Mistake { message: "The last tie needs a note after it." }
  }
}

fn Reader.check_bar_line(self) {
  meter = @bars.meter
  filled = @tick % meter.bar_ticks()
  if filled == 0 { return }
  bar = @bars.number_at(@tick)
  fail Mistake { message: "Bar {bar} has {meter.count_beats(filled)} of its {meter.beats} beats." }
}

fn Reader.tie(edit self) {
  if @is_tied or @notes.last()?.end() != @tick {
    fail Mistake { message: "The tie at {@bars.place(@tick)} needs a note before it." }
  }

  @is_tied = true
}

fn Reader.read_word(edit self, word: Str) {
  (written, times) = word.cut('*')
  after_rest_sign = written.strip_prefix("r")
  length = read_length(after_rest_sign else written) else fail @not_understood(word)
  count = (times else "1").parse_digits(10) else fail @not_understood(word)
  if count == 0 { fail @not_understood(word) }
  for _ in 0..count {
    @check_room(length)
    if after_rest_sign is none { @add_note(length) } else { @add_rest(length) }
  }
}

fn Reader.not_understood(self, word: Str) -> Mistake {
  shown = word.first_bytes(20)
  Mistake { message: "“{shown}” in bar {@bars.number_at(@tick)} isn't a note length." }
}

// A note that runs over a bar line is usually a slip, so a real one has to be written with a tie.
fn Reader.check_room(self, length: Length) {
  bar_ticks = @bars.meter.bar_ticks()
  if @tick >= max_bars * bar_ticks {
    fail Mistake { message: "A part can have up to {max_bars} bars." }
  }

  if @tick % bar_ticks + length.ticks() > bar_ticks {
    fail Mistake {
      message: "The length at {@bars.place(@tick)} runs over the bar line. Shorten it, or tie it across with ~.",
    }
  }
}

fn Reader.add_note(edit self, length: Length) {
  if @is_tied {
    @notes[@notes.size - 1].lengths.push(length)
    @is_tied = false
  } else if @notes.size < max_notes {
    @notes.push(Note { start: @tick, lengths: [length] })
  } else {
    fail Mistake { message: "A part can have up to {max_notes} notes." }
  }

  @tick += length.ticks()
}

fn Reader.add_rest(edit self, length: Length) {
  if @is_tied {
    fail Mistake { message: "The tie at {@bars.place(@tick)} leads to a rest." }
  }

  if @rests.size >= max_notes {
    fail Mistake { message: "A part can have up to {max_notes} rests." }
  }

  @rests.push(Rest { start: @tick, length })
  @tick += length.ticks()
}

fn read_length(written: Str) -> Length? {
  digits_end = written.bytes.find_where(c => not c.is_digit()) else written.size
  number = try written[..digits_end].to_int()
  value = try Value.all.first_where(it => it.per_whole == number)
  for dots in Dots.all {
    for tuplet in Tuplet.all {
      if written[digits_end..] == "{".".repeat(dots.count)}{tuplet.suffix}" {
        return Length { value, dots, tuplet }
      }
    }
  }

  none
}

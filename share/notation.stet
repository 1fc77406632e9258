// Reads a part that's typed as note lengths, such as "|: 4. 8 8t*3 r4 | 2~8 8 4 :|".
import ./bowing { Note, Part, Rest, TypedPart }
import ./repeats { PlacedSign, Repeat, Sign, are_in_order }
import ./rhythm { Bars, Dots, Length, Tuplet, Value, max_bars, max_notes }

// If there's a `mistake`, `part` has what came before it, so that the page can draw that much.
pub data Reading { part: Part, mistake: Text? }

type Mistake { message: Text }

// `is_tied` is true after a tie, until the length that it leads to.
type Reader {
  bars: Bars,
  notes: List<Note> = [],
  rests: List<Rest> = [],
  tick: Int = 0,
  is_tied: Bool = false,
  signs: SignReader = SignReader {},
}
  claim every i in 1..@notes.size { @notes[i - 1].start < @notes[i].start }
  claim every note in @notes {
    note.start < end_of(note) <= @tick and note.bow is :alternating
  }
  claim every rest in @rests { rest.start + rest.length.ticks() <= @tick }
  claim is_laid_end_to_end(@notes, @rests)
  claim @tick == @notes.sum(ticks_of) + @rests.sum(rest => rest.length.ticks())
  claim if @is_tied { @notes.last() is some(last) and end_of(last) == @tick }
  claim @signs.reached() <= @tick
  claim @notes.size <= max_notes

// Each note and rest starts at the sum of the lengths before it, so there's no gap or overlap.
spec fn is_laid_end_to_end(notes: [Note], rests: [Rest]) -> Bool {
  (every note in notes { note.start == ticks_before(note.start, notes, rests) })
    and (every rest in rests { rest.start == ticks_before(rest.start, notes, rests) })
    and every note in notes {
      every rest in rests {
        end_of(note) <= rest.start or rest.start + rest.length.ticks() <= note.start
      }
    }
}

spec fn ticks_before(tick: Int, notes: [Note], rests: [Rest]) -> Int {
  notes.sum(note => if note.start < tick { ticks_of(note) } else { 0 })
    + rests.sum(rest => if rest.start < tick { rest.length.ticks() } else { 0 })
}

spec fn ticks_of(note: Note) -> Int { note.lengths.sum(length => length.ticks()) }
spec fn end_of(note: Note) -> Int { note.start + ticks_of(note) }

pub fn read_part(typed: TypedPart, bars: Bars) -> Reading {
  claim result.part.typed == typed
  claim is_laid_end_to_end(result.part.notes, result.part.rests)
  claim every note in result.part.notes { note.bow is :alternating }

  var reader = Reader { bars }
  reader.read_all(typed) catch mistake {
    return Reading { part: reader.part(typed), mistake: mistake.message }
  }

  Reading { part: reader.part(typed), mistake: none }
}

fn Reader.part(self, typed: TypedPart) -> Part { Part(typed, @notes, @rests, @signs.repeats) }

fn Reader.read_all(edit self, typed: Str) {
  for word in spaced(typed).words() {
    match word {
      "|" => @check_bar_line()
      "~" => @tie()
      else => if Sign.all.first_where(it => it.typed == word) is some(sign) {
        @read_sign(sign)
      } else {
        @read_word(word)
      }
    }
  }

  if @is_tied {
    fail Mistake { message: "The last tie needs a note after it." }
  }

  @signs.check_end(@tick, @bars)
}

// A bar line is set apart, and then gets back the colons that were typed against it.
fn spaced(typed: Str) -> Text {
  typed
    .replace(":|:", ":||:")
    .replace("|", " | ")
    .replace(": | ", " :| ")
    .replace(" | :", " |: ")
    .replace("[", " [")
    .replace("~", " ~ ")
}

fn Reader.read_sign(edit self, sign: Sign) {
  if @is_tied { fail @tie_across(sign) }
  @signs.read(PlacedSign { sign, tick: @tick }, @bars)
}

fn Reader.tie_across(self, sign: Sign) -> Mistake {
  Mistake { message: "The tie at {@bars.place(@tick)} can't cross a {sign.typed} sign." }
}

fn Reader.check_bar_line(self) {
  meter = @bars.meter
  filled = @tick % meter.bar_ticks()
  if filled == 0 { return }
  bar = @bars.number_at(@tick)
  fail Mistake { message: "Bar {bar} has {meter.count_beats(filled)} of its {meter.beats} beats." }
}

fn Reader.tie(edit self) {
  if @is_tied or @notes.last()?.end() != @tick {
    fail Mistake { message: "The tie at {@bars.place(@tick)} needs a note before it." }
  }

  if @signs.latest is some(latest) and latest.tick == @tick { fail @tie_across(latest.sign) }
  @is_tied = true
}

fn Reader.read_word(edit self, word: Str) {
  (written, times) = word.cut('*')
  after_rest_sign = written.strip_prefix("r")
  length = read_length(after_rest_sign else written) else fail @not_understood(word)
  count = (times else "1").parse_digits(10) else fail @not_understood(word)
  if count == 0 { fail @not_understood(word) }
  @signs.check_second_ending_begun(@bars)
  for _ in 0..count {
    @check_room(length)
    if after_rest_sign is none { @add_note(length) } else { @add_rest(length) }
  }
}

fn Reader.not_understood(self, word: Str) -> Mistake {
  shown = word.first_bytes(20)
  Mistake { message: "“{shown}” in bar {@bars.number_at(@tick)} isn't a note length." }
}

// A note that runs over a bar line is usually a slip, so a real one has to be written with a tie.
fn Reader.check_room(self, length: Length) {
  bar_ticks = @bars.meter.bar_ticks()
  if @tick >= max_bars * bar_ticks {
    fail Mistake { message: "A part can have up to {max_bars} bars." }
  }

  if @tick % bar_ticks + length.ticks() > bar_ticks {
    fail Mistake {
      message: "The length at {@bars.place(@tick)} runs over the bar line. Shorten it, or tie it across with ~.",
    }
  }
}

fn Reader.add_note(edit self, length: Length) {
  if @is_tied {
    @notes[@notes.size - 1].lengths.push(length)
    @is_tied = false
  } else if @notes.size < max_notes {
    @notes.push(Note { start: @tick, lengths: [length] })
  } else {
    fail Mistake { message: "A part can have up to {max_notes} notes." }
  }

  @tick += length.ticks()
}

fn Reader.add_rest(edit self, length: Length) {
  if @is_tied {
    fail Mistake { message: "The tie at {@bars.place(@tick)} leads to a rest." }
  }

  if @rests.size >= max_notes {
    fail Mistake { message: "A part can have up to {max_notes} rests." }
  }

  @rests.push(Rest { start: @tick, length })
  @tick += length.ticks()
}

fn read_length(written: Str) -> Length? {
  digits_end = written.bytes.find_where(c => not c.is_digit()) else written.size
  number = try written[..digits_end].to_int()
  value = try Value.all.first_where(it => it.per_whole == number)
  for dots in Dots.all {
    for tuplet in Tuplet.all {
      if written[digits_end..] == "{".".repeat(dots.count)}{tuplet.suffix}" {
        return Length { value, dots, tuplet }
      }
    }
  }

  none
}

// ## Repeats

// `start` and `first_ending` are those of a repeat that hasn't been closed yet.
type SignReader {
  repeats: List<Repeat> = [],
  start: Int? = none,
  first_ending: Int? = none,
  latest: PlacedSign? = none,
}
  claim are_in_order(@repeats)
  claim (@repeats.last()?.end else 0) <= (@start else @reached()) <= @reached()
  claim if @first_ending is some(at) { @start is some(start) and start < at <= @reached() }

spec fn SignReader.reached(self) -> Int { @latest?.tick else 0 }

fn SignReader.read(edit self, placed: PlacedSign, bars: Bars) {
  proved require @reached() <= placed.tick
  claim @reached() <= placed.tick

  if placed.sign is not :second_ending { @check_second_ending_begun(bars) }
  match placed.sign {
    :open => {
      if @start is not none { fail misplaced(placed, bars, "is inside another repeat") }
      @check_second_ending_filled(placed.tick, bars)
      @start = placed.tick
    }
    :first_ending => {
      if @first_ending is not none { fail misplaced(placed, bars, "is inside a first ending") }
      @start = @start_before(placed, bars)
      @first_ending = placed.tick
    }
    :close => {
      start = @start_before(placed, bars)
      if @first_ending == placed.tick { fail empty("first ending", placed.tick, bars) }
      @repeats.push(Repeat { start, first_ending: @first_ending, end: placed.tick })
      (@start, @first_ending) = (none, none)
    }
    :second_ending => if not @awaits_second_ending() {
      fail misplaced(placed, bars, "has to follow a first ending's :|")
    }
  }

  @latest = placed
}

// Where the repeat that this sign is in began.
fn SignReader.start_before(self, placed: PlacedSign, bars: Bars) -> Int {
  if @start is none and not @repeats.is_empty() {
    fail misplaced(placed, bars, "needs a |: before it. Only the first repeat can leave that out")
  }

  start = @start else 0
  if start == placed.tick { fail empty("repeat", start, bars) }
  start
}

fn SignReader.awaits_second_ending(self) -> Bool {
  @latest?.sign == :close and @repeats.last()?.first_ending is not none
}

fn SignReader.check_second_ending_begun(self, bars: Bars) {
  if @awaits_second_ending() and @latest is some(close) {
    fail misplaced(close, bars, "closes a first ending, so [2 has to come next")
  }
}

fn SignReader.check_second_ending_filled(self, tick: Int, bars: Bars) {
  if @latest == PlacedSign { sign: :second_ending, tick } {
    fail empty("second ending", tick, bars)
  }
}

fn SignReader.check_end(self, tick: Int, bars: Bars) {
  if @start is some(start) {
    fail Mistake { message: "The repeat from bar {bars.number_at(start)} needs a :| to close it." }
  }

  @check_second_ending_begun(bars)
  @check_second_ending_filled(tick, bars)
}

fn misplaced(placed: PlacedSign, bars: Bars, why: Str) -> Mistake {
  Mistake { message: "The {placed.sign.typed} in bar {bars.number_at(placed.moment())} {why}." }
}

fn empty(what: Str, tick: Int, bars: Bars) -> Mistake {
  Mistake { message: "The {what} in bar {bars.number_at(tick)} is empty." }
}

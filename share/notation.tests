import ./rhythm { whole_note }

// Reads a part in 4/4, which has to be right.
pub fn part_of(typed: Str) -> Part {
  reading = read_part(TypedPart.of(typed) else panic("too long"), Bars {})
  expect reading.mistake is none
  reading.part
}

fn places(typed: Str) -> List<Text> { part_of(typed).notes.map(note => Bars {}.place(note.start)) }

fn mistake_in(typed: TypedPart) -> Text { read_part(typed, Bars { first: 12 }).mistake else "" }

test "each note starts where the lengths before it end" {
  expect places("4. 8 8t*3 r4 |\n2~8 8") == [
    "bar 1, beat 1", "bar 1, beat 2½", "bar 1, beat 3", "bar 1, beat 3⅓", "bar 1, beat 3⅔",
    "bar 2, beat 1", "bar 2, beat 3½",
  ]
  expect places("") == [] and places("r1*2 4..") == ["bar 3, beat 1"]
}

test "a tie makes one note, even across a bar line" {
  part = part_of("2 2~|1~|4 4")
  expect part.notes.map(note => note.lengths.size) == [1, 3, 1]
  expect part.end() == 2 * whole_note + whole_note / 2
}

test "a mistake says where it is" {
  expect mistake_in("1 | 4 3") == "“3” in bar 13 isn't a note length."
  expect mistake_in("4 4 8 | 1") == "Bar 12 has 2½ of its 4 beats."
  expect mistake_in("2. 2").starts_with("The length at bar 12, beat 4 runs over the bar line.")
  expect mistake_in("4 r4 ~ 4") == "The tie at bar 12, beat 3 needs a note before it."
  expect mistake_in("4~r4") == "The tie at bar 12, beat 2 leads to a rest."
  expect mistake_in("4~") == "The last tie needs a note after it."
  expect mistake_in(each("4...", "8t4", "4*0", "4*-1", "4*", "r", "é")).ends_with("a note length.")
}

test "a part has to be short" {
  expect mistake_in("1*64") == "" and mistake_in("16*400") == ""
  expect mistake_in("1*65") == "A part can have up to 64 bars."
  expect mistake_in("16*99999999999") == "A part can have up to 400 notes."
  expect mistake_in("r16*401") == "A part can have up to 400 rests."
}

test "any length is read back from how it's written" (length: Length) {
  dots = ".".repeat(length.dots.count)
  expect read_length("{length.value.per_whole}{dots}{length.tuplet.suffix}") == length
}

type Piece = Int where 0 <= it < 12

test "whatever is typed, the notes and rests fill the time with no gap" (
  picks: List<Piece>,
  bars: Bars,
) {
  pieces = ["4 ", "8", "16 ", "r", ".", "t", "t5", "~", "|", "*3 ", " ", "2 "]
  part = read_part(TypedPart.of(picks.map(i => pieces[i]).join("")) else "", bars).part
  spans = part.notes.map(note => (note.start, note.end()))
    + part.rests.map(rest => (rest.start, rest.start + rest.length.ticks()))
  var tick = 0
  for (start, end) in spans.sorted() {
    expect start == tick
    tick = end
  }

  expect tick == part.end()
}

type Sound = note | tied | rest
type Written = List<(Sound, Length)> where it.size <= 40

// The claims say where notes start, given their lengths. This checks that they have the right ones.
test "what's typed is read in order, however it's spaced" (written: Written, is_roomy: Bool) {
  bars = Bars { meter: :twelve_eight }
  var words = List<Text>(), notes = List<Note>(), rests = List<Rest>(), tick = 0
  var can_tie = false
  for (sound, length) in written {
    if tick % bars.meter.bar_ticks() + length.ticks() > bars.meter.bar_ticks() { continue }
    word = "{length.value.per_whole}{".".repeat(length.dots.count)}{length.tuplet.suffix}"
    if sound is :rest {
      words.push("r{word}")
      rests.push(Rest { start: tick, length })
    } else if sound is :tied and can_tie {
      words.push("~{word}")
      notes[notes.size - 1].lengths.push(length)
    } else {
      words.push(word)
      notes.push(Note { start: tick, lengths: [length] })
    }

    can_tie = sound is not :rest
    tick += length.ticks()
  }

  typed = TypedPart.of(words.join(if is_roomy { " \n\t" } else { " " })) else panic("too long")
  expect read_part(typed, bars) == Reading { part: Part(typed, notes, rests), mistake: none }
}

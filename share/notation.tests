import ./rhythm { whole_note }

// Reads a part in 4/4, which has to be right.
pub fn part_of(typed: Str) -> Part {
  reading = read_part(TypedPart.of(typed) else panic("too long"), Bars {})
  expect reading.mistake is none
  reading.part
}

fn places(typed: Str) -> List<Text> { part_of(typed).notes.map(note => Bars {}.place(note.start)) }

fn mistake_in(typed: TypedPart) -> Text { read_part(typed, Bars { first: 12 }).mistake else "" }

test "each note starts where the lengths before it end" {
  expect places("4. 8 8t*3 r4 |\n2~8 8") == [
    "bar 1, beat 1", "bar 1, beat 2½", "bar 1, beat 3", "bar 1, beat 3⅓", "bar 1, beat 3⅔",
    "bar 2, beat 1", "bar 2, beat 3½",
  ]
  expect places("") == [] and places("r1*2 4..") == ["bar 3, beat 1"]
}

test "a tie makes one note, even across a bar line" {
  part = part_of("2 2~|1~|4 4")
  expect part.notes.map(note => note.lengths.size) == [1, 3, 1]
  expect part.end() == 2 * whole_note + whole_note / 2
}

test "a mistake says where it is" {
  expect mistake_in("1 | 4 3") == "“3” in bar 13 isn't a note length."
  expect mistake_in("4 4 8 | 1") == "Bar 12 has 2½ of its 4 beats."
  expect mistake_in("2. 2").starts_with("The length at bar 12, beat 4 runs over the bar line.")
  expect mistake_in("4 r4 ~ 4") == "The tie at bar 12, beat 3 needs a note before it."
  expect mistake_in("4~r4") == "The tie at bar 12, beat 2 leads to a rest."
  expect mistake_in("4~") == "The last tie needs a note after it."
  expect mistake_in(each("4...", "8t4", "4*0", "4*-1", "4*", "r", "é")).ends_with("a note length.")
}

test "a part has to be short" {
  expect mistake_in("1*64") == "" and mistake_in("16*400") == ""
  expect mistake_in("1*65") == "A part can have up to 64 bars."
  expect mistake_in("16*99999999999") == "A part can have up to 400 notes."
  expect mistake_in("r16*401") == "A part can have up to 400 rests."
}

test "any length is read back from how it's written" (length: Length) {
  dots = ".".repeat(length.dots.count)
  expect read_length("{length.value.per_whole}{dots}{length.tuplet.suffix}") == length
}

type Piece = Int where 0 <= it < 12

test "whatever is typed, the notes and rests fill the time with no gap" (
  picks: List<Piece>,
  bars: Bars,
) {
  pieces = ["4 ", "8", "16 ", "r", ".", "t", "t5", "~", "|", "*3 ", " ", "2 "]
  part = read_part(TypedPart.of(picks.map(i => pieces[i]).join("")) else "", bars).part
  spans = part.notes.map(note => (note.start, note.end()))
    + part.rests.map(rest => (rest.start, rest.start + rest.length.ticks()))
  var tick = 0
  for (start, end) in spans.sorted() {
    expect start == tick
    tick = end
  }

  expect tick == part.end()
}

type Sound = note | tied | rest
type Written = List<(Sound, Length)> where it.size <= 40

// The claims say where notes start, given their lengths. This checks that they have the right ones.
test "what's typed is read in order, however it's spaced" (written: Written, is_roomy: Bool) {
  bars = Bars { meter: :twelve_eight }
  var words = List<Text>(), notes = List<Note>(), rests = List<Rest>(), tick = 0
  var can_tie = false
  for (sound, length) in written {
    if tick % bars.meter.bar_ticks() + length.ticks() > bars.meter.bar_ticks() { continue }
    word = "{length.value.per_whole}{".".repeat(length.dots.count)}{length.tuplet.suffix}"
    if sound is :rest {
      words.push("r{word}")
      rests.push(Rest { start: tick, length })
    } else if sound is :tied and can_tie {
      words.push("~{word}")
      notes[notes.size - 1].lengths.push(length)
    } else {
      words.push(word)
      notes.push(Note { start: tick, lengths: [length] })
    }

    can_tie = sound is not :rest
    tick += length.ticks()
  }

  typed = TypedPart.of(words.join(if is_roomy { " \n\t" } else { " " })) else panic("too long")
  expect read_part(typed, bars) == Reading { part: Part(typed, notes, rests, []), mistake: none }
}

// Each repeat as the beats at which it starts, has its first ending and ends.
fn repeats_in(typed: Str) -> List<(Int, Int?, Int)> {
  beat = whole_note / 4
  part_of(typed).repeats
    .map(it => (it.start / beat, it.first_ending.map(at => at / beat), it.end / beat))
}

test "a sign takes no time, may stand inside a bar, and needs no spaces round its bar line" {
  expect repeats_in(each("4*4 :|", "|: 4*4 :|", "|:4*4:|", "| |: 4*4 | :| |")) == [(0, none, 4)]
  expect repeats_in(each("4 |: 2 :|: 4 | r1 :| 1", "4|:2:||:4|r1:|1"))
    == [(1, none, 3), (3, none, 8)]
  expect repeats_in(each("1 [1 1 :| [2 4 |: 4 :|", "1|[1 1:||[2 4|:4:|"))
    == [(0, 4, 8), (9, none, 10)]
  expect part_of("4 |: 2 [1 4 :| [2 1").notes == part_of("4 2 4 1").notes
}

test "a repeat that's unclosed, inside another or empty is refused, with its bar" {
  expect mistake_in(each("1 |: 4*4", "1 |: 1 [1 1", "1 :|:"))
    == "The repeat from bar 13 needs a :| to close it."
  expect mistake_in(each("|: 4*4 |: 4*4 :|", "2 [1 2 |: 1 :|"))
    == "The |: in bar 13 is inside another repeat."
  expect mistake_in(each("4*4 |: :|", "1 |: [1 1 :| [2 1")) == "The repeat in bar 13 is empty."
  expect mistake_in(":| 1") == "The repeat in bar 12 is empty."
  expect mistake_in("1 [1 :| [2 1") == "The first ending in bar 13 is empty."
  expect mistake_in(each("1 [1 1 :| [2", "1 [1 1 :| [2 |: 1 :|"))
    == "The second ending in bar 14 is empty."
}

test "a sign that's out of place, or has a tie across it, is refused, with its bar" {
  expect mistake_in("4*4 :| 4*4 :|").starts_with("The :| in bar 13 needs a |: before it.")
  expect mistake_in("1 :| 1 [1 1 :| [2 1").starts_with("The [1 in bar 14 needs a |: before it.")
  expect mistake_in("1 [1 1 [1 1 :| [2 1") == "The [1 in bar 14 is inside a first ending."
  expect mistake_in(
    each("4*4 [1 4*4 :| 4*4", "1 [1 1 :|", "1 [1 1 :|: [2 1 :|", "1 [1 1 :| r4 [2 4")
  ) == "The :| in bar 13 closes a first ending, so [2 has to come next."
  expect mistake_in(each("4*4 [2 4*4", "1 :| [2 1", "2 [1 2 :| [2 [2 1"))
    == "The [2 in bar 13 has to follow a first ending's :|."
  expect mistake_in(each("2 2~ |: 2 2 :|", "2 2 |: ~2 2 :|"))
    == "The tie at bar 13, beat 1 can't cross a |: sign."
  expect mistake_in(each("2~ :| 2", "2 :| ~2", "2~ [1 2 :| [2 1", "4 [1 4 :| [2 ~2"))
    .starts_with("The tie at bar 12, beat 3 can't cross")
  expect mistake_in(each("1 : |", "| : 1", "1 [3 1", "1 [ 1", "1 [14")).ends_with("a note length.")
}

test "the limits count what's written" {
  expect mistake_in(each("|: 1*64 :|", "|: 16*400 :|")) == ""
  expect mistake_in("|: 1*64 :| 1") == "A part can have up to 64 bars."
}

// The grammar of repeat signs, with n for some music.
fn is_well_formed(words: [Str]) -> Bool {
  var text = words.join("").replace("4", "n")
  while text.contains("nn") { text = text.replace("nn", "n") }
  if text.starts_with("n:|") or text.starts_with("n[1") { text = "|:{text}" }
  text.replace("|:n[1n:|[2n", "n").replace("|:n:|", "n").replace("n", "").is_empty()
}

test "just the runs of signs that the grammar allows are accepted" {
  var runs: List<List<Str>> = [[]]
  for _ in 0..6 {
    runs = runs.flat_map(run => ["4", "|:", ":|", "[1", "[2"].map(word => run + [word]))
    for run in runs {
      typed = TypedPart.of(run.join(" ")) else panic("too long")
      expect (mistake_in(typed) == "") == is_well_formed(run)
    }
  }
}

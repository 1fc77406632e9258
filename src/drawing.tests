// Reads back where things are drawn, against the places of the notes that they belong to.
import test_tabs { BrowserTab, css }
import server/scenarios
import ../share/bowing { TypedPart }
import ../share/notation
import ../share/rhythm { Bars, Meter }
import ../share/score { Passage, beat }
import ../share/seats { Seat }
import ../share/span { Span }
import ./ensemble { accept_oldest, duet, gathered, is_down_bow, note, slur_from, type_in }
import ./main { play }
import ./passages
import ./pieces { Details }

with scenarios, test_tabs

// The numbers in an attribute, such as a path's.
fn numbers(tab: BrowserTab, selector: Str, attribute: Str) -> List<F64> {
  var text = tab.attribute(css(selector), attribute) else panic("it isn't drawn")
  for letter in ["M", "L", "V", "H", "v", "h", "c", "z"] { text = text.replace(letter, " ") }
  text.words().list().filter_map(word => word.to_float())
}

// A note's target is 24 wide, with the note in its middle.
fn x_of(tab: BrowserTab, beats: Int) -> F64 {
  numbers(tab, "#note-first_violin-{beats * beat} rect", "x")[0] + 12.0
}

fn is_near(a: F64, b: F64) -> Bool { (a - b).abs() < 0.2 }

test "a slur, its reversed strokes, a passage and a clash are each drawn at their own notes" {
  play(() => {
    four = gathered()
    id = four.add_piece(["4*12", "4*12", "4*12", "r1 4 r2. | 1"])
    four.mark(id, 2, 2, [:first_violin, :cello])
    tab = four.ann.open_tab("/pieces/{id}")
    slur_from(tab, :first_violin, 1)
    tab.click(note(:first_violin, 6))
    tab.click("Down-bow")

    slur = numbers(tab, ".slur", "d")
    expect is_near(slur[0], x_of(tab, 1)) and is_near(slur[0] + slur[6], x_of(tab, 2))

    // The mark keeps beat 6 as it was, so beats 2 to 5 are reversed.
    (left, width) =
      (numbers(tab, ".staff .ribbon", "x")[0], numbers(tab, ".staff .ribbon", "width")[0])
    expect is_near(left, x_of(tab, 2) - 12.0) and is_near(left + width, x_of(tab, 5) + 12.0)

    band = ".passage rect:last-of-type"
    (from, to) =
      (numbers(tab, band, "x")[0], numbers(tab, band, "x")[0] + numbers(tab, band, "width")[0])
    expect x_of(tab, 3) < from < x_of(tab, 4) and x_of(tab, 7) < to < x_of(tab, 8)

    // Staves are 84 apart. The line runs from ring to ring, past the two staves between them.
    expect numbers(tab, band, "y") == [3.0 * 84.0 + 1.0]
    line = numbers(tab, ".link-line", "d")
    expect is_near(line[0], x_of(tab, 4) - 7.0) and (line[1], line[6]) == (21.0, 3.0 * 84.0 + 7.0)
  })
}

test "repeat signs and endings are drawn between their notes, in the score, my part and the preview" {
  view_name = each("Score", "My part", "Edit my notes")
  play(() => {
    four = gathered()
    tab = four.ann.open_tab("/pieces/{four.add_piece(["4 |: 4*3 [1 4*2 :| [2 4*2", "4*8"])}")
    tab.click(view_name)
    expect x_of(tab, 0) < numbers(tab, ".repeat-start", "d")[0] < x_of(tab, 1)
    expect x_of(tab, 5) < numbers(tab, ".repeat-end", "d")[0] < x_of(tab, 6)
    expect tab.texts(css(".first_violin .ending")) == ["1.", "2."]
      and tab.count(css(".ending")) == 2

    first = numbers(tab, ".repeat-end + .ending path", "d")
    second = numbers(tab, ".ending + .ending path", "d")
    expect x_of(tab, 3) < first[0] < x_of(tab, 4)
    expect x_of(tab, 5) < first[3] < second[0] < x_of(tab, 6) and x_of(tab, 7) < second[3]
  })
}

// The first violin's signs on each of these beats, such as "d" or "d1u2".
fn signs_on(tab: BrowserTab, beats: [Int]) -> List<Text> {
  var signs = List.filled(beats.size, Text(""))
  for i, at in beats {
    for row in [">", ".first-time", ".second-time"] {
      sign = "#note-first_violin-{at * beat} {row} .sign"
      if tab.count(css(sign)) == 0 { continue }
      signs[i] += if is_down_bow(tab, sign) { "d" } else { "u" }
      signs[i] += tab.texts(css("{sign} + .time")).join("")
    }
  }

  signs
}

test "a note whose two times differ shows both, and so does one whose slur holds only once" {
  play(() => {
    four = gathered()
    tab = four.ann.open_tab("/pieces/{four.add_piece(["4 |: 4*3 :| 4"])}")
    expect signs_on(tab, [0, 1, 2, 3, 4]) == ["d", "u1d2", "d1u2", "u1d2", "u"]
    expect tab.attribute(note(:first_violin, 1), "aria-label")
      == "Violin I, bar 1, beat 2: first time up-bow; second time down-bow"
    expect tab.is_visible("First time") and tab.is_visible("Second time")

    slur_from(tab, :first_violin, 0)
    slur_from(tab, :first_violin, 2)
    tab.click("Put it in my part")
    expect signs_on(tab, [0, 1, 2, 3, 4]) == ["d", "d1d2", "u", "", "d"]
  })
}

test "a reversal, a clash and an agreement are each drawn on their own time" {
  play(() => {
    four = gathered()
    id = duet(four, "4*8 :|", "4*8 :|", 1)
    tab = four.ann.open_tab("/pieces/{id}")
    slur_from(tab, :first_violin, 6)
    expect tab.count(css(".first-time .reversed")) == 1
      and tab.count(css(".second-time .reversed")) == 7
    expect tab.count(css(".second-time .ring.is-new_clash")) == 8 and tab.count(css(".ring")) == 8
    expect tab.attribute(note(:first_violin, 0), "aria-label")
      == "Violin I, bar 1, beat 1: first time down-bow; second time up-bow, reversed, would clash with Violin II"

    // The upper ribbon has only the last note, and the lower one has the other seven.
    for (y, from, to) in [(-20, 7, 7), (3, 0, 6)] {
      ribbon = ".ribbon[y='{y}']"
      (left, width) = (numbers(tab, ribbon, "x")[0], numbers(tab, ribbon, "width")[0])
      expect is_near(left, x_of(tab, from) - 12.0) and is_near(left + width, x_of(tab, to) + 12.0)
    }

    tab.click("Propose")
    _ = accept_oldest(four.bo, id)
    tab.reload()
    expect tab.count(css(".second-time .ring.is-agreed")) == 8 and tab.count(css(".ring")) == 8
  })
}

test "a clash's line runs between the rings of its own time" {
  // The staves are at 24 and 132, and a first time's sign is 23 above the usual place.
  (second_violin, ends) = each<(TypedPart, (F64, F64))>(
    ("4 4", (22.0, 139.0)),
    ("4 4 r4 :|", (22.0, 116.0)),
    ("r4 4 4 :|", (45.0, 139.0)),
  )

  play(() => {
    four = gathered()
    tab = four.ann.open_tab("/pieces/{duet(four, "r4 4 r4 :|", second_violin, 1)}")
    line = numbers(tab, ".link-line", "d")
    expect (line[1], line[6]) == ends
  })
}

// ## Passages

// Where a passage's bracket, tint and name are, on the line that `line` selects. Each gives a left
// edge, and the first two a right edge.
fn passage_edges(tab: BrowserTab, line: Str) -> (List<F64>, List<F64>) {
  (bracket, tint) = (numbers(tab, "{line} .passage path", "d"), "{line} .passage rect:last-of-type")
  left = numbers(tab, tint, "x")[0]
  lefts = [bracket[0], left, numbers(tab, "{line} .passage text", "x")[0]]
  (lefts, [bracket[3], left + numbers(tab, tint, "width")[0]])
}

// Bar lines are counted from 1, on each line.
fn bar_line(tab: BrowserTab, line: Str, number: Int) -> F64 {
  numbers(tab, "{line} .bars path:nth-of-type({number})", "d")[0]
}

test "a passage that lies within a long note is drawn in its own bar, after that note" {
  (others, view_name) = each<(TypedPart, Text)>(("4*8", "My part"), ("1 1", "Score"))
  play(() => {
    four = gathered()
    id = four.add_piece([others, others, others, "1 1"])
    run = Span {
      name: "Run",
      first_bar: 1,
      first_beat: 2,
      last_bar: 1,
      last_beat: 4,
      seats: Seat.all,
    }

    four.ann.send(Server.passages.add(id, run))
    tab = four.di.open_tab("/pieces/{id}")
    tab.click(view_name)

    (lefts, rights) = passage_edges(tab, ".line")
    after_note = numbers(tab, "#note-cello-0 rect", "x")[0] + 24.0
    expect lefts.all(left => left >= after_note and rights.all(right => left < right))
    expect rights.all(right => right <= bar_line(tab, ".line", 2) + 0.01)
  })
}

const lengths: List<Text> = ["1.", "1", "2", "4.", "4", "8..", "16", "4t", "r2", "2~8"]

type LengthNumber = Int where 0 <= it < 10
type BeatNumber = Int where 0 <= it < 16

// It leaves out a length that would run over a bar line, which the server refuses.
fn typed_from(chosen: [LengthNumber], meter: Meter) -> TypedPart {
  var typed: TypedPart = ""
  for number in chosen {
    longer = TypedPart.of("{typed} {lengths[number]}") else panic("it's short")
    if notation.read_part(longer, Bars { meter }).mistake is none { typed = longer }
  }

  typed
}

test "any passage is drawn within its own bars, and takes in just the notes that start in it" (
  meter: Meter,
  parts: [[LengthNumber; 12]; 2],
  beats: (BeatNumber, BeatNumber),
  is_solo: Bool,
  is_narrow: Bool,
) {
  (start, end) =
    (min(beats.0, beats.1) * meter.beat_ticks(), (max(beats.0, beats.1) + 1) * meter.beat_ticks())
  passage = Passage { id: "", name: "Run", start, end, seats: Seat.all }
  play(() => {
    four = gathered()
    id = four.ann.send(Server.pieces.add(four.id, Details { title: "Haydn", meter }))
    type_in(four.ann, id, typed_from(parts[0], meter))
    type_in(four.bo, id, "8")  // No score is drawn until somebody has a note.
    type_in(four.di, id, typed_from(parts[1], meter))
    four.ann.send(Server.passages.add(id, Span.of(passage, Bars { meter })))
    tab = four.di.open_tab("/pieces/{id}")
    if is_narrow { tab.resize(390, 800) }
    if is_solo { tab.click("My part") }

    score = four.score(id)
    (first_bar, last_bar) = (start / meter.bar_ticks(), (end - 1) / meter.bar_ticks())
    var bar = 0, lines_with_it = 0
    while bar <= last_bar {
      line = "[aria-label='From bar {bar + 1}']"
      (line_start, line_end) = (bar, bar + tab.count(css("{line} .bars text")))
      expect line_end > line_start
      bar = line_end
      if line_end <= first_bar { continue }

      lines_with_it += 1
      (lefts, rights) = passage_edges(tab, line)
      (from, until) = (max(first_bar - line_start, 0), min(last_bar + 1, line_end) - line_start)
      expect lefts.all(x => bar_line(tab, line, from + 1) <= x < bar_line(tab, line, from + 2))
      expect rights.all(x => x <= bar_line(tab, line, until + 1) + 0.01)
      expect rights.all(right => lefts.all(left => right - left > 10.0))
      for seat in Seat.all {
        for drawn in score.part(seat).notes {
          target = "{line} #note-{seat.name}-{drawn.start} rect"
          if tab.count(css(target)) == 0 { continue }
          x = numbers(tab, target, "x")[0] + 12.0
          expect rights.all(
            right => lefts.all(left => (left < x < right) == (start <= drawn.start < end))
          )
        }
      }
    }

    expect tab.count(css(".passage")) == lines_with_it
  })
}

// ## Tuplets

test "a triplet that begins with a dotted note has one bracket" {
  (typed, brackets) = each<(TypedPart, Int)>(
    ("8.t 16t 8t 8.t 16t 8t 2", 2),
    ("4.t 8t 4t 2", 1),
    ("16t*6 8t*3 4t 8t 4", 4),
  )

  play(() => {
    four = gathered()
    tab = four.ann.open_tab("/pieces/{four.add_piece([typed])}")
    expect tab.texts(css(".tuplet")) == List.filled(brackets, Text("3"))
  })
}

// A part with a note at each of these ticks.
pub fn part_at(starts: [Int], bows: [Bow]) -> Part {
  var notes = List<Note>()
  for i, start in starts {
    bow = bows.get(i) else :alternating
    notes.push(Note { start, lengths: [Length { value: :quarter }], bow })
  }

  Part("", notes, [], [])
}

// Such as "dudu".
pub fn directions(part: Part) -> Text {
  part.played().map(note => note.direction.name.first_bytes(1)).join("")
}

const six = [0, 1, 2, 3, 4, 5]

test "strokes alternate, unless a slur joins them or a mark sets them" {
  expect directions(Part {}) == ""
  expect directions(part_at(six, [])) == "dududu"
  expect directions(part_at(six, [:alternating, :slurred])) == "ddudud"
  expect directions(part_at(six, [:alternating, :slurred, :slurred])) == "dddudu"
  expect directions(part_at(six, [:marked(:up), :slurred, :marked(:up)])) == "uuudud"
}

test "a stroke runs from the note that starts a slur to the last that's under it" {
  part = part_at(six, [:alternating, :marked(:down), :slurred, :slurred])
  expect part.stroke_around(each(1, 2, 3)) == (1, 3)
  expect part.stroke_around(0) == (0, 0) and part.stroke_around(5) == (5, 5)
}

test "a part can't be read back with two notes at one moment, or with a slur onto its first" {
  saved = json.encode(part_at([0, 7], [:marked(:up), :slurred]))
  expect json.try_decode<Part>(saved) is not none
  expect json.try_decode<Part>(saved.replace("7", "0")) is none
  expect json.try_decode<Part>(json.encode(part_at([0], [])).replace("alternating", "slurred"))
    is none
}

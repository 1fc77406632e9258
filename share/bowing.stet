// A player's part, and which way the bow moves on each of its notes.
import bytes { Bytes }
import json { Json }
import ./repeats { Repeat, Time, Turn, are_in_order, enters_second_ending, order_of_playing }
import ./rhythm { Length, max_notes }

pub type Direction = down | up

pub fn Direction.opposite(self) -> Direction {
  if self is :down { :up } else { :down }
}

// What's written on a note. A slurred note goes on with the stroke before it, so it can't also have
// a mark.
pub type Bow = alternating | slurred | marked(Direction)

// Tied lengths make one note, since the bow can't change between them.
pub data Note { start: Int, lengths: List<Length>, bow: Bow = :alternating }
pub data Rest { start: Int, length: Length }

pub type TypedPart = Text where it.size <= 8_000, "That's too long. Type in a shorter excerpt."

// `typed` is what the player entered, from which the notes, the rests and the repeats were read.
pub type Part {
  pub readonly typed: TypedPart = "",
  pub readonly notes: List<Note> = [],
  pub readonly rests: List<Rest> = [],
  pub readonly repeats: List<Repeat> = [],
}
  // A note is known by its start, so no two may have the same one.
  claim every i in 1..@notes.size { @notes[i - 1].start < @notes[i].start }
  // The first note has no stroke to go on with.
  claim @notes.first()?.bow != :slurred
  claim @notes.size <= max_notes
  claim are_in_order(@repeats)
  claim has_no_slur_into_second_ending(@notes, @repeats)

pub fn has_no_slur_into_second_ending(notes: [Note], repeats: [Repeat]) -> Bool {
  every i in 1..notes.size {
    notes[i].bow is not :slurred
      or not enters_second_ending(repeats, notes[i - 1].start, notes[i].start)
  }
}

pub Part is Bytes<bytes.InStore>
pub Part is Json

pub const empty_part = Part {}

pub fn Part.new(
  take typed: TypedPart,
  take notes: List<Note>,
  take rests: List<Rest>,
  take repeats: List<Repeat>,
) -> Part {
  proved require every i in 1..notes.size { notes[i - 1].start < notes[i].start }
  proved require notes.first()?.bow != :slurred
  proved require notes.size <= max_notes
  proved require are_in_order(repeats) and has_no_slur_into_second_ending(notes, repeats)

  Part { typed, notes, rests, repeats }
}

// Whether there's a note at `index` that may be slurred to the one before it.
pub fn Part.can_slur_onto(self, index: Int) -> Bool {
  claim result
    == (index >= 1 and index < @notes.size and every repeat in @repeats {
      repeat.first_ending is none
        or repeat.end <= @notes[index - 1].start
        or @notes[index].start < repeat.end
    })

  0 < index < @notes.size
    and not enters_second_ending(@repeats, @notes[index - 1].start, @notes[index].start)
}

pub fn Part.set_bow(edit self, index: Int, bow: Bow) {
  require bow is not :slurred or @can_slur_onto(index)

  @notes[index].bow = bow
}

pub fn Note.end(self) -> Int { @start + @lengths.sum(length => length.ticks()) }

pub fn Part.end(self) -> Int {
  last_rest = @rests.last().map(rest => rest.start + rest.length.ticks())
  max(@notes.last()?.end() else 0, last_rest else 0)
}

pub fn Part.index_at(self, start: Int) -> Int? { @notes.find_where(note => note.start == start) }

pub fn Part.turns(self) -> List<Turn> { order_of_playing(@starts(), @repeats) }

// How a note is bowed straight after another. A slur only holds after the note that it comes from.
pub fn Part.bow_after(self, previous: Turn?, turn: Turn) -> Bow {
  bow = @notes[turn.index].bow
  if bow is :slurred and previous?.index != turn.index - 1 { :alternating } else { bow }
}

// A note as it's played on one time. `start` is where it's written.
pub data Played { start: Int, time: Time, direction: Direction }

// Follows the bow through the part, in the order of playing. A rest doesn't change whose turn it
// is.
pub fn Part.played(self) -> List<Played> {
  spec order = @turns()
  claim result.size == order.size
  claim every i, turn in order {
    result[i].start == @notes[turn.index].start and result[i].time == turn.time
  }

  claim every i, turn in order {
    match @notes[turn.index].bow {
      :marked(direction) => result[i].direction == direction
      _ if i == 0 => result[i].direction == :down
      :slurred if order[i - 1].index == turn.index - 1 =>
        result[i].direction == result[i - 1].direction
      else => result[i].direction != result[i - 1].direction
    }
  }

  turns = @turns()
  var played = List<Played>()
  for i, turn in turns {
    direction = @bow_after(turns.get(i - 1), turn).after(played.last()?.direction)
    played.push(Played { start: @notes[turn.index].start, time: turn.time, direction })
  }

  played
}

// The direction of a note with this bowing, given that of the note before it.
pub fn Bow.after(self, previous: Direction?) -> Direction {
  match self {
    :marked(direction) => direction
    :slurred => previous else :down
    :alternating => previous?.opposite() else :down
  }
}

// The first and the last note of the stroke that a note is in, as it's written.
pub fn Part.stroke_around(self, index: Int) -> (Int, Int) {
  var first = index, last = index
  while first > 0 and @notes[first].bow is :slurred { first -= 1 }
  while @notes.get(last + 1)?.bow == :slurred { last += 1 }
  (first, last)
}

pub fn Part.starts(self) -> List<Int> { @notes.map(note => note.start) }

pub fn Part.has_mark(self, start: Int, direction: Direction) -> Bool {
  @notes.any(note => note.start == start and note.bow == :marked(direction))
}

// A slur joins the note at `from` to the next one, which is at `to`.
pub fn Part.has_slur(self, from: Int, to: Int) -> Bool {
  any i in 1..@notes.size {
    @notes[i - 1].start == from and @notes[i].start == to and @notes[i].bow is :slurred
  }
}

// The two parts differ only in their slurs and marks.
pub spec fn has_same_rhythm(before: Part, after: Part) -> Bool {
  after.typed == before.typed
    and after.rests == before.rests
    and after.repeats == before.repeats
    and after.notes.size == before.notes.size
    and every i, note in before.notes { after.notes[i] == Note { ..note, bow: after.notes[i].bow } }
}

pub proof fn starts_rise(part: Part) {
  claim every i, note in part.notes {
    every j in 0..i { part.notes[j].start < note.start }
  }
}

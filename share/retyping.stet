// What retyping a part does to the score, and what it takes away. The typing screen shows this
// before the save, and the server then saves it.
import ./bowing { Direction, Part, has_same_rhythm, starts_rise }
import ./repeats { enters_second_ending }
import ./score { Difference, Score }
import ./seats { Seat }

// The score with one part's new lengths, and the bowings and agreements that still fit.
pub fn retyped(score: Score, seat: Seat, typed: Part) -> Score {
  var after = copy score
  after.parts[Int(seat)] = with_kept_bowings(typed, score.part(seat))
  after.drop_ended_agreements()
  after
}

// Gives a retyped part the bowings of the notes that still start where they did, and no others. A
// slur is only kept if it joins the same two notes, and doesn't lead into a second ending.
pub fn with_kept_bowings(typed: Part, earlier: Part) -> Part {
  claim has_same_rhythm(typed, result)
  claim every note in result.notes {
    every direction: Direction {
      (note.bow == :marked(direction)) == earlier.has_mark(note.start, direction)
    }
  }

  claim every i in 1..result.notes.size {
    (from, to) = (typed.notes[i - 1].start, typed.notes[i].start)
    (result.notes[i].bow is :slurred)
      == (earlier.has_slur(from, to) and not enters_second_ending(typed.repeats, from, to))
  }

  // Typing the same lengths and repeats another way loses nothing, and turns no stroke round.
  claim if typed.starts() == earlier.starts() and typed.repeats == earlier.repeats {
    result.played() == earlier.played()
      and every i, note in earlier.notes { result.notes[i].bow == note.bow }
  }

  proof starts_rise(earlier)
  var part = copy typed
  for i, note in typed.notes {
    part.set_bow(i, :alternating)
    j = earlier.index_at(note.start) else continue
    bow = earlier.notes[j].bow
    has_same_neighbor = i > 0 and j > 0 and typed.notes[i - 1].start == earlier.notes[j - 1].start
    if bow is not :slurred or (has_same_neighbor and typed.can_slur_onto(i)) {
      part.set_bow(i, bow)
    }
  }

  prove if typed.starts() == earlier.starts() and typed.repeats == earlier.repeats {
    part.played() == earlier.played()
  } by {
    prove every i, note in earlier.notes { typed.notes[i].start == note.start }
    prove every i, note in earlier.notes { part.notes[i].bow == note.bow }
    same_bows_same_strokes(part, earlier)
  }

  part
}

proof fn same_bows_same_strokes(a: Part, b: Part) {
  require a.notes.size == b.notes.size and a.repeats == b.repeats
  require every i, note in a.notes {
    note.start == b.notes[i].start and note.bow == b.notes[i].bow
  }

  claim a.played() == b.played()

  prove a.starts() == b.starts()
  prove every i in 0..a.turns().size { a.played()[i].direction == b.played()[i].direction }
}

// ## What it takes away

// What's written on one note: a slur to it from the note before, or a mark.
pub type Bowing = slur(from: Int, to: Int) | mark(start: Int, direction: Direction)

// The slurs and marks that a retyping takes off, in the order that they're written.
pub fn lost_bowings(before: Part, after: Part) -> List<Bowing> {
  claim every from: Int {
    every to: Int {
      result.has(:slur(from, to)) == (before.has_slur(from, to) and not after.has_slur(from, to))
    }
  }

  claim every start: Int {
    every direction: Direction {
      result.has(:mark(start, direction))
        == (before.has_mark(start, direction) and not after.has_mark(start, direction))
    }
  }

  kept = Set.of(bowings_in(after))
  bowings_in(before).filter(it => not kept.has(it))
}

fn bowings_in(part: Part) -> List<Bowing> {
  claim every it: Bowing {
    result.has(it) == any i in 0..part.notes.size { bowing_at(part, i) == it }
  }

  var bowings = List<Bowing>()
  for i in 0..part.notes.size {
    if bowing_at(part, i) is some(bowing) { bowings.push(bowing) }
  }

  bowings
}

fn bowing_at(part: Part, index: Int) -> Bowing? {
  note = part.notes[index]
  match note.bow {
    :alternating => none
    :slurred => :slur(part.notes[index - 1].start, note.start)
    :marked(direction) => :mark(note.start, direction)
  }
}

// The agreements that a retyping ends, whether or not a passage covers them.
pub fn lost_agreements(before: Score, after: Score) -> List<Difference> {
  claim every place: Difference {
    result.has(place) == (before.agreed.has(place) and not after.agreed.has(place))
  }

  before.agreed.keys().filter(it => not after.agreed.has(it))
}

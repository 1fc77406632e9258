// The ways to add to a change while it's being drafted. Each is given the saved score, and acts on
// what the player sees, which is that score with the draft so far. "Match" is in matching.stet.
import ../../share/bowing { Bow, Direction, Part }
import ../../share/change { Change, Rebowing }
import ../../share/score { Difference, Score }
import ../../share/seats { Seat }
import ./drawing/picture { Spot }

fn drafted_part(draft: Change, score: Score, seat: Seat) -> Part {
  draft.rebow_part(seat, score.part(seat))
}

// Putting a note back as it's saved takes it out of the draft.
pub fn set_bow(edit draft: Change, score: Score, seat: Seat, index: Int, bow: Bow) {
  note = score.part(seat).notes[index]
  draft.rebowings.retain(it => it.seat != seat or it.start != note.start)
  if bow != note.bow {
    draft.rebowings.push(Rebowing { seat, start: note.start, bow })
  }
}

// A mark goes on the first note of its stroke. Asking for the one that's there takes it off.
pub fn toggle_mark(edit draft: Change, score: Score, spot: Spot, direction: Direction) {
  part = drafted_part(draft, score, spot.seat)
  (first, _) = part.stroke_around(part.index_at(spot.start) else return)
  bow: Bow = if part.notes[first].bow == :marked(direction) {
    :alternating
  } else {
    :marked(direction)
  }

  set_bow(edit draft, score, spot.seat, first, bow)
}

// Adds the next note to this one's stroke, and returns it.
pub fn extend_slur(edit draft: Change, score: Score, spot: Spot) -> Spot? {
  part = drafted_part(draft, score, spot.seat)
  (_, last) = part.stroke_around(try part.index_at(spot.start))
  if not part.can_slur_onto(last + 1) { return none }
  set_bow(edit draft, score, spot.seat, last + 1, :slurred)
  Spot { seat: spot.seat, start: part.notes[last + 1].start }
}

pub fn remove_slur(edit draft: Change, score: Score, spot: Spot) {
  part = drafted_part(draft, score, spot.seat)
  (first, last) = part.stroke_around(part.index_at(spot.start) else return)
  for index in first + 1..=last { set_bow(edit draft, score, spot.seat, index, :alternating) }
}

pub fn agree_to_differ(edit draft: Change, clashes: [Difference]) {
  draft.differences = Set.of(draft.differences + clashes).into_list()
}

// The ways to add to a change while it's being drafted. Each is given the saved score, and acts on
// what the player sees, which is that score with the draft so far.
import ../../share/bowing { Bow, Direction, Part }
import ../../share/change { Change, Rebowing }
import ../../share/score { Difference, Passage, Score }
import ../../share/seats { Seat }
import ./drawing/picture { Spot }

fn drafted_part(draft: Change, score: Score, seat: Seat) -> Part {
  draft.rebow_part(seat, score.part(seat))
}

// Putting a note back as it's saved takes it out of the draft.
fn set_bow(edit draft: Change, score: Score, seat: Seat, index: Int, bow: Bow) {
  note = score.part(seat).notes[index]
  draft.rebowings.retain(it => it.seat != seat or it.start != note.start)
  if bow != note.bow {
    draft.rebowings.push(Rebowing { seat, start: note.start, bow })
  }
}

// A mark goes on the first note of its stroke. Asking for the one that's there takes it off.
pub fn toggle_mark(edit draft: Change, score: Score, spot: Spot, direction: Direction) {
  part = drafted_part(draft, score, spot.seat)
  (first, _) = part.stroke_around(part.index_at(spot.start) else return)
  bow: Bow = if part.notes[first].bow == :marked(direction) {
    :alternating
  } else {
    :marked(direction)
  }

  set_bow(edit draft, score, spot.seat, first, bow)
}

// Adds the next note to this one's stroke, and returns it.
pub fn extend_slur(edit draft: Change, score: Score, spot: Spot) -> Spot? {
  part = drafted_part(draft, score, spot.seat)
  (_, last) = part.stroke_around(try part.index_at(spot.start))
  if not part.can_slur_onto(last + 1) { return none }
  set_bow(edit draft, score, spot.seat, last + 1, :slurred)
  Spot { seat: spot.seat, start: part.notes[last + 1].start }
}

pub fn remove_slur(edit draft: Change, score: Score, spot: Spot) {
  part = drafted_part(draft, score, spot.seat)
  (first, last) = part.stroke_around(part.index_at(spot.start) else return)
  for index in first + 1..=last { set_bow(edit draft, score, spot.seat, index, :alternating) }
}

pub fn agree_to_differ(edit draft: Change, clashes: [Difference]) {
  draft.differences = Set.of(draft.differences + clashes).into_list()
}

// Everyone who clashes with `model` in this passage takes the model's bowing there. A clash that
// the draft asks to keep counts as agreed.
pub fn follow(edit draft: Change, score: Score, passage: Passage, model: Seat) {
  var drafted = draft.rebow(score)
  drafted.agreed.extend(draft.trace(score).kept_clashes)
  clashes = drafted.clashes().filter(clash => passage.holds(clash) and clash.involves(model))
  for seat in Seat.all {
    if seat == model or not clashes.any(clash => clash.involves(seat)) { continue }
    for index, bow in bows_following(drafted, passage, seat, model) {
      set_bow(edit draft, score, seat, index, bow)
    }
  }
}

// The model's slurs and marks are copied where they fit, and a mark is added only where plain
// alternation would go the wrong way. A difference that's been agreed keeps its direction.
fn bows_following(score: Score, passage: Passage, seat: Seat, model: Seat) -> List<Bow> {
  (part, lead) = (score.part(seat), score.part(model))
  [own, led] =
    [part, lead].map(it => it.played().filter(note => note.time is :first)) else panic("two parts")
  var bows = List<Bow>(), previous: Direction? = none
  for i, note in part.notes {
    var bow = note.bow
    if passage.covers(seat, note.start) and lead.index_at(note.start) is some(j) {
      stroke_start = lead.notes[lead.stroke_around(j).0].start
      can_copy = lead.notes[j].bow is not :slurred
        or (part.can_slur_onto(i) and part.notes[i - 1].start >= stroke_start)
      bow = if score.agreed.has(Difference.between(seat, model, note.start)) {
        bow_going(own[i].direction, previous, note.bow)
      } else {
        bow_going(
          led[j].direction,
          previous,
          if can_copy { lead.notes[j].bow } else { :alternating },
        )
      }
    }

    previous = bow.after(previous)
    bows.push(bow)
  }

  bows
}

fn bow_going(wanted: Direction, previous: Direction?, preferred: Bow) -> Bow {
  [preferred, Bow.alternating].first_where(bow => bow.after(previous) == wanted)
    else :marked(wanted)
}

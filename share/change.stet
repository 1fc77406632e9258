// A change of bowing, and everything that follows from it. The page traces a change as it's
// drafted, and the server traces it again to decide whose consent it needs.
part proofs/change

import ./bowing { Bow, Direction, Note, Part, has_same_rhythm }
import ./repeats { Time }
import ./score { Difference, Passage, Score }
import ./seats { Seat }

// A new bowing for the note that starts at `start`.
pub data Rebowing { seat: Seat, start: Int, bow: Bow }

// `differences` are clashes that their players are asked to keep on purpose.
pub data Change { rebowings: List<Rebowing> = [], differences: List<Difference> = [] }

// A note whose slur or mark really changes. If a slur comes or goes, `slur_from` is the start of
// the note before, which is the slur's other end.
pub data Edit { seat: Seat, start: Int, was: Bow, now: Bow, slur_from: Int? = none }

// A note that's played the other way on one time, with the direction that it gets.
pub data Reversal { seat: Seat, start: Int, direction: Direction, time: Time = :first }

// What a change would do to a score. This is what a player consents to.
pub data Trace {
  edits: List<Edit>,
  reversals: List<Reversal>,
  new_clashes: List<Difference>,   // These become agreed differences if the change is adopted.
  kept_clashes: List<Difference>,  // So do these, which were clashes already.
  cleared_clashes: List<Difference>,
  asked: List<Seat>,
}

pub fn Trace.is_empty(self) -> Bool { @edits.is_empty() and @kept_clashes.is_empty() }

pub fn Trace.agreements(self) -> List<Difference> {
  claim every place: Difference {
    result.has(place) == (@new_clashes.has(place) or @kept_clashes.has(place))
  }

  @new_clashes + @kept_clashes
}

// The change that was traced, without anything in it that had no effect. It's proved to have the
// same trace, in proofs/change.stet.
pub fn Trace.as_change(self) -> Change {
  Change {
    rebowings: @edits.map(it => Rebowing { seat: it.seat, start: it.start, bow: it.now }),
    differences: @kept_clashes,
  }
}

pub fn Change.rebow_part(self, seat: Seat, part: Part) -> Part {
  // A bowing never alters the rhythm.
  claim has_same_rhythm(part, result)

  // Each note gets the first bowing that names it, and the other notes are left alone. A slur onto
  // the first note, or into a second ending, is ignored.
  claim every i, note in part.notes {
    match @rebowings.first_where(it => it.seat == seat and it.start == note.start) {
      some(it) if it.bow is not :slurred or part.can_slur_onto(i) => result.notes[i].bow == it.bow
      else => result.notes[i].bow == note.bow
    }
  }

  own = @rebowings.filter(it => it.seat == seat)
  notes = List.filled_by(part.notes.size, i => {
    note = part.notes[i]
    bow = own.first_where(it => it.start == note.start)?.bow else note.bow
    Note { ..note, bow: if bow is :slurred and not part.can_slur_onto(i) { note.bow } else { bow } }
  })

  Part(part.typed, notes, part.rests, part.repeats)
}

// The score with the new slurs and marks, before any agreement has been made or ended.
pub fn Change.rebow(self, score: Score) -> Score {
  claim every seat: Seat { result.part(seat) == @rebow_part(seat, score.part(seat)) }
  claim result.passages == score.passages and identical(result.agreed, score.agreed)

  var rebowed = copy score
  for seat in Seat.all {
    rebowed.parts[Int(seat)] = @rebow_part(seat, score.part(seat))
  }

  rebowed
}

pub fn Change.trace(self, before: Score) -> Trace {
  spec rebowed = @rebow(before)

  // It lists each note whose slur or mark changes, and no other.
  claim every it: Edit {
    result.edits.has(it) == is_edit(it, before.part(it.seat), rebowed.part(it.seat))
  }

  // It lists each note whose direction changes, on either time and however far off, and no other.
  claim every it: Reversal {
    result.reversals.has(it) == is_reversal(it, before.part(it.seat), rebowed.part(it.seat))
  }

  claim every place: Difference {
    result.new_clashes.has(place)
      == (rebowed.clashes().has(place) and not before.clashes().has(place))
  }

  // It keeps an old clash only if the change asks for that, and it would still be a clash.
  claim every place: Difference {
    result.kept_clashes.has(place)
      == (@differences.has(place) and before.clashes().has(place) and rebowed.clashes().has(place))
  }

  claim every place: Difference {
    result.cleared_clashes.has(place)
      == (before.clashes().has(place) and not rebowed.clashes().has(place))
  }

  // It asks whoever's part it changes, both players of each difference that it would agree, and
  // everyone who has a note in a passage where it reverses a stroke. It asks nobody else.
  claim every seat: Seat {
    result.asked.has(seat)
      == (rebowed.part(seat) != before.part(seat)
        or is_party_to(seat, result.agreements())
        or shares_a_reversal(seat, result.reversals, before))
  }

  after = @rebow(before)
  (clashes_before, clashes_after) = (before.clashes(), after.clashes())
  (had, has) = (Set.of(clashes_before), Set.of(clashes_after))
  wanted = Set.of(@differences)
  trace = Trace {
    edits: edits_between(before, after),
    reversals: reversals_between(before, after),
    new_clashes: clashes_after.filter(clash => not had.has(clash)),
    kept_clashes: clashes_after.filter(clash => had.has(clash) and wanted.has(clash)),
    cleared_clashes: clashes_before.filter(clash => not has.has(clash)),
    asked: [],
  }

  Trace { ..trace, asked: trace.concerned(before) }
}

spec fn is_edit(it: Edit, before: Part, after: Part) -> Bool {
  is_slur = it.was is :slurred or it.now is :slurred
  it.was != it.now and any i, note in before.notes {
    note.start == it.start
      and note.bow == it.was
      and after.notes.get(i)?.bow == it.now
      and it.slur_from == if is_slur and i > 0 { some(before.notes[i - 1].start) } else { none }
  }
}

pub spec fn is_reversal(reversal: Reversal, before: Part, after: Part) -> Bool {
  any i, note in after.played() {
    note.start == reversal.start
      and note.time == reversal.time
      and note.direction == reversal.direction
      and before.played().get(i)?.direction != note.direction
  }
}

fn edits_between(before: Score, after: Score) -> List<Edit> {
  proved require every seat: Seat { has_same_rhythm(before.part(seat), after.part(seat)) }
  claim every it: Edit {
    result.has(it) == is_edit(it, before.part(it.seat), after.part(it.seat))
  }

  claim every seat: Seat {
    result.any(it => it.seat == seat) == (after.part(seat) != before.part(seat))
  }

  var edits = List<Edit>()
  for seat in Seat.all {
    edits.append(edits_in(seat, before.part(seat), after.part(seat)))
  }

  edits
}

fn edits_in(seat: Seat, before: Part, after: Part) -> List<Edit> {
  proved require has_same_rhythm(before, after)
  claim result.is_empty() == (after == before)
  claim every it: Edit {
    result.has(it) == (it.seat == seat and is_edit(it, before, after))
  }

  var edits = List<Edit>()
  for i, note in before.notes {
    invariant edits.is_empty() == every j in 0..i { after.notes[j].bow == before.notes[j].bow }
    invariant every it: Edit {
      edits.has(it) == any j in 0..i {
        after.notes[j].bow != before.notes[j].bow
          and it == edit_at(seat, before, j, after.notes[j].bow)
      }
    }

    now = after.notes[i].bow
    if now != note.bow { edits.push(edit_at(seat, before, i, now)) }
  }

  edits
}

fn edit_at(seat: Seat, part: Part, index: Int, now: Bow) -> Edit {
  note = part.notes[index]
  is_slur = note.bow is :slurred or now is :slurred
  slur_from = if is_slur { part.notes.get(index - 1)?.start } else { none }
  Edit { seat, start: note.start, was: note.bow, now, slur_from }
}

fn reversals_between(before: Score, after: Score) -> List<Reversal> {
  proved require every seat: Seat { has_same_rhythm(before.part(seat), after.part(seat)) }
  claim every it: Reversal {
    result.has(it) == is_reversal(it, before.part(it.seat), after.part(it.seat))
  }

  var reversals = List<Reversal>()
  for seat in Seat.all {
    reversals.append(reversals_in(seat, before.part(seat), after.part(seat)))
  }

  reversals
}

fn reversals_in(seat: Seat, before: Part, after: Part) -> List<Reversal> {
  proved require has_same_rhythm(before, after)
  claim every it: Reversal {
    result.has(it) == (it.seat == seat and is_reversal(it, before, after))
  }

  was = before.played()
  var reversals = List<Reversal>()
  for i, note in after.played() {
    if note.direction != was[i].direction {
      reversals.push(Reversal {
        seat,
        start: note.start,
        direction: note.direction,
        time: note.time,
      })
    }
  }

  reversals
}

fn Trace.concerned(self, score: Score) -> List<Seat> {
  claim every seat: Seat {
    result.has(seat)
      == (@edits_part_of(seat)
        or is_party_to(seat, @agreements())
        or shares_a_reversal(seat, @reversals, score))
  }

  Seat.all.filter(seat => {
    @edits_part_of(seat)
      or @agreements().any(difference => difference.involves(seat))
      or not @passages_affected_for(score, seat).is_empty()
  })
}

pub spec fn is_party_to(seat: Seat, differences: [Difference]) -> Bool {
  any place in differences { place.upper == seat or place.lower == seat }
}

// The player has a note in a passage where someone's stroke is reversed.
pub spec fn shares_a_reversal(seat: Seat, reversals: [Reversal], score: Score) -> Bool {
  any passage in score.passages {
    plays_in_it = any note in score.part(seat).notes { passage.covers(seat, note.start) }
    plays_in_it and any it in reversals { passage.covers(it.seat, it.start) }
  }
}

pub fn Trace.edits_part_of(self, seat: Seat) -> Bool { @edits.any(it => it.seat == seat) }

// The passages that a player has notes in, and in which someone's stroke is reversed.
pub fn Trace.passages_affected_for(self, score: Score, seat: Seat) -> List<Passage> {
  score.passages.filter(passage => {
    score.part(seat).notes.any(note => passage.covers(seat, note.start))
      and @reversals.any(reversal => passage.covers(reversal.seat, reversal.start))
  })
}

// The score once everyone who is asked has accepted.
pub fn Change.adopted(self, score: Score) -> Score {
  claim every seat: Seat { result.part(seat) == @rebow(score).part(seat) }

  // It agrees what its trace lists, and ends just the agreements whose notes it makes match.
  claim every place: Difference {
    result.agreed.has(place)
      == ((score.agreed.has(place) and result.is_opposed_at(place))
        or @trace(score).agreements().has(place))
  }

  // Nobody finds a clash afterward that wasn't there before.
  claim every place in result.clashes() { score.clashes().has(place) }

  // A clash is never hidden unless the change asked to keep it. It stays, or the bows now match.
  claim every place in score.clashes() {
    result.clashes().has(place) or @differences.has(place) or not result.differs_at(place)
  }

  // Nothing is agreed in advance, where the two players don't differ.
  claim every place in result.agreed { score.agreed.has(place) or result.differs_at(place) }
  claim result.passages == score.passages

  var adopted = @rebow(score)
  adopted.drop_ended_agreements()
  adopted.agreed.extend(@trace(score).agreements())
  adopted
}

// A change of bowing, and everything that follows from it. The page traces a change as it's
// drafted, and the server traces it again to decide whose consent it needs.
import ./bowing { Bow, Direction, Note, Part }
import ./score { Difference, Passage, Score }
import ./seats { Seat }

// A new bowing for the note that starts at `start`.
pub data Rebowing { seat: Seat, start: Int, bow: Bow }

// `differences` are clashes that their players are asked to keep on purpose.
pub data Change { rebowings: List<Rebowing> = [], differences: List<Difference> = [] }

// A note whose slur or mark really changes.
pub data Edit { seat: Seat, start: Int, was: Bow, now: Bow }

// A note that's played the other way, with the direction that it gets.
pub data Reversal { seat: Seat, start: Int, direction: Direction }

// What a change would do to a score. This is what a player consents to.
pub data Trace {
  edits: List<Edit>,
  reversals: List<Reversal>,
  new_clashes: List<Difference>,   // These become agreed differences if the change is adopted.
  kept_clashes: List<Difference>,  // So do these, which were clashes already.
  cleared_clashes: List<Difference>,
  asked: List<Seat>,
}

pub fn Trace.is_empty(self) -> Bool { @edits.is_empty() and @kept_clashes.is_empty() }

pub fn Trace.agreements(self) -> List<Difference> { @new_clashes + @kept_clashes }

pub fn Change.rebow_part(self, seat: Seat, part: Part) -> Part {
  own = @rebowings.filter(it => it.seat == seat)
  notes = part.notes.map(note => {
    bow = own.first_where(it => it.start == note.start)?.bow else note.bow
    has_note_before = note.start != part.notes[0].start
    Note { ..note, bow: if bow is :slurred and not has_note_before { note.bow } else { bow } }
  })

  Part { ..part, notes }
}

// The score with the new slurs and marks, before any difference has been agreed.
pub fn Change.rebow(self, score: Score) -> Score {
  var rebowed = copy score
  for seat in Seat.all {
    rebowed.parts[Int(seat)] = @rebow_part(seat, score.part(seat))
  }

  rebowed
}

pub fn Change.trace(self, before: Score) -> Trace {
  after = @rebow(before)
  (clashes_before, clashes_after) = (before.clashes(), after.clashes())
  (had, has) = (Set.of(clashes_before), Set.of(clashes_after))
  wanted = Set.of(@differences)
  var trace = Trace {
    edits: Seat.all.flat_map(seat => edits_in(seat, before.part(seat), after.part(seat))),
    reversals: Seat.all.flat_map(seat => reversals_in(seat, before.part(seat), after.part(seat))),
    new_clashes: clashes_after.filter(clash => not had.has(clash)),
    kept_clashes: clashes_after.filter(clash => had.has(clash) and wanted.has(clash)),
    cleared_clashes: clashes_before.filter(clash => not has.has(clash)),
    asked: [],
  }

  trace.asked = Seat.all.filter(seat => trace.concerns(before, seat))
  trace
}

fn edits_in(seat: Seat, before: Part, after: Part) -> List<Edit> {
  var edits = List<Edit>()
  for i, note in before.notes {
    now = after.notes[i].bow
    if now != note.bow {
      edits.push(Edit { seat, start: note.start, was: note.bow, now })
    }
  }

  edits
}

fn reversals_in(seat: Seat, before: Part, after: Part) -> List<Reversal> {
  was = before.played()
  var reversals = List<Reversal>()
  for i, note in after.played() {
    if note.direction != was[i].direction {
      reversals.push(Reversal { seat, start: note.start, direction: note.direction })
    }
  }

  reversals
}

fn Trace.concerns(self, score: Score, seat: Seat) -> Bool {
  @edits_part_of(seat)
    or @agreements().any(difference => difference.involves(seat))
    or not @passages_affected_for(score, seat).is_empty()
}

pub fn Trace.edits_part_of(self, seat: Seat) -> Bool { @edits.any(it => it.seat == seat) }

// The passages that a player has notes in, and in which someone's stroke is reversed.
pub fn Trace.passages_affected_for(self, score: Score, seat: Seat) -> List<Passage> {
  score.passages.filter(passage => {
    score.part(seat).notes.any(note => passage.covers(seat, note.start))
      and @reversals.any(reversal => passage.covers(reversal.seat, reversal.start))
  })
}

// The score once everyone who is asked has accepted.
pub fn Change.adopted(self, score: Score) -> Score {
  var adopted = @rebow(score)
  adopted.agreed.extend(@trace(score).agreements())
  adopted
}

// Proves that a proposal is saved as it was drafted, and adopted as it was accepted. Nothing here
// runs.
part of change

// A proposal is saved as `Trace.as_change` gives it, so it has to do just what its proposer was
// shown.
pub proof fn as_change_does_the_same(draft: Change, score: Score) {
  claim draft.trace(score).as_change().trace(score) == draft.trace(score)

  saved = draft.trace(score).as_change()
  prove every seat: Seat {
    saved.rebow_part(seat, score.part(seat)) == draft.rebow_part(seat, score.part(seat))
  } by {
    edits_make_the_part(
      draft.trace(score),
      seat,
      score.part(seat),
      draft.rebow_part(seat, score.part(seat)),
    )
  }

  prove every i in 0..4 { saved.rebow(score).parts[i] == draft.rebow(score).parts[i] } by {
    prove saved.rebow(score).part(Seat.all[i]) == draft.rebow(score).part(Seat.all[i])
  }

  prove identical(saved.rebow(score), draft.rebow(score))
  same_effect_same_trace(saved, draft, score)
}

proof fn same_effect_same_trace(a: Change, b: Change, score: Score) {
  require identical(a.rebow(score), b.rebow(score))
  require every place in a.rebow(score).clashes() {
    if score.clashes().has(place) { a.differences.has(place) == b.differences.has(place) }
  }

  claim a.trace(score) == b.trace(score)

  clashes = a.rebow(score).clashes()
  prove a.trace(score).kept_clashes
    == clashes.filter(it => score.clashes().has(it) and a.differences.has(it))
  prove b.trace(score).kept_clashes
    == clashes.filter(it => score.clashes().has(it) and b.differences.has(it))
  prove a.trace(score).kept_clashes == b.trace(score).kept_clashes
}

proof fn edits_make_the_part(trace: Trace, seat: Seat, before: Part, after: Part) {
  require has_same_rhythm(before, after)
  require every it: Edit {
    if it.seat == seat { trace.edits.has(it) == is_edit(it, before, after) }
  }

  claim trace.as_change().rebow_part(seat, before) == after

  change = trace.as_change()
  bowing.starts_rise(before)
  prove every i, note in before.notes {
    change.rebow_part(seat, before).notes[i].bow == after.notes[i].bow
  } by {
    now = after.notes[i].bow
    prove every it in change.rebowings {
      if it.seat == seat and it.start == note.start { it.bow == now }
    }

    prove now == note.bow or trace.edits.has(edit_at(seat, before, i, now))
    prove now == note.bow or change.rebowings.has(Rebowing { seat, start: note.start, bow: now })
  }
}

// A player accepts a trace, and the score may have moved on by the time that it's adopted. If the
// trace is still the same, so is every slur and mark that comes or goes.
pub proof fn same_trace_same_bowings(change: Change, shown: Score, later: Score, seat: Seat) {
  require change.trace(shown) == change.trace(later)

  spec (a, b) = (shown.part(seat), later.part(seat))
  spec (new_a, new_b) = (change.rebow(shown).part(seat), change.rebow(later).part(seat))
  claim every from: Int {
    every to: Int {
      if a.has_slur(from, to) != new_a.has_slur(from, to) {
        b.has_slur(from, to) == a.has_slur(from, to)
          and new_b.has_slur(from, to) == new_a.has_slur(from, to)
      }
    }
  }

  claim every at: Int {
    every direction: Direction {
      if a.has_mark(at, direction) != new_a.has_mark(at, direction) {
        b.has_mark(at, direction) == a.has_mark(at, direction)
          and new_b.has_mark(at, direction) == new_a.has_mark(at, direction)
      }
    }
  }

  prove every i, note in a.notes {
    if note.bow != new_a.notes[i].bow { is_edit(edit_at(seat, a, i, new_a.notes[i].bow), b, new_b) }
  } by {
    it = edit_at(seat, a, i, new_a.notes[i].bow)
    prove it.was == it.now or is_edit(it, a, new_a)
    prove it.was == it.now or change.trace(shown).edits.has(it)
    prove it.was == it.now or change.trace(later).edits.has(it)
  }

  bowing.starts_rise(a)
  bowing.starts_rise(new_a)
  bowing.starts_rise(b)
  bowing.starts_rise(new_b)
}

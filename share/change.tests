import ./score { beat, between_violins, passage, score_of, second_time, violins }

pub fn rebowing(seat: Seat, beats: Int, bow: Bow) -> Change {
  Change { rebowings: [Rebowing { seat, start: beats * beat, bow }] }
}

// One change that has the slurs and marks of all of these.
pub fn together(changes: [Change]) -> Change {
  Change { rebowings: changes.flat_map(it => it.rebowings) }
}

// The first violin slurs their first two notes.
const opening_slur = rebowing(:first_violin, 1, :slurred)

fn reversed_beats(trace: Trace) -> List<Int> { trace.reversals.map(it => it.start / beat) }

test "a slur reverses every later stroke, through rests, until a mark stops it" {
  var score = score_of(["4*3 r4 4*4"], [])
  expect reversed_beats(opening_slur.trace(score)) == [1, 2, 4, 5, 6, 7]
  score.parts[0].set_bow(5, :marked(:up))
  expect reversed_beats(opening_slur.trace(score)) == [1, 2, 4, 5]
}

test "a change reaches a passage that's bars away, and asks only its players" {
  score = score_of(
    ["4*16", "4*16", "4*16", "4*16"],
    [
      // This is over before the slur changes anything.
      passage(0, 1, [:first_violin, :second_violin]),
      passage(14, 16, [:first_violin, :cello]),
      passage(0, 16, [:second_violin, :viola]),  // The first violin isn't in this one.
    ],
  )

  trace = opening_slur.trace(score)
  expect trace.asked == [:first_violin, :cello]
  expect trace.new_clashes.map(clash => (clash.tick / beat, clash.lower))
    == [(14, :cello), (15, :cello)]
}

test "a player is asked if their passage is affected, even with no new clash, unless they rest in it" {
  score = score_of(["4*4", "r8 4*3", "r1 1"], [passage(0, 4, Seat.all)])
  trace = opening_slur.trace(score)
  expect trace.new_clashes == [] and trace.asked == violins
}

test "a mark that reverses nothing needs only the part's own player" {
  score = score_of(["4*4", "4*4"], [passage(0, 4, violins)])
  trace = rebowing(:second_violin, 2, :marked(:down)).trace(score)
  expect trace.reversals == [] and trace.asked == [:second_violin]
}

test "a change tells the clashes that it makes from those that it clears or leaves" {
  var score = score_of(["4*6", "4*6"], [passage(0, 6, violins)])
  score.parts[0].set_bow(5, :marked(:down))
  score.parts[1].set_bow(3, :slurred)
  expect score.clashes() == [between_violins(3), between_violins(4)]

  trace = opening_slur.trace(score)
  expect trace.new_clashes == [between_violins(1), between_violins(2)]
  expect trace.cleared_clashes == [between_violins(3), between_violins(4)]
  expect opening_slur.adopted(score).clashes() == []
}

test "only a real clash can be agreed, and that takes both of its players" {
  score = score_of(["4*4", "2 4 4", "4*4"], [passage(0, 4, violins)])
  change = Change { differences: [between_violins(0), between_violins(2)] }
  expect change.trace(score).asked == violins
  expect change.adopted(score).agreed == Set.of([between_violins(2)])
  expect change.adopted(score).clashes() == [between_violins(3)]
}

test "a clash isn't kept if the same change clears it" {
  score = score_of(["4*4", "2 4 4"], [passage(0, 4, violins)])
  change = Change { ..opening_slur, differences: [between_violins(2)] }
  expect change.trace(score).cleared_clashes == [between_violins(2), between_violins(3)]
  expect change.adopted(score).agreed.is_empty()
}

test "a difference that was agreed, and then ended, is a new clash when it comes back" {
  plain = score_of(["4*3", "4*3"], [passage(0, 4, violins)])
  unslurred = rebowing(:first_violin, 1, :alternating).adopted(opening_slur.adopted(plain))
  expect opening_slur.trace(unslurred).new_clashes == [between_violins(1), between_violins(2)]
}

test "a slur onto the first note, or a mark where no note starts, changes nothing" {
  change = each(rebowing(:first_violin, 0, :slurred), rebowing(:first_violin, 1, :marked(:up)))
  expect change.trace(score_of(["2 2"], [])).is_empty()
}

test "no slur can be made into a second ending, even across rests" {
  (typed, beats) = each(("2 [1 2 :| [2 2 2", 4), ("2 [1 r2 :| [2 2", 4), ("2 [1 2 :| [2 r2 2", 6))
  expect rebowing(:first_violin, beats, :slurred).trace(score_of([typed], [])).is_empty()
}

test "a slur at a repeat's end reverses the notes before it the second time" {
  score = score_of(["4*8 :|", "4*8 :|"], [passage(0, 4, violins)])
  trace = rebowing(:first_violin, 7, :slurred).trace(score)
  expect reversed_beats(trace) == [7, 0, 1, 2, 3, 4, 5, 6]
  expect trace.reversals.map(it => it.time) == [Time.first] + List.filled(7, Time.second)
  expect trace.new_clashes == second_time([0, 1, 2, 3]) and trace.asked == violins
}

test "a reversal on the second time asks a player who plays the passage only once" {
  score = score_of(["4*8 :|", "4*8"], [passage(0, 4, violins)])
  trace = rebowing(:first_violin, 7, :slurred).trace(score)
  expect trace.new_clashes == [] and trace.asked == violins
}

import ../../share/bowing { directions, empty_part }
import ../../share/change { Rebowing, rebowing }
import ../../share/notation { part_of }
import ../../share/score { beat, between_violins, passage, score_of, second_time, violins }
import ./drafting { agree_to_differ }

test "a follower copies a slur, and gets a mark only where its rhythm needs one" {
  score = score_of(["4*6", "4 4 8 8 4*3"], [passage(0, 6, violins)])
  var draft = rebowing(:first_violin, 1, :slurred)
  draft_match(edit draft, score, score.passages[0], :first_violin)
  followed = draft.rebow(score).part(:second_violin)
  expect directions(followed) == "dduddud"
  expect followed.notes
      .filter(note => note.bow is not :alternating)
      .map(note => (note.start / beat, note.bow))
    == [(1, :slurred), (3, :marked(:down))]
}

test "Match keeps a difference that was agreed" {
  var score = score_of(["4*4", "2 4 4"], [passage(0, 4, violins)])
  score.agreed.add(between_violins(2))
  var draft = Change {}
  draft_match(edit draft, score, score.passages[0], :first_violin)
  expect draft.rebow(score).differences() == [between_violins(2)]
}

test "Match keeps a difference that the same draft asks to agree" {
  score = score_of(["4*4", "2 4 4"], [passage(0, 4, violins)])
  var draft = Change {}
  agree_to_differ(edit draft, [between_violins(2)])
  draft_match(edit draft, score, score.passages[0], :first_violin)
  expect draft.adopted(score).differences() == [between_violins(2)]
}

// Each slur or mark that Match drafts, by its part and its beat.
fn drafted_by_match(score: Score, matched: Seat) -> List<(Seat, Int, Bow)> {
  var draft = Change {}
  draft_match(edit draft, score, score.passages[0], matched)
  expect draft.rebow(score).clashes() == []
  draft.rebowings.map(it => (it.seat, it.start / beat, it.bow))
}

test "matching either violin marks the one whose strokes come out backward the second time" {
  score = score_of(["4*4 | 2 4 4 :|", "4*4 | 2 2 :|"], [passage(0, 8, violins)])
  expect drafted_by_match(score, each(Seat.first_violin, Seat.second_violin))
    == [(:first_violin, 0, :marked(:down))]
}

test "the matched part isn't marked if the others can follow both of its times" {
  var score = score_of(["4*8 :|", "4*8 :|"], [passage(0, 8, violins)])
  score.parts[0].set_bow(7, :slurred)
  expect drafted_by_match(score, :first_violin) == [(:second_violin, 7, :slurred)]
}

test "a player who matched already follows the mark that the matched part gets" {
  score = score_of(["4*3 :|", "4 2 :|", "4*3 :|"], [passage(0, 3, Seat.all)])
  expect drafted_by_match(score, :first_violin)
    == [(:viola, 0, :marked(:down)), (:first_violin, 0, :marked(:down))]
}

test "the matched player's slur into a repeat is kept, unless no other mark would do" {
  var score = score_of(["4 |: 4*4 :|", "r4 |: 4 2~4 :|"], [passage(1, 2, violins)])
  score.parts[0].set_bow(1, :slurred)
  score.parts[0].set_bow(4, :slurred)
  expect drafted_by_match(score, :first_violin) == [(:first_violin, 3, :marked(:up))]
  score.parts[0].set_bow(3, :marked(:down))
  expect drafted_by_match(score, :first_violin)
    == [(:second_violin, 1, :marked(:up)), (:first_violin, 0, :marked(:up))]
  score.parts[0].set_bow(0, :marked(:down))
  expect drafted_by_match(score, :first_violin) == [(:first_violin, 1, :marked(:down))]
}

test "Match keeps a difference that's agreed on one time, unless the other would then clash" {
  var score = score_of(["4*8 :| 4", "4*8 :| 4"], [passage(0, 9, violins)])
  score.parts[0].set_bow(7, :slurred)
  score.parts[0].set_bow(8, :marked(:up))
  score.agreed = Set.of(score.clashes().filter(it => it.tick < 8 * beat))
  expect score.agreed == Set.of(second_time([0, 1, 2, 3, 4, 5, 6]) + [between_violins(7)])
  expect drafted_by_match(score, :second_violin) == [(:first_violin, 8, :alternating)]

  score.agreed = Set.of(second_time([0, 1, 2, 3]))
  expect drafted_by_match(score, :second_violin)
    == [(:first_violin, 7, :alternating), (:first_violin, 8, :alternating)]
}

test "an agreement that Match has to give up costs none in another repeat" {
  var score = score_of(["4*3 :|: 4 4 :|", "4 2 :|: 4 4 :|"], [passage(0, 5, violins)])
  score.parts[0].set_bow(3, :marked(:up))
  score.agreed = Set.of(second_time([0, 1]) + [between_violins(3)])
  var draft = Change {}
  draft_match(edit draft, score, score.passages[0], :second_violin)
  expect draft.rebow(score).differences() == second_time([0, 1])
}

type Pattern = Int where 0 <= it < 5

// `signs` go before the beats that have their indexes.
fn part_from(beats: [(Pattern, Bow)], signs: List<Text> = []) -> Part {
  patterns = ["4", "8 8", "8t*3", "r8 8", "r4"]
  var part = part_of(
    List
      .filled_by(min(beats.size, 40), i => "{signs.get(i) else ""} {patterns[beats[i].0]}")
      .join(" ")
  )
  for i in 1..part.notes.size {
    bow = beats[i % beats.size].1
    if bow is not :slurred or part.can_slur_onto(i) { part.set_bow(i, bow) }
  }

  part
}

test "Match leaves no clash with its player, and changes no bowing outside the passage" (
  upper: List<(Pattern, Bow)>,
  lower: List<(Pattern, Bow)>,
) {
  shared = passage(2, 12, violins)
  score = Score {
    parts: [part_from(upper), part_from(lower), empty_part, empty_part],
    passages: [shared],
  }

  matched = each(Seat.first_violin, Seat.second_violin)
  var draft = Change {}
  draft_match(edit draft, score, shared, matched)
  expect draft.rebow(score).clashes() == []
  expect draft.rebowings.all(it => it.seat != matched and shared.covers(it.seat, it.start))
}

type Beat = Int where 0 <= it < 8

// Four parts of eight beats. At each of `agreed_beats`, the two seats beside it agreed to differ.
// The draft asks to agree the clashes at `kept_beats`.
data Sample {
  parts: [[(Pattern, Bow); 8]; 4],
  left_out: Seat?,
  agreed_beats: [(Beat, Seat, Seat); 12],
  drafted: [(Seat, Beat, Bow); 2],
  kept_beats: List<Beat>,
}

fn Sample.score(self) -> Score {
  var score = Score {
    passages: [passage(1, 6, Seat.all.filter(it => it != @left_out)), passage(4, 8, Seat.all)],
  }

  for row, beats in @parts { score.parts[row] = part_from(beats) }
  for (at, a, b) in @agreed_beats {
    if a != b { score.agreed.add(Difference.between(a, b, at * beat)) }
  }

  score
}

test "in a quartet, Match settles its player's clashes, and keeps each agreed difference" (
  sample: Sample,
  matched: Seat,
) {
  score = sample.score()
  shared = score.passages[0]
  var draft = Change {
    rebowings: sample.drafted.map(((seat, at, bow)) => Rebowing { seat, start: at * beat, bow }),
    differences: score.clashes().filter(it => sample.kept_beats.any(at => at * beat == it.tick)),
  }

  var before = draft.rebow(score)
  before.agreed.extend(draft.trace(score).kept_clashes)
  draft_match(edit draft, score, shared, matched)
  after = draft.rebow(score)
  expect after.differences().filter(it => shared.holds(it) and it.involves(matched))
    == before.agreed_differences().filter(it => shared.holds(it) and it.involves(matched))

  // Only a player who clashed with the matched player is rebowed, and only in the passage.
  clashes = before.clashes().filter(it => shared.holds(it) and it.involves(matched))
  for seat in Seat.all {
    is_follower = seat != matched and clashes.any(it => it.involves(seat))
    for i, note in before.part(seat).notes {
      expect after.part(seat).notes[i] == note or (is_follower and shared.covers(seat, note.start))
    }
  }
}

const forms: List<List<Text>> = [
  [],
  ["", "", "", "", "", "", "", ":|"],
  ["", "", "|:", "", "", ":|"],
  ["", "|:", "", ":|:", ":|:", "", "", ":|"],
  ["", "|:", "", "", "[1", ":| [2"],
]

type Form = Int where 0 <= it < 5

// A mark brings the two times into step, so here few notes have one.
fn with_repeats(sample: Sample, chosen: [Form], marked: Beat) -> Score {
  var score = Score { passages: sample.score().passages }
  for row, beats in sample.parts {
    bowed = List.filled_by(
      8,
      i => (
        beats[i].0,
        if beats[i].1 is :marked(_) and i != marked { Bow.alternating } else { beats[i].1 },
      ),
    )
    score.parts[row] = part_from(bowed, signs: forms[chosen[row]])
  }

  score.agreed = Set.of(score.differences().filter(it => {
    sample.agreed_beats.any(((at, a, b)) => {
      it.tick == at * beat and it.involves(a) and (it.time is :first) == (Int(b) < 2)
    })
  }))

  score
}

test "with repeats, Match settles the matched part's clashes on both times, and only marks it" (
  sample: Sample,
  common: Form,
  cello: Form,
  marked: Beat,
) {
  score = with_repeats(sample, [common, common, common, cello], marked)
  (shared, matched) = (score.passages[0], each(Seat.first_violin, Seat.cello))
  if not shared.seats.has(matched) { return }
  var draft = Change {}
  draft_match(edit draft, score, shared, matched)
  after = draft.rebow(score)
  expect not after.clashes().any(it => shared.holds(it) and it.involves(matched))

  theirs = directions_in(score.part(matched))
  turns_round = theirs.any((key, direction) => {
    shared.covers(matched, key.0) and direction != theirs.get((key.0, Time.first))
  })

  for it in draft.trace(score).edits {
    if it.seat == matched {
      expect turns_round and it.now is :marked(_) and it.was is not :marked(_)
    } else {
      expect shared.covers(it.seat, it.start)
    }
  }

  // A difference on a note that the matched player plays once can always be kept.
  for it in score.agreed {
    if shared.holds(it) and it.involves(matched) and not theirs.has((it.tick, Time.second)) {
      expect after.differences().has(it)
    }
  }
}

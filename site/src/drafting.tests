import ../../share/bowing { directions, empty_part }
import ../../share/change { rebowing }
import ../../share/notation { part_of }
import ../../share/score { beat, between_violins, passage, score_of, violins }

fn first_violin_at(beats: Int) -> Spot { Spot { seat: :first_violin, start: beats * beat } }

test "a slur grows a note at a time, takes its mark on its first note, and comes off whole" {
  score = score_of(["4*4"], [])
  var draft = Change {}
  expect extend_slur(edit draft, score, first_violin_at(1)) == first_violin_at(2)
  expect extend_slur(edit draft, score, first_violin_at(1)) == first_violin_at(3)
  expect extend_slur(edit draft, score, first_violin_at(2)) is none
  toggle_mark(edit draft, score, first_violin_at(3), :down)
  expect drafted_part(draft, score, :first_violin).notes.map(note => note.bow)
    == [:alternating, :marked(:down), :slurred, :slurred]

  remove_slur(edit draft, score, first_violin_at(2))
  toggle_mark(edit draft, score, first_violin_at(1), :down)
  expect draft == Change {}
}

test "a follower copies a slur, and gets a mark only where its rhythm needs one" {
  score = score_of(["4*6", "4 4 8 8 4*3"], [passage(0, 6, violins)])
  var draft = rebowing(:first_violin, 1, :slurred)
  follow(edit draft, score, score.passages[0], :first_violin)
  followed = drafted_part(draft, score, :second_violin)
  expect directions(followed) == "dduddud"
  expect followed.notes
      .filter(note => note.bow is not :alternating)
      .map(note => (note.start / beat, note.bow))
    == [(1, :slurred), (3, :marked(:down))]
}

test "following keeps a difference that was agreed" {
  var score = score_of(["4*4", "2 4 4"], [passage(0, 4, violins)])
  score.agreed.add(between_violins(2))
  var draft = Change {}
  follow(edit draft, score, score.passages[0], :first_violin)
  expect draft.rebow(score).differences() == [between_violins(2)]
}

test "following keeps a difference that the same draft asks to agree" {
  score = score_of(["4*4", "2 4 4"], [passage(0, 4, violins)])
  var draft = Change {}
  agree_to_differ(edit draft, [between_violins(2)])
  follow(edit draft, score, score.passages[0], :first_violin)
  expect draft.adopted(score).differences() == [between_violins(2)]
}

type Pattern = Int where 0 <= it < 5

fn part_from(beats: [(Pattern, Bow)]) -> Part {
  patterns = ["4", "8 8", "8t*3", "r8 8", "r4"]
  var part = part_of(beats[..min(beats.size, 40)].map(it => patterns[it.0]).join(" "))
  for i in 1..part.notes.size { part.set_bow(i, beats[i % beats.size].1) }
  part
}

test "following leaves no clash with the model, and changes no bowing outside the passage" (
  upper: List<(Pattern, Bow)>,
  lower: List<(Pattern, Bow)>,
) {
  shared = passage(2, 12, violins)
  score = Score {
    parts: [part_from(upper), part_from(lower), empty_part, empty_part],
    passages: [shared],
  }

  model = each(Seat.first_violin, Seat.second_violin)
  var draft = Change {}
  follow(edit draft, score, shared, model)
  expect draft.rebow(score).clashes() == []
  expect draft.rebowings.all(it => it.seat != model and shared.covers(it.seat, it.start))
}

type Beat = Int where 0 <= it < 8

// Four parts of eight beats. At each of `agreed_beats`, the two seats beside it agreed to differ.
// The draft asks to agree the clashes at `kept_beats`.
data Sample {
  parts: [[(Pattern, Bow); 8]; 4],
  left_out: Seat?,
  agreed_beats: [(Beat, Seat, Seat); 12],
  drafted: [(Seat, Beat, Bow); 2],
  kept_beats: List<Beat>,
}

fn Sample.score(self) -> Score {
  var score = Score {
    passages: [passage(1, 6, Seat.all.filter(it => it != @left_out)), passage(4, 8, Seat.all)],
  }

  for row, beats in @parts { score.parts[row] = part_from(beats) }
  for (at, a, b) in @agreed_beats {
    if a != b { score.agreed.add(Difference.between(a, b, at * beat)) }
  }

  score
}

test "in a quartet, following settles the model's clashes, and keeps each chosen difference" (
  sample: Sample,
  model: Seat,
) {
  score = sample.score()
  shared = score.passages[0]
  var draft = Change {
    rebowings: sample.drafted.map(((seat, at, bow)) => Rebowing { seat, start: at * beat, bow }),
    differences: score.clashes().filter(it => sample.kept_beats.any(at => at * beat == it.tick)),
  }

  var before = draft.rebow(score)
  before.agreed.extend(draft.trace(score).kept_clashes)
  follow(edit draft, score, shared, model)
  after = draft.rebow(score)
  expect after.differences().filter(it => shared.holds(it) and it.involves(model))
    == before.agreed_differences().filter(it => shared.holds(it) and it.involves(model))

  // Only a player who clashed with the model is rebowed, and only in the passage.
  clashes = before.clashes().filter(it => shared.holds(it) and it.involves(model))
  for seat in Seat.all {
    is_follower = seat != model and clashes.any(it => it.involves(seat))
    for i, note in before.part(seat).notes {
      expect after.part(seat).notes[i] == note or (is_follower and shared.covers(seat, note.start))
    }
  }
}

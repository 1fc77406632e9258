// Compares the tracing with a slow, plain model, on generated scores. The model shares no code with
// it: it keeps time in fractions, and finds a direction by counting strokes back to the last mark.
import ./bowing { Bow, Direction }
import ./change { Change, Rebowing }
import ./notation { part_of }
import ./rhythm { whole_note }
import ./score { Difference, Score, passage }
import ./seats { Seat }

// Each of these fills a beat. It's given as it's typed, and as the fractions at which notes start.
const patterns: List<(Text, List<(Int, Int)>)> = [
  ("4", [(0, 1)]),
  ("8 8", [(0, 1), (1, 2)]),
  ("8t*3", [(0, 1), (1, 3), (2, 3)]),
  ("4t 8t", [(0, 1), (2, 3)]),
  ("r8 16 16", [(1, 2), (3, 4)]),
  ("8.~32 32", [(0, 1), (7, 8)]),
  ("8t5 8t5 16t5", [(0, 1), (2, 5), (4, 5)]),
  ("r4", []),
]

const beat_count = 6

type Pattern = Int where 0 <= it < 8
type Beat = Int where 0 <= it <= beat_count
type NoteNumber = Int where 0 <= it < 12

data Stretch { from: Beat, until: Beat, seats: [Seat; 3] }
data Bowing { seat: Seat, note: NoteNumber, bow: Bow }
data Sample { beats: [[Pattern; 6]; 4], bowings: List<Bowing>, stretches: [Stretch; 3] }

// A note starts after `top / bottom` beats.
data ModelNote { top: Int, bottom: Int, bow: Bow = :alternating }

fn ModelNote.tick(self) -> Int { @top * whole_note / (4 * @bottom) }

fn Stretch.has(self, seat: Seat, note: ModelNote) -> Bool {
  @seats.has(seat) and @from * note.bottom <= note.top < @until * note.bottom
}

fn model_parts(sample: Sample, more: [Bowing]) -> List<List<ModelNote>> {
  var parts = List.filled(4, List<ModelNote>())
  for row, beats in sample.beats {
    for beat, pattern in beats {
      for (top, bottom) in patterns[pattern].1 {
        parts[row].push(ModelNote { top: beat * bottom + top, bottom })
      }
    }
  }

  // Of two bowings for one note in the same list, the first counts.
  for it in sample.bowings.reversed() + more.reversed() {
    is_real = it.note < parts[Int(it.seat)].size and (it.note > 0 or it.bow is not :slurred)
    if is_real { parts[Int(it.seat)][it.note].bow = it.bow }
  }

  parts
}

fn is_down(notes: [ModelNote], index: Int) -> Bool {
  from = notes[..=index].find_last_where(note => note.bow is :marked(_)) else 0
  turns = notes[from + 1..index + 1].count(note => note.bow is :alternating)
  (notes[from].bow != :marked(Direction.up)) == (turns % 2 == 0)
}

fn model_clashes(parts: [List<ModelNote>], stretches: [Stretch]) -> Set<Difference> {
  var clashes = Set<Difference>()
  for u, upper in Seat.all {
    for l in u + 1..4 {
      for i, a in parts[u] {
        for j, b in parts[l] {
          if a.top * b.bottom == b.top * a.bottom
              and is_down(parts[u], i) != is_down(parts[l], j)
              and stretches.any(it => it.has(upper, a) and it.has(Seat.all[l], b)) {
            clashes.add(Difference { tick: a.tick(), upper, lower: Seat.all[l] })
          }
        }
      }
    }
  }

  clashes
}

fn real_score(sample: Sample) -> Score {
  var score = Score { passages: sample.stretches.map(it => passage(it.from, it.until, it.seats)) }
  for row, notes in model_parts(sample, []) {
    score.parts[row] = part_of(sample.beats[row].map(pattern => copy patterns[pattern].0).join(" "))
    for i, note in notes { score.parts[row].set_bow(i, note.bow) }
  }

  score
}

fn real_change(score: Score, bowings: [Bowing]) -> Change {
  Change {
    rebowings: bowings.filter_map(it => {
      start = (try score.part(it.seat).notes.get(it.note)).start
      if it.note == 0 and it.bow is :slurred {
        none
      } else {
        Rebowing { seat: it.seat, start, bow: it.bow }
      }
    }),
  }
}

test "a trace has the model's reversals, clashes and players" (
  sample: Sample,
  proposed: [Bowing; 2],
) {
  (before, after) = (model_parts(sample, []), model_parts(sample, proposed))
  (had, has) = (model_clashes(before, sample.stretches), model_clashes(after, sample.stretches))
  score = real_score(sample)
  trace = real_change(score, proposed).trace(score)
  expect Set.of(score.clashes()) == had and score.clashes().size == had.size
  expect Set.of(trace.new_clashes) == has.difference(had)
  expect Set.of(trace.cleared_clashes) == had.difference(has)
  expect Set.of(real_change(score, proposed).adopted(score).clashes()) == has.intersection(had)

  var reversed = List<(Seat, ModelNote)>()
  for row, seat in Seat.all {
    for i, note in before[row] {
      if is_down(before[row], i) != is_down(after[row], i) { reversed.push((seat, note)) }
    }
  }

  expect trace.reversals.map(it => (it.seat, it.start)) == reversed.map(it => (it.0, it.1.tick()))
  affected = sample.stretches.filter(stretch => reversed.any(it => stretch.has(it.0, it.1)))
  expect trace.asked == Seat.all.filter(seat => {
    notes = before[Int(seat)]
    notes != after[Int(seat)] or affected.any(stretch => notes.any(note => stretch.has(seat, note)))
  })
}

// Any two seats share one of these, so the model's clashes in them are all of its opposed notes.
const everywhere: [Stretch] = [
  Stretch { from: 0, until: beat_count, seats: [:first_violin, :second_violin, :viola] },
  Stretch { from: 0, until: beat_count, seats: [:first_violin, :second_violin, :cello] },
  Stretch { from: 0, until: beat_count, seats: [:first_violin, :viola, :cello] },
]

test "an agreement lasts through a run of changes for just as long as its notes are opposed" (
  sample: Sample,
  changes: [[Bowing; 2]; 4],
) {
  var score = real_score(sample), made = List<Bowing>()
  var agreed = model_clashes(model_parts(sample, []), sample.stretches)
  score = Change { differences: score.clashes() }.adopted(score)
  for bowings in changes {
    made = bowings + made
    parts = model_parts(sample, made)
    new_clashes = model_clashes(parts, sample.stretches).difference(agreed)
    agreed = agreed.intersection(model_clashes(parts, everywhere)).union(new_clashes)

    change = real_change(score, bowings)
    expect Set.of(change.trace(score).new_clashes) == new_clashes
    score = change.adopted(score)
    expect score.agreed == agreed
  }
}

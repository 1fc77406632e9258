// Compares the tracing with a slow, plain model, on generated scores. The model shares no code with
// it: it keeps time in fractions, writes each repeat out, and finds a direction by counting strokes
// back to the last mark.
import ./bowing { Bow, Direction }
import ./change { Change, Rebowing }
import ./notation { part_of }
import ./repeats { Time }
import ./rhythm { whole_note }
import ./score { Difference, Score, passage }
import ./seats { Seat }

// Each of these fills a beat. It's given as it's typed, and as the fractions at which notes start.
const patterns: List<(Text, List<(Int, Int)>)> = [
  ("4", [(0, 1)]),
  ("8 8", [(0, 1), (1, 2)]),
  ("8t*3", [(0, 1), (1, 3), (2, 3)]),
  ("4t 8t", [(0, 1), (2, 3)]),
  ("r8 16 16", [(1, 2), (3, 4)]),
  ("8.~32 32", [(0, 1), (7, 8)]),
  ("8t5 8t5 16t5", [(0, 1), (2, 5), (4, 5)]),
  ("r4", []),
]

const beat_count = 6

// Each of these has the signs round the six beats, and the order in which the beats are played.
const forms: List<(List<Text>, List<Int>)> = [
  (["", "", "", "", "", "", ""], [0, 1, 2, 3, 4, 5]),
  (["", "", "", "", "", "", ":|"], [0, 1, 2, 3, 4, 5, 0, 1, 2, 3, 4, 5]),
  (["", "|:", "", "", ":|", "", ""], [0, 1, 2, 3, 1, 2, 3, 4, 5]),
  (["", "", ":|:", ":|:", "", ":|", ""], [0, 1, 0, 1, 2, 2, 3, 4, 3, 4, 5]),
  (["", "|:", "", "[1", ":| [2", "", ""], [0, 1, 2, 3, 1, 2, 4, 5]),
  (["", "[1", ":| [2", "|:", "[1", ":| [2", ""], [0, 1, 0, 2, 3, 4, 3, 5]),
]

type Pattern = Int where 0 <= it < 8
type Form = Int where 0 <= it < 6
type Beat = Int where 0 <= it <= beat_count
type NoteNumber = Int where 0 <= it < 12

data Stretch { from: Beat, until: Beat, seats: [Seat; 3] }
data Bowing { seat: Seat, note: NoteNumber, bow: Bow }

// Most parts have the same form, as they would in a real quartet.
data Sample {
  beats: [[Pattern; 6]; 4],
  form: Form,
  odd_one: (Seat, Form)?,
  bowings: List<Bowing>,
  stretches: [Stretch; 3],
}

fn Sample.form_of(self, row: Int) -> Form {
  if @odd_one is some((seat, form)) and Int(seat) == row { form } else { @form }
}

// A note starts after `top / bottom` beats.
data ModelNote { top: Int, bottom: Int, bow: Bow = :alternating, time: Time = :first }

fn ModelNote.beat(self) -> Int { @top / @bottom }

fn ModelNote.tick(self) -> Int { @top * whole_note / (4 * @bottom) }

fn Stretch.has(self, seat: Seat, note: ModelNote) -> Bool {
  @seats.has(seat) and @from * note.bottom <= note.top < @until * note.bottom
}

fn written_parts(sample: Sample, more: [Bowing]) -> List<List<ModelNote>> {
  var parts = List.filled(4, List<ModelNote>())
  for row, beats in sample.beats {
    for beat, pattern in beats {
      for (top, bottom) in patterns[pattern].1 {
        parts[row].push(ModelNote { top: beat * bottom + top, bottom })
      }
    }
  }

  // Of two bowings for one note in the same list, the first counts.
  for it in sample.bowings.reversed() + more.reversed() {
    if is_real(it, parts[Int(it.seat)], sample) { parts[Int(it.seat)][it.note].bow = it.bow }
  }

  parts
}

fn is_real(bowing: Bowing, notes: [ModelNote], sample: Sample) -> Bool {
  note = notes.get(bowing.note) else return false
  if bowing.bow is not :slurred { return true }
  previous = notes.get(bowing.note - 1) else return false
  crossed = forms[sample.form_of(Int(bowing.seat))].0[previous.beat() + 1..note.beat() + 1]
  not crossed.any(signs => signs.contains("[2"))
}

// The parts as they'd be written out in the order of playing.
fn model_parts(sample: Sample, more: [Bowing]) -> List<List<ModelNote>> {
  var parts = List.filled(4, List<ModelNote>())
  for row, notes in written_parts(sample, more) {
    order = forms[sample.form_of(row)].1
    var previous = -1
    for at, beat in order {
      for i, note in notes {
        if note.beat() != beat { continue }
        bow: Bow = if note.bow is :slurred and previous != i - 1 { :alternating } else { note.bow }
        parts[row].push(ModelNote {
          ..note,
          bow,
          time: if order[..at].has(beat) { :second } else { :first },
        })

        previous = i
      }
    }
  }

  parts
}

fn is_down(notes: [ModelNote], index: Int) -> Bool {
  from = notes[..=index].find_last_where(note => note.bow is :marked(_)) else 0
  turns = notes[from + 1..index + 1].count(note => note.bow is :alternating)
  (notes[from].bow != :marked(Direction.up)) == (turns % 2 == 0)
}

fn model_clashes(parts: [List<ModelNote>], stretches: [Stretch]) -> Set<Difference> {
  var clashes = Set<Difference>()
  for u, upper in Seat.all {
    for l in u + 1..4 {
      for i, a in parts[u] {
        for j, b in parts[l] {
          if a.top * b.bottom == b.top * a.bottom
              and a.time == b.time
              and is_down(parts[u], i) != is_down(parts[l], j)
              and stretches.any(it => it.has(upper, a) and it.has(Seat.all[l], b)) {
            clashes.add(Difference { tick: a.tick(), upper, lower: Seat.all[l], time: a.time })
          }
        }
      }
    }
  }

  clashes
}

fn real_score(sample: Sample) -> Score {
  var score = Score { passages: sample.stretches.map(it => passage(it.from, it.until, it.seats)) }
  for row, notes in written_parts(sample, []) {
    signs = forms[sample.form_of(row)].0
    beats = List.filled_by(beat_count, i => "{patterns[sample.beats[row][i]].0} {signs[i + 1]}")
    score.parts[row] = part_of(beats.join(" "))
    for i, note in notes { score.parts[row].set_bow(i, note.bow) }
  }

  score
}

fn real_change(score: Score, bowings: [Bowing]) -> Change {
  Change {
    rebowings: bowings.filter_map(it => {
      start = (try score.part(it.seat).notes.get(it.note)).start
      if it.bow is :slurred and not score.part(it.seat).can_slur_onto(it.note) {
        none
      } else {
        Rebowing { seat: it.seat, start, bow: it.bow }
      }
    }),
  }
}

test "a part is bowed as if it were written out" (sample: Sample) {
  score = real_score(sample)
  for row, notes in model_parts(sample, []) {
    expect score.parts[row].played().map(it => (it.start, it.time, it.direction is :down))
      == List.filled_by(notes.size, i => (notes[i].tick(), notes[i].time, is_down(notes, i)))
  }
}

test "a trace has the model's reversals, clashes and players" (
  sample: Sample,
  proposed: [Bowing; 2],
) {
  (before, after) = (model_parts(sample, []), model_parts(sample, proposed))
  (had, has) = (model_clashes(before, sample.stretches), model_clashes(after, sample.stretches))
  score = real_score(sample)
  trace = real_change(score, proposed).trace(score)
  expect Set.of(score.clashes()) == had and score.clashes().size == had.size
  expect Set.of(trace.new_clashes) == has.difference(had)
  expect Set.of(trace.cleared_clashes) == had.difference(has)
  expect Set.of(real_change(score, proposed).adopted(score).clashes()) == has.intersection(had)

  var reversed = List<(Seat, ModelNote)>()
  for row, seat in Seat.all {
    for i, note in before[row] {
      if is_down(before[row], i) != is_down(after[row], i) { reversed.push((seat, note)) }
    }
  }

  expect trace.reversals.map(it => (it.seat, it.start, it.time))
    == reversed.map(it => (it.0, it.1.tick(), it.1.time))
  affected = sample.stretches.filter(stretch => reversed.any(it => stretch.has(it.0, it.1)))
  expect trace.asked == Seat.all.filter(seat => {
    notes = written_parts(sample, [])[Int(seat)]
    notes != written_parts(sample, proposed)[Int(seat)]
      or affected.any(stretch => notes.any(note => stretch.has(seat, note)))
  })
}

// Any two seats share one of these, so the model's clashes in them are all of its opposed notes.
const everywhere: [Stretch] = [
  Stretch { from: 0, until: beat_count, seats: [:first_violin, :second_violin, :viola] },
  Stretch { from: 0, until: beat_count, seats: [:first_violin, :second_violin, :cello] },
  Stretch { from: 0, until: beat_count, seats: [:first_violin, :viola, :cello] },
]

test "an agreement lasts through a run of changes for just as long as its notes are opposed" (
  sample: Sample,
  changes: [[Bowing; 2]; 4],
) {
  var score = real_score(sample), made = List<Bowing>()
  var agreed = model_clashes(model_parts(sample, []), sample.stretches)
  score = Change { differences: score.clashes() }.adopted(score)
  for bowings in changes {
    made = bowings + made
    parts = model_parts(sample, made)
    new_clashes = model_clashes(parts, sample.stretches).difference(agreed)
    agreed = agreed.intersection(model_clashes(parts, everywhere)).union(new_clashes)

    change = real_change(score, bowings)
    expect Set.of(change.trace(score).new_clashes) == new_clashes
    score = change.adopted(score)
    expect score.agreed == agreed
  }
}

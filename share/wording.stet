// How the app puts places, changes and clashes into words.
import ./bowing { Bow, Direction }
import ./change { Edit, Trace }
import ./repeats { Time }
import ./retyping { Bowing }
import ./rhythm { Bars }
import ./score { Difference, Passage, Score }
import ./seats { Seat }
import ./span { Span }

// Such as "Ann, Bo and Cy".
pub fn listed(items: [Text]) -> Text {
  last = items.last() else return ""
  if items.size == 1 { last } else { "{items[..items.size - 1].join(", ")} and {last}" }
}

fn seat_titles(seats: [Seat]) -> Text {
  if seats.size == Seat.all.size { "All four" } else { listed(seats.map(seat => Text(seat.title))) }
}

// Such as "Viola and Cello, bars 3–4".
pub fn passage(marked: Passage, bars: Bars) -> Text {
  "{seat_titles(marked.seats)}, {Span.of(marked, bars).describe(bars)}"
}

// A sentence for each two parts whose repeats differ.
pub fn unlike_repeats(score: Score, bars: Bars) -> List<Text> {
  var sentences = List<Text>()
  for upper in Seat.all {
    for lower in Seat.all[Int(upper) + 1..] {
      found = score.bars_with_unlike_repeats(upper, lower, bars.meter)
      if found.is_empty() { continue }
      place = "{if found.size == 1 { "bar" } else { "bars" }} {listed(found.map(it => "{bars.first + it}"))}"
      sentences.push("The repeats of {upper.title} and {lower.title} differ in {place}.")
    }
  }

  sentences
}

// Says where some notes are, given their starts in order.
fn extent(ticks: [Int], bars: Bars) -> Text {
  (some(first), some(last)) = (ticks.first(), ticks.last()) else return ""
  if first == last {
    "at {bars.place(first)}"
  } else {
    "from {bars.place(first)} to {bars.place(last)}"
  }
}

// Such as "4 notes", "4 notes the second time" or "4 notes (1 the second time)".
pub fn counted(times: [Time], one: Str, many: Str) -> Text {
  (all, second) = (times.size.with_noun(one, many), times.count(it => it is :second))
  if second == 0 { return all }
  if second == times.size { "{all} the second time" } else { "{all} ({second} the second time)" }
}

fn on_time(time: Time) -> Str {
  if time is :second { " the second time" } else { "" }
}

// A sentence for each two players and each time, such as "Viola and Cello clash on 1 note, at bar
// 2, beat 1."
pub fn differences(all: [Difference], verb: Str, bars: Bars) -> List<Text> {
  ticks_by_pair(all).map((pair, ticks) => {
    count = ticks.size.with_noun("note", "notes")
    "{pair.0.title} and {pair.1.title} {verb} on {count}{on_time(pair.2)}, {extent(ticks, bars)}."
  })
}

// What a retyping ended, for each two players and each time.
pub fn ended_agreements(ended: [Difference], bars: Bars) -> List<Text> {
  ticks_by_pair(ended).map((pair, ticks) => {
    count = ticks.size.with_noun("agreed difference", "agreed differences")
    players = "{pair.0.title} and {pair.1.title}"
    "Ended {count} between {players}{on_time(pair.2)}, {extent(ticks, bars)}"
  })
}

fn ticks_by_pair(all: [Difference]) -> Map<(Seat, Seat, Time), List<Int>> {
  var ticks = Map<(Seat, Seat, Time), List<Int>>()
  for it in all.sorted_by(it => (Int(it.upper), Int(it.lower), Int(it.time), it.tick)) {
    ticks.get_or_insert((it.upper, it.lower, it.time), []).push(it.tick)
  }

  ticks
}

// A sentence for each part and each time that has strokes reversed.
pub fn reversals(trace: Trace, bars: Bars) -> List<Text> {
  var sentences = List<Text>()
  for seat in Seat.all {
    for time in Time.all {
      ticks = trace.reversals.filter(it => it.seat == seat and it.time == time).map(it => it.start)
      if ticks.is_empty() { continue }
      count = ticks.size.with_noun("note", "notes")
      sentences.push("Reverses {count} in {seat.title}{on_time(time)}, {extent(ticks, bars)}.")
    }
  }

  sentences
}

// All that a change asks for. It's worded from the trace alone, since that's what a player accepts.
pub fn change(trace: Trace, bars: Bars, in_full: Seat? = none) -> List<Text> {
  edits(trace, bars, in_full: in_full) + differences(trace.kept_clashes, "agree to differ", bars)
}

const most_edits_spelled_out = 3

// What a change writes in each part. The part `in_full` has every slur and mark named that comes
// or goes, for a player who has only the words to go by.
pub fn edits(trace: Trace, bars: Bars, in_full: Seat? = none) -> List<Text> {
  Seat.all.flat_map(seat => {
    steps = steps_in(trace.edits.filter(it => it.seat == seat))
    if seat != in_full and steps.size > most_edits_spelled_out {
      place = extent(steps.flat_map(step => [step.from, step.to]).sorted(), bars)
      return ["{seat.title}: {steps.size} changes to slurs and marks, {place}"]
    }

    steps.map(step => {
      sentence = "{seat.title}: {step.kind.phrase} {extent([step.from, step.to], bars)}"
      if seat == in_full and step.replaced is some(direction) {
        "{sentence}, in place of the {direction.name}-bow"
      } else {
        sentence
      }
    })
  })
}

// What a retyping took off. These are never summed up, so that each can be proposed again.
pub fn losses(lost: [Bowing], bars: Bars) -> List<Text> {
  var steps = List<Step>()
  for bowing in lost {
    match bowing {
      :slur(from, to) => add_stretch(edit steps, :slur, from, to)
      :mark(start, direction) =>
        steps.push(Step { kind: marking(direction), from: start, to: start })
    }
  }

  steps.map(step => "Took off the {step.kind.phrase} {extent([step.from, step.to], bars)}")
}

table StepKind | phrase: Str {
  slur         | "slur"
  unslur       | "no slur"
  down_bow     | "down-bow"
  up_bow       | "up-bow"
  unmark       | "no mark"
}

// One slur or mark, as a player would count them. `replaced` is a mark that gives way to this one.
data Step { kind: StepKind, from: Int, to: Int, replaced: Direction? = none }

// An edit can be two steps, since a slur and a mark take each other's place.
fn steps_in(edited: [Edit]) -> List<Step> {
  var steps = List<Step>()
  for it in edited {
    if it.slur_from is some(from) {
      add_stretch(edit steps, if it.now is :slurred { :slur } else { :unslur }, from, it.start)
    }

    if mark_step(it.was, it.now) is some(kind) {
      replaced = if (it.was, it.now) is (:marked(direction), :marked(_)) { direction } else { none }
      steps.push(Step { kind, from: it.start, to: it.start, replaced })
    }
  }

  steps
}

// A slur over several notes is one step, so a stretch that goes on from another is joined to it.
fn add_stretch(edit steps: List<Step>, kind: StepKind, from: Int, to: Int) {
  if steps.find_last_where(step => step.kind == kind and step.to == from) is some(index) {
    steps[index].to = to
  } else {
    steps.push(Step { kind, from, to })
  }
}

fn mark_step(was: Bow, now: Bow) -> StepKind? {
  if now is :marked(direction) { return marking(direction) }
  if was is :marked(_) { :unmark } else { none }
}

fn marking(direction: Direction) -> StepKind {
  if direction is :down { :down_bow } else { :up_bow }
}

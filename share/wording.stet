// How the app puts places, changes and clashes into words.
//
// An edit here can break the proofs of `State.rules`, even if it changes no word, since the prover
// reads this code wherever a mutation words its line in the history. A plain `stet prove` may still
// pass on what it remembers. So check with `stet prove --thorough --fresh`, and commit any
// change in proofs/. If a mutation then fails, give it `prove` steps, as `proposals.propose` has.
import ./bowing { Bow, Direction }
import ./change { Trace }
import ./repeats { Time }
import ./retyping { Bowing }
import ./rhythm { Bars }
import ./score { Difference, Passage, Score }
import ./seats { Seat }
import ./span { Span }

// Such as "Ann, Bo and Cy".
pub fn listed(items: [Text], before_last: Str = " and ") -> Text {
  last = items.last() else return ""
  if items.size == 1 { last } else { "{items[..items.size - 1].join(", ")}{before_last}{last}" }
}

fn seat_titles(seats: [Seat]) -> Text {
  if seats.size == Seat.all.size { "All four" } else { listed(seats.map(seat => Text(seat.title))) }
}

// Such as "Viola and Cello, bars 3–4".
pub fn passage(marked: Passage, bars: Bars) -> Text {
  "{seat_titles(marked.seats)}, {Span.of(marked, bars).describe(bars)}"
}

// A sentence for each two parts whose repeats differ.
pub fn unlike_repeats(score: Score, bars: Bars) -> List<Text> {
  var sentences = List<Text>()
  for upper in Seat.all {
    for lower in Seat.all[Int(upper) + 1..] {
      found = score.bars_with_unlike_repeats(upper, lower, bars.meter)
      if found.is_empty() { continue }
      place = "{if found.size == 1 { "bar" } else { "bars" }} {listed(found.map(it => "{bars.first + it}"))}"
      sentences.push("The repeats of {upper.title} and {lower.title} differ in {place}.")
    }
  }

  sentences
}

// Says where some notes are, given their starts in order.
fn extent(ticks: [Int], bars: Bars) -> Text {
  (some(first), some(last)) = (ticks.first(), ticks.last()) else return ""
  if first == last {
    "at {bars.place(first)}"
  } else {
    "from {bars.place(first)} to {bars.place(last)}"
  }
}

// Such as "4 notes", "4 notes the second time" or "4 notes (1 the second time)".
pub fn counted(times: [Time], one: Str, many: Str) -> Text {
  (all, second) = (times.size.with_noun(one, many), times.count(it => it is :second))
  if second == 0 { return all }
  if second == times.size { "{all} the second time" } else { "{all} ({second} the second time)" }
}

fn on_time(time: Time) -> Str {
  if time is :second { " the second time" } else { "" }
}

// A sentence for each two players and each time, such as "Viola and Cello clash on 1 note, at bar
// 2, beat 1."
pub fn differences(all: [Difference], verb: Str, bars: Bars) -> List<Text> {
  groups_of(all, bars).map(it => {
    "{it.players} {verb} on {it.count.with_noun("note", "notes")}{it.time_and_place}."
  })
}

// What a retyping ended, for each two players and each time.
pub fn ended_agreements(ended: [Difference], bars: Bars) -> List<Text> {
  groups_of(ended, bars).map(it => {
    count = it.count.with_noun("agreed difference", "agreed differences")
    "Ended {count} between {it.players}{it.time_and_place}"
  })
}

// The differences between two players on one time, as the pieces of a sentence.
data Group {
  players: Text,  // Such as "Viola and Cello".
  count: Int,
  time_and_place: Text,  // Such as " the second time, at bar 2, beat 1".
}

fn groups_of(all: [Difference], bars: Bars) -> List<Group> {
  var grouped = Map<(Seat, Seat, Time), List<Int>>()
  for it in all.sorted_by(it => (Int(it.upper), Int(it.lower), Int(it.time), it.tick)) {
    grouped.get_or_insert((it.upper, it.lower, it.time), []).push(it.tick)
  }

  grouped.map(((upper, lower, time), ticks) => Group {
    players: "{upper.title} and {lower.title}",
    count: ticks.size,
    time_and_place: "{on_time(time)}, {extent(ticks, bars)}",
  })
}

// A sentence for each part and each time that has strokes reversed.
pub fn reversals(trace: Trace, bars: Bars) -> List<Text> {
  var sentences = List<Text>()
  for seat in Seat.all {
    for time in Time.all {
      ticks = trace.reversals.filter(it => it.seat == seat and it.time == time).map(it => it.start)
      if ticks.is_empty() { continue }
      count = ticks.size.with_noun("note", "notes")
      sentences.push("Reverses {count} in {seat.title}{on_time(time)}, {extent(ticks, bars)}.")
    }
  }

  sentences
}

// All that a change asks for. It's worded from the trace alone, since that's what a player accepts.
pub fn change(trace: Trace, bars: Bars) -> List<Text> {
  edits(trace, bars) + kept_clashes(trace, bars)
}

// The same for a player who has only the words to go by, so their own part is given in full.
pub fn change_for(reader: Seat, trace: Trace, bars: Bars) -> List<Text> {
  sentences = Seat.all.flat_map(seat => {
    if seat == reader { part_in_full(trace, seat, bars) } else { part_in_brief(trace, seat, bars) }
  })

  sentences + kept_clashes(trace, bars)
}

fn kept_clashes(trace: Trace, bars: Bars) -> List<Text> {
  differences(trace.kept_clashes, "agree to differ", bars)
}

// What a change writes in each part.
pub fn edits(trace: Trace, bars: Bars) -> List<Text> {
  Seat.all.flat_map(seat => part_in_brief(trace, seat, bars))
}

const most_edits_spelled_out = 3

fn part_in_brief(trace: Trace, seat: Seat, bars: Bars) -> List<Text> {
  steps = steps_in(trace, seat)
  if steps.size <= most_edits_spelled_out {
    return steps.map(step => "{seat.title}: {step.words(bars)}")
  }

  place = extent(steps.flat_map(step => [step.from, step.to]).sorted(), bars)
  ["{seat.title}: {steps.size} changes to slurs and marks, {place}"]
}

// Names every slur and mark that comes or goes, including a mark that another replaces.
fn part_in_full(trace: Trace, seat: Seat, bars: Bars) -> List<Text> {
  steps_in(trace, seat).map(step => {
    replacing = step.replaced.map(direction => ", in place of the {direction.name}-bow") else ""
    "{seat.title}: {step.words(bars)}{replacing}"
  })
}

// What a retyping took off. These are never summed up, so that each can be proposed again.
pub fn losses(lost: [Bowing], bars: Bars) -> List<Text> {
  var steps = List<Step>()
  for bowing in lost {
    match bowing {
      :slur(from, to) => add_stretch(edit steps, :slur, from, to)
      :mark(start, direction) =>
        steps.push(Step { kind: marking(direction), from: start, to: start })
    }
  }

  steps.map(step => "Took off the {step.words(bars)}")
}

table StepKind | phrase: Str {
  slur         | "slur"
  unslur       | "no slur"
  down_bow     | "down-bow"
  up_bow       | "up-bow"
  unmark       | "no mark"
}

// One slur or mark, as a player would count them. `replaced` is a mark that gives way to this one.
data Step { kind: StepKind, from: Int, to: Int, replaced: Direction? = none }

// Such as "up-bow at bar 2, beat 1".
fn Step.words(self, bars: Bars) -> Text { "{@kind.phrase} {extent([@from, @to], bars)}" }

// An edit can be two steps, since a slur and a mark take each other's place.
fn steps_in(trace: Trace, seat: Seat) -> List<Step> {
  var steps = List<Step>()
  for it in trace.edits.filter(it => it.seat == seat) {
    if it.slur_from is some(from) {
      add_stretch(edit steps, if it.now is :slurred { :slur } else { :unslur }, from, it.start)
    }

    if mark_step(it.was, it.now) is some(kind) {
      replaced = if (it.was, it.now) is (:marked(direction), :marked(_)) { direction } else { none }
      steps.push(Step { kind, from: it.start, to: it.start, replaced })
    }
  }

  steps
}

// A slur over several notes is one step, so a stretch that goes on from another is joined to it.
fn add_stretch(edit steps: List<Step>, kind: StepKind, from: Int, to: Int) {
  if steps.find_last_where(step => step.kind == kind and step.to == from) is some(index) {
    steps[index].to = to
  } else {
    steps.push(Step { kind, from, to })
  }
}

fn mark_step(was: Bow, now: Bow) -> StepKind? {
  if now is :marked(direction) { return marking(direction) }
  if was is :marked(_) { :unmark } else { none }
}

fn marking(direction: Direction) -> StepKind {
  if direction is :down { :down_bow } else { :up_bow }
}

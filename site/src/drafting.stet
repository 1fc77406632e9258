// The ways to add to a change while it's being drafted. Each is given the saved score, and acts on
// what the player sees, which is that score with the draft so far.
import ../../share/bowing { Bow, Direction, Part }
import ../../share/change { Change, Rebowing }
import ../../share/repeats { Time, repeat_at }
import ../../share/score { Difference, Passage, Score }
import ../../share/seats { Seat }
import ./drawing/picture { Spot }

fn drafted_part(draft: Change, score: Score, seat: Seat) -> Part {
  draft.rebow_part(seat, score.part(seat))
}

// Putting a note back as it's saved takes it out of the draft.
fn set_bow(edit draft: Change, score: Score, seat: Seat, index: Int, bow: Bow) {
  note = score.part(seat).notes[index]
  draft.rebowings.retain(it => it.seat != seat or it.start != note.start)
  if bow != note.bow {
    draft.rebowings.push(Rebowing { seat, start: note.start, bow })
  }
}

// A mark goes on the first note of its stroke. Asking for the one that's there takes it off.
pub fn toggle_mark(edit draft: Change, score: Score, spot: Spot, direction: Direction) {
  part = drafted_part(draft, score, spot.seat)
  (first, _) = part.stroke_around(part.index_at(spot.start) else return)
  bow: Bow = if part.notes[first].bow == :marked(direction) {
    :alternating
  } else {
    :marked(direction)
  }

  set_bow(edit draft, score, spot.seat, first, bow)
}

// Adds the next note to this one's stroke, and returns it.
pub fn extend_slur(edit draft: Change, score: Score, spot: Spot) -> Spot? {
  part = drafted_part(draft, score, spot.seat)
  (_, last) = part.stroke_around(try part.index_at(spot.start))
  if not part.can_slur_onto(last + 1) { return none }
  set_bow(edit draft, score, spot.seat, last + 1, :slurred)
  Spot { seat: spot.seat, start: part.notes[last + 1].start }
}

pub fn remove_slur(edit draft: Change, score: Score, spot: Spot) {
  part = drafted_part(draft, score, spot.seat)
  (first, last) = part.stroke_around(part.index_at(spot.start) else return)
  for index in first + 1..=last { set_bow(edit draft, score, spot.seat, index, :alternating) }
}

pub fn agree_to_differ(edit draft: Change, clashes: [Difference]) {
  draft.differences = Set.of(draft.differences + clashes).into_list()
}

// Everyone who clashes with `model` in this passage takes the model's bowing there, on both times.
// A clash that the draft asks to keep counts as agreed.
pub fn follow(edit draft: Change, score: Score, passage: Passage, model: Seat) {
  var drafted = draft.rebow(score)
  drafted.agreed.extend(draft.trace(score).kept_clashes)
  chosen = Set.of(drafted.agreed_differences())
  var lead = Lead.of(model, drafted.part(model), passage, drafted.agreed, chosen)
  followers = passage.seats.filter(seat => seat != model)
  loop {
    parts = followers.map(seat => (seat, lead.followed_by(seat, drafted.part(seat))))

    // All that can be left is a second time on which the model's own bow comes out the other way.
    if parts.flat_map(((seat, part)) => lead.clashes(seat, part)).min_by(it => it.tick)
        is some(clash) {
      lead = Lead.of(model, steadied(lead.part, clash.tick), passage, drafted.agreed, chosen)
      continue
    }

    for (seat, part) in parts + [(model, lead.part)] {
      if part == drafted.part(seat) { continue }
      for index, note in part.notes { set_bow(edit draft, score, seat, index, note.bow) }
    }

    return
  }
}

// The player who is being matched. Of the `agreed` differences, the `chosen` ones stood when Match
// was pressed, and are kept.
data Lead {
  seat: Seat,
  part: Part,
  passage: Passage,
  directions: Map<(Int, Time), Direction>,
  agreed: Set<Difference>,
  chosen: Set<Difference>,
}

fn Lead.of(
  seat: Seat,
  take part: Part,
  passage: Passage,
  agreed: Set<Difference>,
  chosen: Set<Difference>,
) -> Lead {
  directions = directions_in(part).filter((key, _) => passage.covers(seat, key.0))
  Lead { seat, part, passage, directions, agreed, chosen }
}

fn directions_in(part: Part) -> Map<(Int, Time), Direction> {
  Map.of(part.played(), note => ((note.start, note.time), note.direction))
}

// Which way a follower's note should go, if the model has one to compare it with.
fn Lead.wanted(self, seat: Seat, start: Int, time: Time) -> Direction? {
  led = try @directions.get((start, time))
  if @chosen.has(Difference.between(seat, @seat, start, time: time)) { led.opposite() } else { led }
}

fn Lead.clashes(self, seat: Seat, part: Part) -> List<Difference> {
  part.played()
    .filter(note => @directions.get((note.start, note.time)) == note.direction.opposite())
    .map(note => Difference.between(seat, @seat, note.start, time: note.time))
    .filter(difference => not @agreed.has(difference))
}

// A bowing is written once, so a repeated note that's agreed on just one time can't always be kept
// apart then and match on the other. Matching comes first, in a repeat where they conflict.
fn Lead.followed_by(self, seat: Seat, part: Part) -> Part {
  is_off = part.played().any(it => @wanted(seat, it.start, it.time) == it.direction.opposite())
  if not is_off { return part }

  var lead = copy self
  loop {
    rebowed = lead.rebow(seat, part)
    clashing = lead.clashes(seat, rebowed).filter_map(it => repeat_at(part.repeats, it.tick))
    one_sided = lead.chosen.filter(it => {
      clashing.any(repeat => repeat.plays_twice(it.tick))
        and lead.directions.has((it.tick, Time.second))
        and not Time.all.all(time => lead.chosen.has(Difference { ..it, time }))
    })

    if one_sided.is_empty() { return rebowed }
    lead.agreed.remove_all(one_sided)
    lead.chosen.remove_all(one_sided)
  }
}

// The model's slurs and marks are copied where they fit, and a mark is added only where plain
// alternation would go the wrong way. One that's added for the second time keeps the direction that
// the note had the first, so it turns nothing round that's been played already.
fn Lead.rebow(self, seat: Seat, part: Part) -> Part {
  turns = part.turns()
  var rebowed = copy part, first_times = List<Direction>(), previous: Direction? = none
  for i, turn in turns {
    if @wanted(seat, part.notes[turn.index].start, turn.time) is some(wanted) {
      if turn.time is :first {
        rebowed.set_bow(turn.index, bow_going(wanted, previous, @preferred(seat, part, turn.index)))
      } else if first_times[turn.index] == wanted
          and rebowed.bow_after(turns.get(i - 1), turn).after(previous) != wanted {
        rebowed.set_bow(turn.index, :marked(wanted))
      }
    }

    direction = rebowed.bow_after(turns.get(i - 1), turn).after(previous)
    if turn.time is :first { first_times.push(direction) }
    previous = direction
  }

  rebowed
}

// The bowing that a follower's note gets if that goes the right way.
fn Lead.preferred(self, seat: Seat, part: Part, index: Int) -> Bow {
  note = part.notes[index]
  if @agreed.has(Difference.between(seat, @seat, note.start)) { return note.bow }
  led = @part.index_at(note.start) else panic("the model has a note here")
  stroke_start = @part.notes[@part.stroke_around(led).0].start
  can_slur = part.can_slur_onto(index) and part.notes[index - 1].start >= stroke_start
  if @part.notes[led].bow is not :slurred or can_slur { @part.notes[led].bow } else { :alternating }
}

// Adds a mark that has the note at `tick` go the same way both times. That's usually on its own
// stroke. If it's slurred from before the repeat, the repeat's last stroke or its own is turned
// round instead, and only if both fail does a mark take the slur's place.
fn steadied(part: Part, tick: Int) -> Part {
  (some(index), some(repeat)) = (part.index_at(tick), repeat_at(part.repeats, tick))
    else panic("only a repeated note is left clashing")
  last = part.notes.partition_point(note => note.start < repeat.end) - 1
  directions = directions_in(part).filter((key, _) => key.1 is :first).values()
  (own, closing) = (part.stroke_around(index).0, part.stroke_around(last).0)
  marks = [
    (own, directions[own]),
    (closing, directions[closing].opposite()),
    (own, directions[own].opposite()),
    (index, directions[index]),
  ]
  for (at, direction) in marks {
    if part.notes[at].bow is :marked(_) { continue }
    var marked = copy part
    marked.set_bow(at, :marked(direction))
    now = directions_in(marked)
    if now.get((tick, Time.first)) == now.get((tick, Time.second)) { return marked }
  }

  panic("a marked note goes the same way both times")
}

fn bow_going(wanted: Direction, previous: Direction?, preferred: Bow) -> Bow {
  [preferred, Bow.alternating].first_where(bow => bow.after(previous) == wanted)
    else :marked(wanted)
}

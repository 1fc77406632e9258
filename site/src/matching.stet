// "Match" drafts the bowings that bring a passage's other players, the followers, along with one
// of them, the matched player. Like the tools in drafting.stet, it acts on the score with the draft
// so far.
import ../../share/bowing { Bow, Direction, Part }
import ../../share/change { Change }
import ../../share/repeats { Time, repeat_at }
import ../../share/score { Difference, Passage, Score }
import ../../share/seats { Seat }
import ./drafting

// Everyone who clashes with `matched` in this passage takes that player's bowing there, on both
// times. A clash that the draft asks to keep counts as agreed.
pub fn draft_match(edit draft: Change, score: Score, passage: Passage, matched: Seat) {
  var drafted = draft.rebow(score)
  drafted.agreed.extend(draft.trace(score).kept_clashes)
  var target = Target {
    seat: matched,
    part: drafted.part(matched),
    directions: directions_within(passage, matched, drafted.part(matched)),
    may_differ: drafted.agreed,
    must_differ: Set.of(drafted.agreed_differences()),
  }

  followers = passage.seats.filter(seat => seat != matched)

  // This ends, since it only goes round again after marking a note that had no mark.
  loop {
    parts = followers.map(seat => (seat, target.followed_by(seat, drafted.part(seat))))

    // All that can be left is a second time on which the matched part comes out the other way.
    if parts.flat_map(((seat, part)) => target.clashes(seat, part)).min_by(it => it.tick)
        is some(clash) {
      target.part = steadied(target.part, clash.tick)
      target.directions = directions_within(passage, matched, target.part)
      continue
    }

    for (seat, part) in parts + [(matched, target.part)] {
      if part == drafted.part(seat) { continue }
      for index, note in part.notes { drafting.set_bow(edit draft, score, seat, index, note.bow) }
    }

    return
  }
}

// What the followers aim for.
data Target {
  // The matched player, their part, and which way it goes in the passage.
  seat: Seat,
  part: Part,
  directions: Map<(Int, Time), Direction>,

  // Every agreement, even one whose notes the draft has made match. None of these is a clash.
  may_differ: Set<Difference>,

  // Those of them whose notes were opposed when Match was pressed, which it keeps that way.
  must_differ: Set<Difference>,
}

fn directions_in(part: Part) -> Map<(Int, Time), Direction> {
  Map.of(part.played(), note => ((note.start, note.time), note.direction))
}

fn directions_within(passage: Passage, seat: Seat, part: Part) -> Map<(Int, Time), Direction> {
  directions_in(part).filter(((start, _), _) => passage.covers(seat, start))
}

// ## Rebowing a follower

// Which way a follower's note should go, if the matched player has one to compare it with.
fn Target.wanted(self, seat: Seat, start: Int, time: Time) -> Direction? {
  theirs = try @directions.get((start, time))
  is_kept_apart = @must_differ.has(Difference.between(seat, @seat, start, time: time))
  if is_kept_apart { theirs.opposite() } else { theirs }
}

fn Target.clashes(self, seat: Seat, part: Part) -> List<Difference> {
  part.played()
    .filter(note => @directions.get((note.start, note.time)) == note.direction.opposite())
    .map(note => Difference.between(seat, @seat, note.start, time: note.time))
    .filter(difference => not @may_differ.has(difference))
}

// A bowing is written once, so a repeated note that's agreed on just one time can't always be kept
// apart then and match on the other. Matching comes first, in a repeat where they conflict.
fn Target.followed_by(self, seat: Seat, part: Part) -> Part {
  is_off = part.played().any(it => @wanted(seat, it.start, it.time) == it.direction.opposite())
  if not is_off { return part }

  var target = copy self

  // This ends, since it only goes round again after taking something out of `must_differ`.
  loop {
    rebowed = target.rebow(seat, part)
    clashing = target.clashes(seat, rebowed).filter_map(it => repeat_at(part.repeats, it.tick))
    one_sided = target.must_differ.filter(it => {
      clashing.any(repeat => repeat.plays_twice(it.tick))
        and target.directions.has((it.tick, Time.second))
        and not Time.all.all(time => target.must_differ.has(Difference { ..it, time }))
    })

    if one_sided.is_empty() { return rebowed }
    target.may_differ.remove_all(one_sided)
    target.must_differ.remove_all(one_sided)
  }
}

// The matched player's slurs and marks are copied where they fit, and a mark is added only where
// plain alternation would go the wrong way. One that's added for the second time keeps the
// direction that the note had the first, so it turns nothing round that's been played already.
fn Target.rebow(self, seat: Seat, part: Part) -> Part {
  turns = part.turns()
  var rebowed = copy part, first_times = List<Direction>(), previous: Direction? = none
  for i, turn in turns {
    if @wanted(seat, part.notes[turn.index].start, turn.time) is some(wanted) {
      if turn.time is :first {
        rebowed.set_bow(turn.index, bow_going(wanted, previous, @preferred(seat, part, turn.index)))
      } else if first_times[turn.index] == wanted
          and rebowed.bow_after(turns.get(i - 1), turn).after(previous) != wanted {
        rebowed.set_bow(turn.index, :marked(wanted))
      }
    }

    direction = rebowed.bow_after(turns.get(i - 1), turn).after(previous)
    if turn.time is :first { first_times.push(direction) }
    previous = direction
  }

  rebowed
}

// The bowing that a follower's note gets if that goes the right way.
fn Target.preferred(self, seat: Seat, part: Part, index: Int) -> Bow {
  note = part.notes[index]
  if @may_differ.has(Difference.between(seat, @seat, note.start)) { return note.bow }
  theirs = @part.index_at(note.start) else panic("the matched player has a note here")
  stroke_start = @part.notes[@part.stroke_around(theirs).0].start
  can_slur = part.can_slur_onto(index) and part.notes[index - 1].start >= stroke_start
  bow = @part.notes[theirs].bow
  if bow is not :slurred or can_slur { bow } else { :alternating }
}

fn bow_going(wanted: Direction, previous: Direction?, preferred: Bow) -> Bow {
  [preferred, Bow.alternating].first_where(bow => bow.after(previous) == wanted)
    else :marked(wanted)
}

// ## Marking the matched part

// Marks one more note, so that the note at `tick` goes the same way both times.
fn steadied(part: Part, tick: Int) -> Part {
  (some(index), some(repeat)) = (part.index_at(tick), repeat_at(part.repeats, tick))
    else panic("only a repeated note is left clashing")
  last = part.notes.partition_point(note => note.start < repeat.end) - 1
  first_times = directions_in(part).filter(((_, time), _) => time is :first).values()
  (own_stroke, last_stroke) = (part.stroke_around(index).0, part.stroke_around(last).0)

  // The first of these usually does it. The rest are for a note that's slurred from before the
  // repeat, and only if all else fails does a mark take the slur's place.
  pin_own_stroke = (own_stroke, first_times[own_stroke])
  turn_last_stroke = (last_stroke, first_times[last_stroke].opposite())
  turn_own_stroke = (own_stroke, first_times[own_stroke].opposite())
  replace_slur = (index, first_times[index])
  for (at, direction) in [pin_own_stroke, turn_last_stroke, turn_own_stroke, replace_slur] {
    if part.notes[at].bow is :marked(_) { continue }
    var marked = copy part
    marked.set_bow(at, :marked(direction))
    now = directions_in(marked)
    if now.get((tick, Time.first)) == now.get((tick, Time.second)) { return marked }
  }

  panic("a marked note goes the same way both times")
}

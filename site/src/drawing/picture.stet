// What's to be drawn: a score, with what a change would do to it.
import /share/bowing { Bow, Direction, Played }
import /share/change { Change }
import /share/repeats { Time }
import /share/rhythm { Bars }
import /share/score { Difference, Passage, Score }
import /share/seats { Seat }

// One note of the score.
pub data Spot { seat: Seat, start: Int }

// `offset` is how far beside the column its line runs, so that no kind can hide another.
pub table LinkKind | phrase: Str                  | offset: F64 {
  new_clash        | "would clash with"           | -11.0
  clash            | "clashes with"               | -14.0
  to_agree         | "would agree to differ from" | 14.0
  agreed           | "agreed to differ from"      | 11.0
}

// A line between two notes that go opposite ways.
pub data Link { key difference: Difference, kind: LinkKind }

pub data Picture {
  score: Score,
  bars: Bars,
  links: List<Link>,
  edited: Set<Spot> = Set(),
  reversed: Set<(Spot, Time)> = Set(),
}

pub fn Picture.of(before: Score, bars: Bars, change: Change = Change {}) -> Picture {
  (score, trace) = (change.rebow(before), change.trace(before))
  (new_clashes, kept) = (Set.of(trace.new_clashes), Set.of(trace.kept_clashes))
  clashes = score.clashes().map(difference => Link {
    difference,
    kind: if new_clashes.has(difference) {
      :new_clash
    } else if kept.has(difference) {
      :to_agree
    } else {
      :clash
    },
  })

  Picture {
    score,
    bars,
    links: score.agreed_differences().map(difference => Link { difference, kind: :agreed })
      + clashes,
    edited: Set.of(trace.edits.map(it => Spot { seat: it.seat, start: it.start })),
    reversed: Set.of(trace.reversals.map(it => (Spot { seat: it.seat, start: it.start }, it.time))),
  }
}

// Passages take turns at three colors, so that those which overlap can be told apart.
pub fn tint_of(passage: Passage, score: Score) -> Int {
  (score.passages.sorted_by(it => it.start).find(passage) else 0) % 3
}

// One time that a note is played. It's `is_slurred` if the slur holds that time.
pub data Playing {
  key time: Time,
  direction: Direction,
  is_slurred: Bool,
  is_reversed: Bool,
  links: List<Link>,
}

// `playings` has the first time, and then the second if there is one.
pub data DrawnNote { key spot: Spot, bow: Bow, is_edited: Bool, playings: List<Playing> }

pub fn Picture.notes(self, seat: Seat) -> List<DrawnNote> {
  part = @score.part(seat)
  (turns, links) = (part.turns(), @links.filter(link => link.difference.involves(seat)))
  var notes = part.notes.map(note => {
    spot = Spot { seat, start: note.start }
    DrawnNote { spot, bow: note.bow, is_edited: @edited.has(spot), playings: [] }
  })

  for i, Played { start, time, direction } in part.played() {
    notes[turns[i].index].playings.push(Playing {
      time,
      direction,
      is_slurred: part.bow_after(turns.get(i - 1), turns[i]) is :slurred,
      is_reversed: @reversed.has((Spot { seat, start }, time)),
      links: links.filter(link => link.difference.tick == start and link.difference.time == time),
    })
  }

  notes
}

// A repeated note has a sign for each time, unless they're alike and there's nothing to tell of
// either.
pub fn DrawnNote.has_two_signs(self) -> Bool {
  [first, second] = @playings else return false
  first.is_reversed or not first.links.is_empty() or second != Playing { ..first, time: :second }
}

// A note that has several links is ringed for the most urgent.
pub fn Playing.ring(self) -> LinkKind? { @links.map(link => link.kind).min_by(kind => Int(kind)) }

// All that the drawing shows of a note, for someone who can't see it.
pub fn DrawnNote.describe(self, bars: Bars) -> Text {
  facts = if @has_two_signs() {
    @playings.map(it => "{it.time.name} time {@describe_playing(it)}").join("; ")
  } else {
    @describe_playing(@playings[0])
  }

  "{@spot.seat.title}, {bars.place(@spot.start)}: {facts}"
}

fn DrawnNote.describe_playing(self, playing: Playing) -> Text {
  var facts: List<Text> = ["{playing.direction.name}-bow"]
  if playing.is_slurred { facts.push("slurred") }
  if @bow is :marked(_) { facts.push("marked") }
  if playing.is_reversed { facts.push("reversed") }
  for Link { difference, kind } in playing.links {
    other = if difference.upper == @spot.seat { difference.lower } else { difference.upper }
    facts.push("{kind.phrase} {other.title}")
  }

  facts.join(", ")
}

// The runs of neighboring notes that pass a test, each as its first and its last index.
pub fn runs(notes: [DrawnNote], test: fn(DrawnNote) -> Bool) -> List<(Int, Int)> {
  var found = List<(Int, Int)>()
  for i, note in notes {
    if not test(note) { continue }
    if found.last()?.1 == i - 1 { found[found.size - 1].1 = i } else { found.push((i, i)) }
  }

  found
}

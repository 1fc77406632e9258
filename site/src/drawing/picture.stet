// What's to be drawn: a score, with what a change would do to it.
import /share/bowing { Bow, Direction }
import /share/change { Change }
import /share/rhythm { Bars }
import /share/score { Difference, Passage, Score }
import /share/seats { Seat }

// One note of the score.
pub data Spot { seat: Seat, start: Int }

// `offset` is how far beside the column its line runs, so that no kind can hide another.
pub table LinkKind | phrase: Str                  | offset: F64 {
  new_clash        | "would clash with"           | -11.0
  clash            | "clashes with"               | -14.0
  to_agree         | "would agree to differ from" | 14.0
  agreed           | "agreed to differ from"      | 11.0
}

// A line between two notes that go opposite ways.
pub data Link { key difference: Difference, kind: LinkKind }

pub data Picture {
  score: Score,
  bars: Bars,
  links: List<Link>,
  edited: Set<Spot> = Set(),
  reversed: Set<Spot> = Set(),
}

pub fn Picture.of(before: Score, bars: Bars, change: Change = Change {}) -> Picture {
  (score, trace) = (change.rebow(before), change.trace(before))
  (new_clashes, kept) = (Set.of(trace.new_clashes), Set.of(trace.kept_clashes))
  clashes = score.clashes().map(difference => Link {
    difference,
    kind: if new_clashes.has(difference) {
      :new_clash
    } else if kept.has(difference) {
      :to_agree
    } else {
      :clash
    },
  })

  Picture {
    score,
    bars,
    links: score.agreed_differences().map(difference => Link { difference, kind: :agreed })
      + clashes,
    edited: Set.of(trace.edits.map(it => Spot { seat: it.seat, start: it.start })),
    reversed: Set.of(trace.reversals.map(it => Spot { seat: it.seat, start: it.start })),
  }
}

// Passages take turns at three colors, so that those which overlap can be told apart.
pub fn tint_of(passage: Passage, score: Score) -> Int {
  (score.passages.sorted_by(it => it.start).find(passage) else 0) % 3
}

pub data DrawnNote {
  key spot: Spot,
  bow: Bow,
  direction: Direction,
  is_edited: Bool,
  is_reversed: Bool,
  links: List<Link>,
}

pub fn Picture.notes(self, seat: Seat) -> List<DrawnNote> {
  part = @score.part(seat)
  played = part.played().filter(note => note.time is :first)
  links = @links.filter(link => link.difference.involves(seat))
  List.filled_by(played.size, i => {
    spot = Spot { seat, start: played[i].start }
    DrawnNote {
      spot,
      bow: part.notes[i].bow,
      direction: played[i].direction,
      is_edited: @edited.has(spot),
      is_reversed: @reversed.has(spot),
      links: links.filter(link => link.difference.tick == spot.start),
    }
  })
}

// A note that has several links is ringed for the most urgent.
pub fn DrawnNote.ring(self) -> LinkKind? { @links.map(link => link.kind).min_by(kind => Int(kind)) }

// All that the drawing shows of a note, for someone who can't see it.
pub fn DrawnNote.describe(self, bars: Bars) -> Text {
  var facts: List<Text> = ["{@direction.name}-bow"]
  if @bow is :slurred { facts.push("slurred") }
  if @bow is :marked(_) { facts.push("marked") }
  if @is_reversed { facts.push("reversed") }
  for Link { difference, kind } in @links {
    other = if difference.upper == @spot.seat { difference.lower } else { difference.upper }
    facts.push("{kind.phrase} {other.title}")
  }

  "{@spot.seat.title}, {bars.place(@spot.start)}: {facts.join(", ")}"
}

// The runs of neighboring notes that pass a test, each as its first and its last index.
pub fn runs(notes: [DrawnNote], test: fn(DrawnNote) -> Bool) -> List<(Int, Int)> {
  var found = List<(Int, Int)>()
  for i, note in notes {
    if not test(note) { continue }
    if found.last()?.1 == i - 1 { found[found.size - 1].1 = i } else { found.push((i, i)) }
  }

  found
}

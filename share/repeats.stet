// A part's repeats, which are placed by ticks as the part is written, straight through, and the
// order of playing that they give.
import ./rhythm { max_notes }

// It runs from `start` until just before `end`. A first ending runs to `end` too, and the second
// ending then begins there.
pub data Repeat { start: Int, first_ending: Int? = none, end: Int }

// Each repeat and each first ending takes some time, and no repeat is inside another.
pub fn are_in_order(repeats: [Repeat]) -> Bool {
  repeats.all(
    it => it.start < it.end and (it.first_ending is not some(at) or it.start < at < it.end)
  ) and every i in 1..repeats.size { repeats[i - 1].end <= repeats[i].start }
}

// Whether a second ending begins after `from`, and no later than `to`.
pub fn enters_second_ending(repeats: [Repeat], from: Int, to: Int) -> Bool {
  repeats.any(it => it.first_ending is not none and from < it.end <= to)
}

// A note that's played once has only a first time.
pub type Time = first | second

// One playing of the note at `index`.
pub data Turn { index: Int, time: Time }

// Whether what starts at this tick is played again.
pub fn Repeat.plays_twice(self, tick: Int) -> Bool {
  claim if @first_ending is none { result == (@start <= tick and tick < @end) }
  claim if @first_ending is some(ending) { result == (@start <= tick and tick < ending) }

  @start <= tick < (@first_ending else @end)
}

// The repeat that plays this tick twice.
pub fn repeat_at(repeats: [Repeat], tick: Int) -> Repeat? {
  proved require are_in_order(repeats)
  claim result is not some(found) or (repeats.has(found) and found.plays_twice(tick))
  claim every repeat in repeats {
    if repeat.plays_twice(tick) { result == repeat }
  }

  repeat = try repeats.get(repeats.partition_point(it => it.end <= tick))
  if repeat.plays_twice(tick) { repeat } else { none }
}

// The turns of the notes that have these starts.
pub fn order_of_playing(starts: [Int], repeats: [Repeat]) -> List<Turn> {
  proved require are_in_order(repeats)
  proved require starts.size <= max_notes
  proved require every i in 1..starts.size { starts[i - 1] < starts[i] }
  claim never panics
  claim result.size <= 2 * starts.size

  claim every turn: Turn { result.has(turn) == is_played(turn, starts, repeats) }

  // There's only one such order, and it has no turn twice.
  claim every j, later in result {
    every i in 0..j { comes_before(result[i], later, starts, repeats) }
  }

  var queue = List<Due>()
  for index, start in starts {
    invariant queue.size <= 2 * index
    invariant every due in queue { due.turn.index < index and is_due(due, starts, repeats) }
    invariant every turn: Turn {
      if turn.index < index and is_played(turn, starts, repeats) {
        any due in queue { due.turn == turn }
      }
    }

    invariant every j, due in queue {
      every i in 0..j { queue[i].turn != due.turn }
    }

    queue.push(Due { tick: start, turn: Turn { index, time: :first } })
    if repeat_at(repeats, start) is some(repeat) {
      queue.push(Due { tick: repeat.end, turn: Turn { index, time: :second } })
    }
  }

  queue.sort_by(due => (due.tick, due.turn.index))
  prove every due in queue { is_due(due, starts, repeats) }
  prove every j, due in queue {
    every i in 0..j { queue[i].turn != due.turn }
  }

  prove every j, later in queue {
    every i in 0..j { comes_before(queue[i].turn, later.turn, starts, repeats) }
  } by {
    due_in_order(queue[i], later, starts, repeats)
  }

  queue.map(due => due.turn)
}

// A second time is due at its repeat's end, ahead of any note that's written there.
data Due { tick: Int, turn: Turn }

// Every note is played, and those in a repeat but not in its first ending are played again.
spec fn is_played(turn: Turn, starts: [Int], repeats: [Repeat]) -> Bool {
  start = starts.get(turn.index) else return false
  turn.time is :first or any repeat in repeats { repeat.plays_twice(start) }
}

spec fn is_due(due: Due, starts: [Int], repeats: [Repeat]) -> Bool {
  start = starts.get(due.turn.index) else return false
  match due.turn.time {
    :first => due.tick == start
    :second => any repeat in repeats { repeat.plays_twice(start) and repeat.end == due.tick }
  }
}

proof fn due_in_order(a: Due, b: Due, starts: [Int], repeats: [Repeat]) {
  require are_in_order(repeats) and every i in 1..starts.size { starts[i - 1] < starts[i] }
  require is_due(a, starts, repeats) and is_due(b, starts, repeats) and a.turn != b.turn
  require (a.tick, a.turn.index) <= (b.tick, b.turn.index)
  claim comes_before(a.turn, b.turn, starts, repeats)

  prove every j, start in starts {
    every i in 0..j { starts[i] < start }
  }

  prove every j, repeat in repeats {
    every i in 0..j { repeats[i].end <= repeat.start }
  }
}

// The music goes on to a repeat's end, goes back for the second time, and only then goes on.
spec fn comes_before(a: Turn, b: Turn, starts: [Int], repeats: [Repeat]) -> Bool {
  (some(at_a), some(at_b)) = (starts.get(a.index), starts.get(b.index)) else return false
  match (a.time, b.time) {
    (:first, :second) => any repeat in repeats { repeat.plays_twice(at_b) and at_a < repeat.end }
    (:second, :first) => any repeat in repeats { repeat.plays_twice(at_a) and repeat.end <= at_b }
    else => at_a < at_b
  }
}

pub table Sign  | typed: Str {
  open          | "|:"
  close         | ":|"
  first_ending  | "[1"
  second_ending | "[2"
}

pub data PlacedSign { sign: Sign, tick: Int }

// A moment in the bar that the sign belongs to. One that closes a repeat belongs to what's before
// it.
pub fn PlacedSign.moment(self) -> Int {
  if @sign is :close { @tick - 1 } else { @tick }
}

// The signs that stand for these repeats, with a first `|:` whether or not it was typed.
pub fn signs_of(repeats: [Repeat]) -> List<PlacedSign> {
  var signs = List<PlacedSign>()
  for repeat in repeats {
    signs.push(PlacedSign { sign: :open, tick: repeat.start })
    signs.push(PlacedSign { sign: :close, tick: repeat.end })
    if repeat.first_ending is some(tick) {
      signs.push(PlacedSign { sign: :first_ending, tick })
      signs.push(PlacedSign { sign: :second_ending, tick: repeat.end })
    }
  }

  signs
}

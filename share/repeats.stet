// A part's repeats, which are placed by ticks as the part is written, straight through, and the
// order of playing that they give.

// It runs from `start` until just before `end`. A first ending runs to `end` too, and the second
// ending then begins there.
pub data Repeat { start: Int, first_ending: Int? = none, end: Int }

// Each repeat and each first ending takes some time, and no repeat is inside another.
pub fn are_in_order(repeats: [Repeat]) -> Bool {
  repeats.all(
    it => it.start < it.end and (it.first_ending is not some(at) or it.start < at < it.end)
  ) and every i in 1..repeats.size { repeats[i - 1].end <= repeats[i].start }
}

// Whether a second ending begins after `from`, and no later than `to`.
pub fn enters_second_ending(repeats: [Repeat], from: Int, to: Int) -> Bool {
  repeats.any(it => it.first_ending is not none and from < it.end <= to)
}

// A note that's played once has only a first time.
pub type Time = first | second

// One playing of the note at `index`.
pub data Turn { index: Int, time: Time }

// Whether what starts at this tick is played again.
pub fn Repeat.plays_twice(self, tick: Int) -> Bool { @start <= tick < (@first_ending else @end) }

// The repeat that plays this tick twice.
pub fn repeat_at(repeats: [Repeat], tick: Int) -> Repeat? {
  proved require are_in_order(repeats)
  claim result is not some(found) or (repeats.has(found) and found.plays_twice(tick))
  claim every repeat in repeats {
    if repeat.plays_twice(tick) { result == repeat }
  }

  repeat = try repeats.get(repeats.partition_point(it => it.end <= tick))
  if repeat.plays_twice(tick) { repeat } else { none }
}

// The turns of the notes that have these starts.
pub fn order_of_playing(starts: [Int], repeats: [Repeat]) -> List<Turn> {
  proved require are_in_order(repeats)

  // A second time is due at its repeat's end, ahead of any note that's written there.
  var turns = List<(Int, Int, Turn)>()
  for index, start in starts {
    turns.push((start, start, Turn { index, time: :first }))
    if repeat_at(repeats, start) is some(repeat) {
      turns.push((repeat.end, start, Turn { index, time: :second }))
    }
  }

  turns.sort_by(it => (it.0, it.1))
  turns.map(it => it.2)
}

pub table Sign  | typed: Str {
  open          | "|:"
  close         | ":|"
  first_ending  | "[1"
  second_ending | "[2"
}

pub data PlacedSign { sign: Sign, tick: Int }

// A moment in the bar that the sign belongs to. One that closes a repeat belongs to what's before
// it.
pub fn PlacedSign.moment(self) -> Int {
  if @sign is :close { @tick - 1 } else { @tick }
}

// The signs that stand for these repeats, with a first `|:` whether or not it was typed.
pub fn signs_of(repeats: [Repeat]) -> List<PlacedSign> {
  var signs = List<PlacedSign>()
  for repeat in repeats {
    signs.push(PlacedSign { sign: :open, tick: repeat.start })
    signs.push(PlacedSign { sign: :close, tick: repeat.end })
    if repeat.first_ending is some(tick) {
      signs.push(PlacedSign { sign: :first_ending, tick })
      signs.push(PlacedSign { sign: :second_ending, tick: repeat.end })
    }
  }

  signs
}

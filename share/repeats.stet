// A part's repeats, which are placed by ticks as the part is written, straight through.

// It runs from `start` until just before `end`. A first ending runs to `end` too, and the second
// ending then begins there.
pub data Repeat { start: Int, first_ending: Int? = none, end: Int }

// Each repeat and each first ending takes some time, and no repeat is inside another.
pub fn are_in_order(repeats: [Repeat]) -> Bool {
  repeats.all(
    it => it.start < it.end and (it.first_ending is not some(at) or it.start < at < it.end)
  ) and every i in 1..repeats.size { repeats[i - 1].end <= repeats[i].start }
}

// Whether a second ending begins after `from`, and no later than `to`.
pub fn enters_second_ending(repeats: [Repeat], from: Int, to: Int) -> Bool {
  repeats.any(it => it.first_ending is not none and from < it.end <= to)
}

pub table Sign  | typed: Str {
  open          | "|:"
  close         | ":|"
  first_ending  | "[1"
  second_ending | "[2"
}

pub data PlacedSign { sign: Sign, tick: Int }

// A moment in the bar that the sign belongs to. One that closes a repeat belongs to what's before
// it.
pub fn PlacedSign.moment(self) -> Int {
  if @sign is :close { @tick - 1 } else { @tick }
}

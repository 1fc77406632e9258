// A passage as the leader enters it, in bars and beats.
import ./rhythm { Bars, max_bars }
import ./score { Passage, PassageName }
import ./seats { Seat }

pub type Beat = Int where 1 <= it <= 12, "Enter a beat from 1 to 12."

// It includes the whole of its last beat.
pub data Span {
  name: PassageName,
  first_bar: Int,
  first_beat: Beat,
  last_bar: Int,
  last_beat: Beat,
  seats: List<Seat>,
}

// `field` is the part of the Span that's at fault.
pub data Misfit { field: Text, message: Text }

pub fn Span.of(passage: Passage, bars: Bars) -> Span {
  Span {
    name: passage.name,
    first_bar: bars.number_at(passage.start),
    first_beat: bars.beat_at(passage.start),
    last_bar: bars.number_at(passage.end - 1),
    last_beat: bars.beat_at(passage.end - 1),
    seats: passage.seats,
  }
}

pub fn Span.passage(self, id: Str, bars: Bars) -> Passage {
  // It has every moment from the first beat through the last, and no other.
  claim if succeeds {
    every tick in 0..max_bars * bars.meter.bar_ticks() {
      place = (bars.number_at(tick), bars.beat_at(tick))
      (result.start <= tick < result.end)
        == ((@first_bar, @first_beat) <= place <= (@last_bar, @last_beat))
    }
  }

  claim if succeeds {
    every seat: Seat { result.seats.has(seat) == @seats.has(seat) }
  }

  check_bar(@first_bar, "first_bar", bars)
  check_beat(@first_beat, "first_beat", bars)
  check_bar(@last_bar, "last_bar", bars)
  check_beat(@last_beat, "last_beat", bars)
  (start, end) = (bars.tick_of(@first_bar, @first_beat), bars.tick_of(@last_bar, @last_beat + 1))
  if end <= start {
    fail Misfit { field: "last_bar", message: "It can't end before it begins." }
  }

  seats = Seat.all.filter(seat => @seats.has(seat))
  if seats.size < 2 {
    fail Misfit { field: "seats", message: "Choose at least two players." }
  }

  Passage { id, name: @name, start, end, seats }
}

fn check_bar(bar: Int, field: Str, bars: Bars) {
  last = bars.first + max_bars - 1
  if bar < bars.first or bar > last {
    fail Misfit { field, message: "Enter a bar from {bars.first} to {last}." }
  }
}

fn check_beat(beat: Int, field: Str, bars: Bars) {
  if beat > bars.meter.beats {
    fail Misfit { field, message: "A bar has {bars.meter.beats} beats." }
  }
}

// Such as "bars 3–4", or with the beats if it doesn't fill its bars.
pub fn Span.describe(self, bars: Bars) -> Text {
  if @first_beat != 1 or @last_beat != bars.meter.beats {
    "bar {@first_bar}, beat {@first_beat} to bar {@last_bar}, beat {@last_beat}"
  } else if @first_bar == @last_bar {
    "bar {@first_bar}"
  } else {
    "bars {@first_bar}–{@last_bar}"
  }
}

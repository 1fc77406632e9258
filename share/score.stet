// The four parts together, and where they clash.
import ./bowing { Part, Played, empty_part }
import ./repeats { Time, signs_of }
import ./rhythm { Meter }
import ./seats { Seat }

pub type PassageName = Text
  where not it.is_blank() and it.char_count() <= 40, "Enter a name of up to 40 characters."

// Where some of the players should match. It has the notes that start from `start` until just
// before `end`, on both times.
pub data Passage { key id: Text, name: PassageName, start: Int, end: Int, seats: List<Seat> }

pub fn Passage.covers(self, seat: Seat, tick: Int) -> Bool {
  claim result == (@seats.has(seat) and tick >= @start and not (tick >= @end))

  @start <= tick < @end and @seats.has(seat)
}

// Two players, and a tick at which their bows go opposite ways on one time. `upper` comes first in
// the score.
pub data Difference { tick: Int, upper: Seat, lower: Seat, time: Time = :first }

pub fn Difference.between(a: Seat, b: Seat, tick: Int, time: Time = :first) -> Difference {
  if Int(a) < Int(b) {
    Difference { tick, upper: a, lower: b, time }
  } else {
    Difference { tick, upper: b, lower: a, time }
  }
}

pub fn Difference.involves(self, seat: Seat) -> Bool { seat == @upper or seat == @lower }

pub fn Passage.holds(self, difference: Difference) -> Bool {
  claim result
    == (@seats.has(difference.upper)
      and @seats.has(difference.lower)
      and @start <= difference.tick < @end)

  @covers(difference.upper, difference.tick) and @covers(difference.lower, difference.tick)
}

pub data Score {
  parts: [Part; 4] = [empty_part; 4],
  passages: List<Passage> = [],
  agreed: Set<Difference> = Set(),
}

pub fn Score.part(self, seat: Seat) -> read Part { @parts[Int(seat)] }

pub fn Score.end(self) -> Int { @parts.map(part => part.end()).max() else 0 }

// The bars, counted from 0, in which only one of two parts has some sign, among those that both
// reach.
pub fn Score.bars_with_unlike_repeats(self, a: Seat, b: Seat, meter: Meter) -> List<Int> {
  (one, other) = (Set.of(signs_of(@part(a).repeats)), Set.of(signs_of(@part(b).repeats)))
  unshared = one.difference(other).union(other.difference(one)).into_list()
  reach = min(@part(a).end(), @part(b).end()).ceil_div(meter.bar_ticks())
  bars = unshared.map(sign => sign.moment() / meter.bar_ticks()).filter(bar => bar < reach)
  Set.of(bars).into_list().sorted()
}

// Both players have a note that starts on this very tick, and on this time the two notes go
// opposite ways.
pub spec fn Score.is_opposed_at(self, place: Difference) -> Bool {
  (upper, lower) = (@part(place.upper).played(), @part(place.lower).played())
  Int(place.upper) < Int(place.lower) and any a in upper {
    any b in lower {
      a.start == place.tick
        and b.start == place.tick
        and a.time == place.time
        and b.time == place.time
        and a.direction != b.direction
    }
  }
}

// The same, in a passage that they share.
pub spec fn Score.differs_at(self, place: Difference) -> Bool {
  @is_opposed_at(place) and any passage in @passages { passage.holds(place) }
}

// Every place where two players go opposite ways, whether or not they should match there.
pub fn Score.opposed(self) -> List<Difference> {
  claim every place: Difference { result.has(place) == @is_opposed_at(place) }

  played = @parts.map(part => part.played())
  var found = List<Difference>()
  for upper in Seat.all {
    for lower in Seat.all {
      if Int(upper) < Int(lower) { found.append(@opposed_between(upper, lower, played)) }
    }
  }

  found
}

fn Score.opposed_between(
  self,
  upper: Seat,
  lower: Seat,
  played: [List<Played>],
) -> List<Difference> {
  require Int(upper) < Int(lower)
  proved require played == @parts.map(part => part.played())
  claim every place: Difference {
    result.has(place) == (place.upper == upper and place.lower == lower and @is_opposed_at(place))
  }

  lower_notes = Set.of(played[Int(lower)])
  played[Int(upper)]
    .filter(note => lower_notes.has(Played { ..note, direction: note.direction.opposite() }))
    .map(note => Difference { tick: note.start, upper, lower, time: note.time })
}

// Every place where two players who should match don't, whether or not they've agreed to it.
pub fn Score.differences(self) -> List<Difference> {
  claim every place: Difference { result.has(place) == @differs_at(place) }

  @opposed()
    .filter(difference => @passages.any(passage => passage.holds(difference)))
    .sorted_by(difference => difference.tick)
}

pub fn Score.clashes(self) -> List<Difference> {
  claim every place: Difference {
    result.has(place) == (@differs_at(place) and not @agreed.has(place))
  }

  @differences().filter(difference => not @agreed.has(difference))
}

// This leaves out an agreement that no passage covers, which is kept but not shown.
pub fn Score.agreed_differences(self) -> List<Difference> {
  @differences().filter(difference => @agreed.has(difference))
}

// An agreement lasts only while its two notes are there and go opposite ways. A draft ends none, so
// this is for parts that are about to be saved, or to find what saving them would end.
pub fn Score.drop_ended_agreements(edit self) {
  claim identical(self, Score { ..old self, agreed: @agreed })
  claim every place: Difference {
    @agreed.has(place) == ((old @agreed).has(place) and @is_opposed_at(place))
  }

  @agreed.retain_all(Set.of(@opposed()))
}

// Agreeing to differ on one time hides nothing on the other.
pub proof fn agreement_keeps_to_its_time(score: Score, place: Difference, other: Time) {
  require other != place.time and score.differs_at(Difference { ..place, time: other })
  require every it in score.agreed { it.time == place.time or it.tick != place.tick }
  claim score.clashes().has(Difference { ..place, time: other })
}

// How the app puts lists and places into words.
import ./rhythm { Bars }
import ./seats { Seat }

// Such as "Ann, Bo and Cy".
pub fn listed(items: [Text]) -> Text {
  last = items.last() else return ""
  if items.size == 1 { last } else { "{items[..items.size - 1].join(", ")} and {last}" }
}

pub fn seat_titles(seats: [Seat]) -> Text {
  if seats.size == Seat.all.size { "All four" } else { listed(seats.map(seat => Text(seat.title))) }
}

// Says where some notes are, given their starts in order.
pub fn extent(ticks: [Int], bars: Bars) -> Text {
  (some(first), some(last)) = (ticks.first(), ticks.last()) else return ""
  if first == last {
    "at {bars.place(first)}"
  } else {
    "from {bars.place(first)} to {bars.place(last)}"
  }
}

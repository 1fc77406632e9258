// Draws a score, a line at a time.
import /share/repeats { repeat_at }
import /share/score { Difference, Passage, Score }
import /share/seats { Seat }
import ./glyphs { repeat_headroom, sign_y, staff_height, staff_line_y, upper_sign_y }
import ./picture { Link, Picture, Spot, tint_of }
import ./spacing { Line, margin }
import ./staff_view { StaffView }

const lane_height = 19.0

// A bar that's too wide for its line shrinks this far on screen, and then scrolls by itself.
const least_scale = 0.7

// The staves of a line, each with `headroom` above it.
data Staves { seats: List<Seat>, headroom: F64 }

fn Staves.pitch(self) -> F64 { @headroom + staff_height }
fn Staves.top_of(self, row: Int) -> F64 { @pitch() * F64(row) + @headroom }

// `width` is about how many pixels it has, and the drawing is scaled to fit those that it gets.
pub view ScoreView(
  picture: Picture,
  width: F64,
  seats: List<Seat> = Seat.all,
  selected: Spot? = none,
  is_editable: Bool = false,
  on.pick: Spot,
) {
  live meter = picture.bars.meter
  live parts = seats.map(seat => copy picture.score.part(seat))
  live passages =
    picture.score.passages.filter(passage => seats.any(seat => passage.seats.has(seat)))
  live end = max(picture.score.end(), picture.score.passages.map(it => it.end).max() else 0)
  live lines =
    spacing.break_into_lines(@parts, @passages, @meter, @end.ceil_div(@meter.bar_ticks()), width)
  live staves = Staves {
    seats,
    headroom: if @parts.all(part => part.repeats.is_empty()) { 0.0 } else { repeat_headroom },
  }

  live notes = seats.map(seat => picture.notes(seat))

  <div class="score" class.editable={is_editable}>
    for line in @lines {
      labels = place_labels(@passages, line)
      top = lane_height * F64((labels.map(it => it.lane).max() else -1) + 1) + 14.0
      <div class="line">
        <svg
          role="group"
          aria-label="From bar {picture.bars.number_at(line.start)}"
          viewBox="0 {-top} {line.width} {top + @staves.pitch() * F64(seats.size)}"
          style.min-width="{if line.width > width { line.width * least_scale } else { 0.0 }}px"
        >
          for label in labels key label.passage.id {
            <PassageBand
              label={label}
              staves={@staves}
              tint={tint_of(label.passage, picture.score)}
            />
          }
          <BarLines line={line} picture={picture} staves={@staves}/>
          for row, seat in seats key seat {
            <StaffView
              seat={seat}
              part={@parts[row]}
              notes={@notes[row]}
              bars={picture.bars}
              line={line}
              top={@staves.top_of(row)}
              selected={selected}
              is_editable={is_editable}
              on.pick={on.pick(value)}
            />
          }
          for link in picture.links if line.has(link.difference.tick) {
            <LinkLine
              link={link}
              score={picture.score}
              x={line.x_of(link.difference.tick)}
              staves={@staves}
            />
          }
        </svg>
      </div>
    }
  </div>
}

// Lanes are counted upward from the top staff.
data Label { passage: Passage, from: F64, to: F64, lane: Int }

fn Label.right(self) -> F64 {
  max(@to, @from + 12.0 + 6.2 * F64(@passage.name.char_count()))
}

fn place_labels(passages: [Passage], line: Line) -> List<Label> {
  var labels = List<Label>()
  for passage in passages.sorted_by(it => it.start) {
    if passage.end <= line.start or passage.start >= line.end { continue }
    from = line.edge_at(passage.start)
    var lane = 0
    while labels.any(other => other.lane == lane and other.right() > from) { lane += 1 }
    labels.push(Label { passage, from, to: line.edge_at(passage.end), lane })
  }

  labels
}

view PassageBand(label: Label, staves: Staves, tint: Int) {
  live y = -17.0 - lane_height * F64(label.lane)

  <g class="passage tint-{tint}">
    <path d="M{label.from + 1.0} {@y + 4.0}v-4H{label.to - 1.0}v4"/>
    <text x={label.from + 2.0} y={@y - 4.0}>{label.passage.name}</text>
    for row, seat in staves.seats if label.passage.seats.has(seat) key seat {
      <rect
        x={label.from}
        y={staves.pitch() * F64(row) + 1.0}
        width={label.to - label.from}
        height={staves.pitch() - 2.0}
        rx="5"
      />
    }
  </g>
}

view BarLines(line: Line, picture: Picture, staves: Staves) {
  live top = staves.top_of(0) + staff_line_y - 14.0
  live bottom = staves.top_of(staves.seats.size - 1) + staff_line_y + 14.0

  <g class="bars">
    for bar in line.bar_lines key bar.tick {
      <path d="M{bar.x} {@top}V{@bottom}"/>
      <text x={bar.x + 2.0} y="-3">"{picture.bars.number_at(bar.tick)}"</text>
    }
    <path d="M{line.right} {@top}V{@bottom}"/>
    for row in 0..staves.seats.size {
      <path d="M{margin} {staves.top_of(row) + staff_line_y}H{line.right}"/>
    }
  </g>
}

// It runs beside the column, so that it doesn't seem to join the notes that it passes.
view LinkLine(link: Link, score: Score, x: F64, staves: Staves) {
  upper = staves.seats.find(link.difference.upper) else return
  lower = staves.seats.find(link.difference.lower) else return
  top = staves.top_of(upper) + ring_y(score, link.difference.upper, link.difference)
  bottom = staves.top_of(lower) + ring_y(score, link.difference.lower, link.difference)
  (ring_x, line_x) = (x + link.kind.offset.clamp(-7.0, 7.0), x + link.kind.offset)

  <path
    class="link-line is-{link.kind.name}"
    d="M{ring_x} {top + 7.0}L{line_x} {top + 11.0}V{bottom - 11.0}L{ring_x} {bottom - 7.0}"
  />
}

// A repeated note that has a link always has two signs.
fn ring_y(score: Score, seat: Seat, difference: Difference) -> F64 {
  is_repeated = repeat_at(score.part(seat).repeats, difference.tick) is not none
  if is_repeated and difference.time is :first { upper_sign_y } else { sign_y }
}

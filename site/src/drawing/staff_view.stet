// Draws one part along one line of the score.
import /share/bowing { Part }
import /share/repeats { Repeat, Time }
import /share/rhythm { Bars, Meter }
import /share/seats { Seat }
import ./engraving
import ./glyphs { ending_y, sign_y, staff_height, staff_line_y, tuplet_y, upper_sign_y }
import ./picture { DrawnNote, Playing, Spot, runs }
import ./spacing { Line }

pub view StaffView(
  seat: Seat,
  part: Part,
  notes: List<DrawnNote>,
  bars: Bars,
  line: Line,
  top: F64,
  selected: Spot?,
  is_editable: Bool,
  on.pick: Spot,
) {
  live engraved = engraving.engrave(part, bars.meter, line)

  <g class="staff {seat.name}" transform="translate(0 {top})">
    <text class="seat-name" x="0" y={staff_line_y + 4.0}>{seat.short}</text>
    for (first, last) in runs(notes, note => note.has_two_signs() and note.playings[0].is_reversed)
        key first {
      <Ribbon
        line={line}
        from={notes[first].spot.start}
        to={notes[last].spot.start}
        y={upper_sign_y}
      />
    }
    for (first, last) in runs(notes, note => note.playings.last()?.is_reversed == true) key first {
      <Ribbon line={line} from={notes[first].spot.start} to={notes[last].spot.start} y={sign_y}/>
    }
    <path class="solid" d={@engraved.solid}/>
    <path class="lines" d={@engraved.lines}/>
    <path class="hollow" d={@engraved.hollow}/>
    <Repeats repeats={part.repeats} meter={bars.meter} line={line}/>
    for i, tuplet in @engraved.tuplets key i {
      <text class="tuplet" x={tuplet.x} y={tuplet_y + 4.0}>"{tuplet.notes}"</text>
    }
    for (first, last) in runs(notes, note => note.bow is :slurred) key first {
      <Slur
        line={line}
        from={notes[max(0, first - 1)].spot.start}
        to={notes[last].spot.start}
        is_edited={notes[first..=last].any(note => note.is_edited)}
      />
    }
    for i, note in notes if line.has(note.spot.start) {
      <NoteView
        note={note}
        x={line.x_of(note.spot.start)}
        class.selected={selected == note.spot}
        aria-label={note.describe(bars)}
        role={if is_editable { "button" } else { "img" }}
        // Tab stops once in each part, and the arrow keys go on from there.
        tabindex={
          if is_editable {
            if i == 0 or selected == note.spot { 0 } else { -1 }
          }
        }
        on.focus={on.pick(note.spot)}
        on.click={on.pick(note.spot)}
        on.keydown.enter={on.pick(note.spot)}
      />
    }
  </g>
}

// At a line break, a closing sign ends one line and an opening sign begins the next.
view Repeats(repeats: List<Repeat>, meter: Meter, line: Line) {
  for i, repeat in repeats key repeat.start {
    if line.has(repeat.start) {
      <path class="solid repeat-start" d={glyphs.repeat_sign(line.sign_at(repeat.start), 1.0)}/>
    }
    if line.has(repeat.end - 1) {
      <path class="solid repeat-end" d={glyphs.repeat_sign(line.sign_at(repeat.end), -1.0)}/>
    }
    if repeat.first_ending is some(from) {
      // Nothing closes a second ending, so its bracket stops with its first bar.
      bar_end = (repeat.end / meter.bar_ticks() + 1) * meter.bar_ticks()
      until = min(bar_end, repeats.get(i + 1)?.start else bar_end)
      <Ending line={line} number={1} from={from} until={repeat.end}/>
      <Ending line={line} number={2} from={repeat.end} until={until}/>
    }
  }
}

view Ending(line: Line, number: Int, from: Int, until: Int) {
  if until <= line.start or from >= line.end { return }

  (left, right) = (line.sign_at(from) + 2.0, line.sign_at(until) - 2.0)

  <g class="ending">
    <path
      class="lines"
      d={glyphs.ending(left, right, line.has(from), number == 1 and until <= line.end)}
    />
    if line.has(from) {
      <text x={left + 4.0} y={ending_y + 12.0}>"{number}."</text>
    }
  </g>
}

// Marks the strokes that a change reverses.
view Ribbon(line: Line, from: Int, to: Int, y: F64) {
  if to < line.start or from >= line.end { return }

  left = max(spacing.margin, line.x_of(from) - 12.0)
  right = min(line.right, line.x_of(to) + 12.0)

  <rect class="ribbon" x={left} y={y - 11.0} width={right - left} height="22" rx="11"/>
}

view Slur(line: Line, from: Int, to: Int, is_edited: Bool) {
  if to < line.start or from >= line.end { return }

  curve = glyphs.arc(line.x_of(from), line.x_of(to), staff_line_y - 8.0, 10.0)

  <path class="slur" class.edited={is_edited} d={curve}/>
}

view NoteView(note: DrawnNote, x: F64, ...g) {
  live top = (if note.has_two_signs() { upper_sign_y } else { sign_y }) - 13.0

  <g class="note" id="note-{note.spot.seat.name}-{note.spot.start}" ...>
    <rect
      class="target"
      x={x - 12.0}
      y={@top}
      width="24"
      height={staff_height - 11.0 - @top}
      rx="6"
    />
    if note.has_two_signs() {
      for playing in note.playings {
        y = if playing.time is :first { upper_sign_y } else { sign_y }
        <g class="{playing.time.name}-time">
          <BowSign note={note} playing={playing} x={x} y={y} is_numbered={true}/>
        </g>
      }
    } else {
      <BowSign note={note} playing={note.playings[0]} x={x} y={sign_y}/>
    }
  </g>
}

// A slurred note has no sign of its own, unless there's something to show about its direction.
view BowSign(note: DrawnNote, playing: Playing, x: F64, y: F64, is_numbered: Bool = false) {
  if playing.ring() is some(kind) {
    <circle class="ring is-{kind.name}" cx={x} cy={y} r="10"/>
  }
  if is_numbered or not playing.is_slurred or playing.is_reversed or playing.ring() is not none {
    <path
      class="sign"
      class.marked={note.bow is :marked(_)}
      class.within-slur={playing.is_slurred}
      class.reversed={playing.is_reversed}
      class.edited={note.is_edited}
      d={glyphs.bow_sign(playing.direction, if is_numbered { x - 3.0 } else { x }, y: y)}
    />
  }
  if is_numbered { <TimeNumber time={playing.time} x={x} y={y}/> }
}

pub view TimeNumber(time: Time, x: F64, y: F64) {
  <text class="time" x={x + 5.5} y={y + 4.0}>"{Int(time) + 1}"</text>
}

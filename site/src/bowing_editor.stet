// The score as something to bow: pick a note, and then slur or mark it, by button or by key.
import icons { Icon }
import extra/undo
import widgets/shortcuts { Command }
import ../../share/bowing { Bow, Direction }
import ../../share/change { Change }
import ../../share/rhythm { Bars }
import ../../share/score { Score }
import ../../share/seats { Seat }
import ./drafting
import ./drawing/glyphs
import ./drawing/picture { Picture, Spot }
import ./drawing/score_view { ScoreView }

// A change that's being drafted. Nobody else sees it until it's proposed.
pub data Pencil {
  change: Change = Change {},
  comment: Text = "",
  history: undo.History<Change> = undo.History(),
  selected: Spot? = none,
}

pub fn Pencil.is_blank(self) -> Bool { @change == Change {} }

// Makes one step that Undo can take back.
pub fn Pencil.write(edit self, step: fn(edit Change)) { @history.change(edit @change, step) }

fn Pencil.undo(edit self) { @history.undo(edit @change) }

type Tool = down_bow | up_bow | slur | unslur | undo | previous | next | above | below

const commands: List<Command<Tool>> = [
  Command { id: :down_bow, label: "Down-bow", keys: "d" },
  Command { id: :up_bow, label: "Up-bow", keys: "u" },
  Command { id: :slur, label: "Slur to next", keys: "s" },
  Command { id: :unslur, label: "Unslur", keys: "x" },
  Command { id: :undo, label: "Undo", keys: "mod+z" },
  Command { id: :previous, label: "Previous note", keys: "left" },
  Command { id: :next, label: "Next note", keys: "right" },
  Command { id: :above, label: "Part above", keys: "up" },
  Command { id: :below, label: "Part below", keys: "down" },
]

pub view BowingEditor(
  score: Score,
  bars: Bars,
  seats: List<Seat>,
  width: F64,
  edit pencil: Pencil,
) {
  live picture = Picture.of(score, bars, @pencil.change)
  live spot_in_view = if @pencil.selected is some(spot) and seats.has(spot.seat) {
    spot
  } else {
    none
  }

  live stroke = stroke_at(@picture.score, @spot_in_view)
  var listener = shortcuts.Listener()

  fn select(found: Spot?) {
    spot = found else return
    @pencil.selected = spot
    Window.focus("note-{spot.seat.name}-{spot.start}")
  }

  fn use_tool(tool: Tool) {
    if tool is :undo { return @pencil.undo() }
    spot = copy (@spot_in_view else return)
    match tool {
      :down_bow => @pencil.write(draft => drafting.toggle_mark(edit draft, score, spot, :down))
      :up_bow => @pencil.write(draft => drafting.toggle_mark(edit draft, score, spot, :up))
      :unslur => @pencil.write(draft => drafting.remove_slur(edit draft, score, spot))
      :slur => {
        var last: Spot? = none
        @pencil.write(draft => last = drafting.extend_slur(edit draft, score, spot))
        select(last)
      }
      else => select(neighbor(score, seats, spot, tool))
    }
  }

  <div
    on.keydown={
      tool = @listener.press(event, commands) else return
      use_tool(tool)
    }
  >
    <div class="toolbar" role="toolbar" aria-label="Bowing">
      <MarkButton direction={:down} stroke={@stroke} on.click={use_tool(:down_bow)}/>
      <MarkButton direction={:up} stroke={@stroke} on.click={use_tool(:up_bow)}/>
      <button
        data-tip="Join the next note to this stroke"
        data-tip-keys="S"
        disabled={@stroke?.can_grow != true}
        on.click={use_tool(:slur)}
      >
        <svg class="tool-sign" viewBox="-9 5 18 18" aria-hidden="true">
          <path d={glyphs.arc(-8.0, 8.0, 17.0, 9.0)}/>
        </svg>
        "Slur to next"
      </button>
      <button
        data-tip="Take the slur off"
        data-tip-keys="X"
        disabled={@stroke?.is_slur != true}
        on.click={use_tool(:unslur)}
      >
        "Unslur"
      </button>
      <button
        class="ghost icon"
        aria-label="Undo"
        data-tip="Undo"
        disabled={not @pencil.history.can_undo()}
        on.click={use_tool(:undo)}
      >
        <Icon name={icons.undo_2}/>
      </button>
      <p class="muted">
        if @spot_in_view is some(spot) and @stroke is not none {
          "{spot.seat.title}, {bars.place(spot.start)}"
        } else {
          "Pick a note to try a bowing."
        }
      </p>
    </div>
    <ScoreView
      picture={@picture}
      width={width}
      seats={seats}
      selected={@pencil.selected}
      is_editable={true}
      on.pick={@pencil.selected = value}
    />
  </div>
}

// What the tools need to know about the stroke that the selected note is in.
data Stroke { first_bow: Bow, is_slur: Bool, can_grow: Bool }

fn stroke_at(score: Score, selected: Spot?) -> Stroke? {
  spot = try selected
  part = score.part(spot.seat)
  (first, last) = part.stroke_around(try part.index_at(spot.start))
  Stroke {
    first_bow: part.notes[first].bow,
    is_slur: last > first,
    can_grow: part.can_slur_onto(last + 1),
  }
}

// The note that an arrow key leads to. Up and down go to the nearest in time.
fn neighbor(score: Score, seats: [Seat], spot: Spot, arrow: Tool) -> Spot? {
  others = seats.filter(seat => not score.part(seat).notes.is_empty())
  seat = match arrow {
    :above => try others.last_where(it => Int(it) < Int(spot.seat))
    :below => try others.first_where(it => Int(it) > Int(spot.seat))
    else => spot.seat
  }

  starts = score.part(seat).notes.map(note => note.start)
  start = match arrow {
    :previous => starts.last_where(it => it < spot.start)
    :next => starts.first_where(it => it > spot.start)
    else => starts.min_by(it => (it - spot.start).abs())
  }

  Spot { seat, start: try start }
}

view MarkButton(direction: Direction, stroke: Stroke?, ...button) {
  live is_down = direction is :down

  <button
    data-tip="Set this stroke's direction, or take the mark off"
    data-tip-keys={if @is_down { "D" } else { "U" }}
    disabled={stroke is none}
    aria-pressed={stroke?.first_bow == :marked(direction)}
    ...
  >
    <svg class="tool-sign" viewBox="-9 5 18 18" aria-hidden="true">
      <path d={glyphs.bow_sign(direction, 0.0)}/>
    </svg>
    if @is_down { "Down-bow" } else { "Up-bow" }
  </button>
}

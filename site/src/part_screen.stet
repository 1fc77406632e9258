// Where a player types their note lengths, and sees them drawn among the other parts.
import editing { Draft }
import router
import ../../share/bowing { TypedPart }
import ../../share/notation
import ../../share/retyping
import ../../share/score { Difference, Score }
import ../../share/seats { Seat }
import ../../share/wording
import ../../src/pieces { Sheet }
import ./drawing/picture { Picture }
import ./drawing/score_view { ScoreView }
import ./layout { FormButtons, Shell }
import ./window_width

view PartScreen(id: Text) at "/pieces/{id}/my-part" in Shell {
  live sheet = await Server.pieces.sheet(id)
  live saved = @sheet.score.part(@sheet.my_seat)
  var draft = Draft.of(@saved.typed)
  live reading = notation.read_part(@draft.value() else "", @sheet.bars)
  live score = retyping.retyped(@sheet.score, @sheet.my_seat, @reading.part)

  <title>"Your part in {@sheet.details.title}"</title>
  <main class="workbench">
    <header class="piece-header">
      <hgroup>
        <h1>"Your {@sheet.my_seat.title} part"</h1>
        <p class="muted">
          <a href="/pieces/{id}">{@sheet.details.title}</a>
          " · {@sheet.bars.meter.title()}, from bar {@sheet.bars.first}"
        </p>
      </hgroup>
    </header>
    <div class="stack">
      <form
        class="card"
        edits={edit @draft}
        key={id}
        on.submit={
          await Server.pieces.type_part(id, form)
          router.push("/pieces/{id}")
        }
      >
        <div>
          <label>
            "Note lengths"
            <textarea
              class="lengths"
              value={edit @draft}
              placeholder="4. 8 8 8 4 | 8t*3 4 r2"
              spellcheck="false"
              autocapitalize="off"
              autofocus
            ></textarea>
          </label>
        </div>
        <p role="status" class={if @reading.mistake is none { "muted" } else { "danger" }}>
          {@reading.mistake else summary(@sheet, @score)}
        </p>
        if @draft.text().is_blank() {
          <CopyButtons sheet={@sheet} on.choose={@draft.set(value)}/>
        }
        <FormButtons label="Save my part" on.cancel={router.push("/pieces/{id}")}/>
      </form>
      if @score.end() > 0 {
        <section class="paper" aria-label="Preview">
          <ScoreView picture={Picture.of(@score, @sheet.bars)} width={window_width.beside_panel}/>
        </section>
      }
    </div>
    <NotationHelp/>
  </main>
}

// Says what saving would do, beyond the notes themselves.
fn summary(sheet: Sheet, score: Score) -> Text {
  (earlier, part) = (sheet.score.part(sheet.my_seat), score.part(sheet.my_seat))
  bars = part.end().ceil_div(sheet.bars.meter.bar_ticks())
  var text = "{part.notes.size.with_noun("note", "notes")} in {bars.with_noun("bar", "bars")}."
  lost = retyping.lost_bowings(earlier, part).size
  if lost > 0 {
    text += " {lost.with_noun("note loses its", "notes lose their")} slur or mark."
  }

  ended = retyping.lost_agreements(sheet.score, score)
  if not ended.is_empty() { text += " This ends {with_whom(ended, sheet.my_seat)}." }

  known = Set.of(sheet.score.clashes())
  clashes = score.clashes().filter(clash => not known.has(clash))
  if not clashes.is_empty() {
    text += " This makes {wording.counted(clashes.map(it => it.time), "new clash", "new clashes")}."
  }

  text
}

// Such as "4 agreed differences with Viola", or "5 agreed differences: 4 with Viola and 1 with
// Cello".
fn with_whom(agreements: [Difference], my_seat: Seat) -> Text {
  total = wording.counted(agreements.map(it => it.time), "agreed difference", "agreed differences")
  others = Seat.all.filter(seat => seat != my_seat and agreements.any(it => it.involves(seat)))
  if others is [only] { return "{total} with {only.title}" }
  shares = others.map(seat => "{agreements.count(it => it.involves(seat))} with {seat.title}")
  "{total}: {wording.listed(shares)}"
}

// Parts often share a rhythm, so one that's been typed is a head start.
view CopyButtons(sheet: Sheet, on.choose: TypedPart) {
  live others = Seat.all.filter(seat => seat != sheet.my_seat and sheet.score.part(seat).end() > 0)

  if not @others.is_empty() {
    <div class="row">
      for seat in @others {
        <button type="button" class="small" on.click={on.choose(sheet.score.part(seat).typed)}>
          "Start from {seat.title}"
        </button>
      }
    </div>
  }
}

const examples: List<(Text, Text)> = [
  ("1 2 4", "Whole, half and quarter notes"),
  ("8 16 32 64", "Eighths, and shorter notes"),
  ("4. 4..", "Dotted, and double-dotted"),
  ("r4", "A rest, of any length"),
  ("8t 8t 8t", "A triplet"),
  ("16t5 16t7", "One note of a quintuplet, or of a septuplet"),
  ("2~8", "A tie, which makes one note"),
  ("16*8", "Eight of the same"),
  ("|", "A bar line, to have your counting checked"),
  ("|: 4*4 :|", "A repeat. The first can leave out its |:, and then goes back to the start"),
  (":|:", "Closes one repeat, and opens the next"),
  ("[1 1 :| [2 1", "A repeat's first ending, and its second"),
]

view NotationHelp() {
  <aside class="card stack">
    <h2>"How to type a part"</h2>
    <dl class="notation-help">
      for (typed, meaning) in examples key typed {
        <dt><code>{typed}</code></dt>
        <dd>{meaning}</dd>
      }
    </dl>
    <p class="muted">"For an upbeat, fill the start of the first bar with rests."</p>
    <p class="muted">
      "A repeat sign takes no time, and can stand inside a bar. Bars are counted as they're written, through both endings."
    </p>
    <p class="muted">
      "Slurs and marks come afterward, in the score, where the others can agree to them."
    </p>
  </aside>
}

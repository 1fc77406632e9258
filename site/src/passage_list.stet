// The shared passages, each with its clashes and its agreed differences.
import icons { Icon }
import ../../share/score { Difference, Passage, Score }
import ../../share/span { Span }
import ../../share/wording
import ../../src/pieces { Sheet }
import ./passage_dialog { NewPassageDialog, PassageDialog }

pub view PassageList(sheet: Sheet, score: Score) {
  live clashes = score.clashes()
  live agreed = score.agreed_differences()
  live may_mark = sheet.is_leader and not sheet.is_shelved
  var is_adding = false

  <section class="stack" aria-label="Shared passages">
    <header class="row">
      <h2>"Shared passages"</h2>
      if @may_mark {
        <button class="small end" on.click={@is_adding = true}>
          <Icon name={icons.plus}/>"Mark a passage"
        </button>
      }
    </header>
    if score.passages.is_empty() {
      <p class="muted">
        if @may_mark {
          "Mark where players should match, and their clashes will be drawn."
        } else {
          "The leader hasn't marked where players should match, so nothing is compared yet."
        }
      </p>
    }
    for passage in score.passages.sorted_by(it => it.start) {
      <PassageCard
        sheet={sheet}
        passage={passage}
        clashes={@clashes.filter(it => passage.holds(it))}
        agreed={@agreed.filter(it => passage.holds(it))}
        may_mark={@may_mark}
      />
    }
  </section>
  if @is_adding {
    <NewPassageDialog sheet={sheet} on.close={@is_adding = false}/>
  }
}

view PassageCard(
  sheet: Sheet,
  passage: Passage,
  clashes: List<Difference>,
  agreed: List<Difference>,
  may_mark: Bool,
) {
  var is_editing = false

  <article class="card stack passage-card">
    <header class="row">
      <h3>{passage.name}</h3>
      if clashes.is_empty() {
        <span class="badge success">"No clashes"</span>
      } else {
        <span class="badge danger">{clashes.size.with_noun("clash", "clashes")}</span>
      }
      if may_mark {
        <button
          class="ghost icon small end"
          aria-label="Edit {passage.name}"
          on.click={@is_editing = true}
        >
          <Icon name={icons.pencil}/>
        </button>
      }
    </header>
    <p class="muted">
      "{wording.seat_titles(passage.seats)}, {Span.of(passage, sheet.bars).describe(sheet.bars)}"
    </p>
    <ul class="facts">
      for fact in wording.differences(clashes, "clash", sheet.bars) {
        <li class="is-clash">{fact}</li>
      }
      for fact in wording.differences(agreed, "agreed to differ", sheet.bars) {
        <li class="is-agreed">{fact}</li>
      }
    </ul>
  </article>
  if @is_editing {
    <PassageDialog sheet={sheet} passage={passage} on.close={@is_editing = false}/>
  }
}

// The shared passages, each with its clashes and the ways to settle them.
import icons { Icon }
import widgets/dialog
import ../../share/score { Difference, Passage }
import ../../share/seats { Seat }
import ../../share/wording
import ../../src/pieces { Sheet }
import ../../src/proposals
import ./bowing_editor { Pencil }
import ./drafting
import ./drawing/picture { tint_of }
import ./matching
import ./passage_dialog { NewPassageDialog, PassageDialog }

// It counts the clashes that there would be with the player's draft, as the drawing does.
pub view PassageList(sheet: Sheet, edit pencil: Pencil, is_beside_proposal: Bool, on.draft) {
  live drafted = @pencil.change.rebow(sheet.score)
  live to_agree = Set.of(@pencil.change.trace(sheet.score).kept_clashes)
  live clashes = @drafted.clashes().filter(clash => not @to_agree.has(clash))
  live agreed = @drafted.agreed_differences()
  live may_mark = sheet.is_leader and not sheet.is_shelved
  var is_adding = false

  <section class="stack" aria-label="Shared passages">
    if sheet.score.passages.is_empty() {
      <p class="muted">
        if @may_mark {
          "Mark where players should match, and their clashes will be drawn."
        } else {
          "The leader hasn't marked where players should match, so nothing is compared yet."
        }
      </p>
    } else if not @pencil.is_blank() {
      <p class="muted">"With your draft:"</p>
    } else if is_beside_proposal {
      <p class="muted">"As things stand, without the proposal:"</p>
    }
    for passage in sheet.score.passages.sorted_by(it => it.start) {
      clashes_here = @clashes.filter(it => passage.holds(it))
      agreed_here = @agreed.filter(it => passage.holds(it))
      <PassageCard
        sheet={sheet}
        passage={passage}
        clashes={clashes_here}
        agreed={agreed_here}
        may_mark={@may_mark}
      >
        if not sheet.is_shelved {
          <Remedies
            sheet={sheet}
            passage={passage}
            clashes={clashes_here}
            pencil={edit @pencil}
            on.draft={on.draft()}
          />
          <ReopenButtons sheet={sheet} passage={passage} agreed={agreed_here}/>
        }
      </PassageCard>
    }
    if @may_mark {
      <button on.click={@is_adding = true}><Icon name={icons.plus}/>"Mark a passage"</button>
    }
  </section>
  if @is_adding {
    <NewPassageDialog sheet={sheet} on.close={@is_adding = false}/>
  }
}

view PassageCard(
  sheet: Sheet,
  passage: Passage,
  clashes: List<Difference>,
  agreed: List<Difference>,
  may_mark: Bool,
  children: view(),
) {
  var is_editing = false

  <article class="card stack passage-card tint-{tint_of(passage, sheet.score)}">
    <header class="row">
      <h3>{passage.name}</h3>
      if clashes.is_empty() {
        <span class="badge success">"No clashes"</span>
      } else {
        <span class="badge danger">{clashes.size.with_noun("clash", "clashes")}</span>
      }
      if may_mark {
        <button
          class="ghost icon small end"
          aria-label="Edit {passage.name}"
          on.click={@is_editing = true}
        >
          <Icon name={icons.pencil}/>
        </button>
      }
    </header>
    <p class="muted">{wording.passage(passage, sheet.bars)}</p>
    <ul class="facts">
      for fact in wording.differences(clashes, "clash", sheet.bars) {
        <li class="is-clash">{fact}</li>
      }
      for fact in wording.differences(agreed, "agreed to differ", sheet.bars) {
        <li class="is-agreed">{fact}</li>
      }
    </ul>
    children()
  </article>
  if @is_editing {
    <PassageDialog sheet={sheet} passage={passage} on.close={@is_editing = false}/>
  }
}

// Each of these only adds to the draft, which the others still have to accept.
view Remedies(
  sheet: Sheet,
  passage: Passage,
  clashes: List<Difference>,
  edit pencil: Pencil,
  on.draft,
) {
  // A clash that the draft itself makes is agreed by accepting the draft.
  live standing = Set.of(sheet.score.clashes())
  live to_agree = clashes.filter(clash => @standing.has(clash))

  <div class="row remedies">
    for matched in Seat.all if clashes.any(clash => clash.involves(matched)) {
      <button
        class="small"
        aria-label="Match {matched.title} in {passage.name}"
        data-tip="Draft the bowings that make the others match {matched.title} here"
        on.click={
          @pencil.write(draft => matching.draft_match(edit draft, sheet.score, passage, matched))
          on.draft()
        }
      >
        "Match {matched.title}"
      </button>
    }
    if not @to_agree.is_empty() {
      <button
        class="small"
        aria-label="Agree to differ in {passage.name}"
        data-tip="Draft an agreement to keep these as they are"
        on.click={
          @pencil.write(draft => drafting.agree_to_differ(edit draft, @to_agree))
          on.draft()
        }
      >
        "Agree to differ"
      </button>
    }
  </div>
}

view ReopenButtons(sheet: Sheet, passage: Passage, agreed: List<Difference>) {
  fn reopen(other: Seat, differences: List<Difference>) {
    notes = wording.counted(differences.map(it => it.time), "note", "notes")
    detail = "{notes} in {passage.name} will count as clashing again."
    if await dialog.confirm(
      "Reopen what you agreed with {other.title}?",
      detail: detail,
      accept: "Reopen",
    ) {
      await Server.proposals.reopen(sheet.id, differences)
    }
  }

  <div class="row remedies">
    for other in Seat.all if other != sheet.my_seat {
      differences = agreed.filter(it => it.involves(sheet.my_seat) and it.involves(other))
      if differences.is_empty() { continue }
      <button
        class="small ghost"
        aria-label="Reopen with {other.title} in {passage.name}"
        on.click={await reopen(other, differences)}
      >
        "Reopen with {other.title}"
      </button>
    }
  </div>
}

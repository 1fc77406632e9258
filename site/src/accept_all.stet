// Accepting all of a piece's proposals that need the player.
import calls { Seen }
import widgets/dialog
import widgets/toasts
import ../../share/wording
import ../../src/piece { Outcome }
import ../../src/pieces { Sheet }
import ../../src/proposals { ShownProposal, Terms }
import ./layout { FormButtons }
import ./proposal_card { meaning_for_me }
import ./trace_summary { Consequences, Edits }

// `offered` is as it was when the dialog opened, so what the player reads is what they accept.
pub view AcceptAllDialog(sheet: Sheet, offered: List<ShownProposal>, on.close) {
  // By proposal. If it's cut off, another press goes on from where it stopped.
  var outcomes = Map<Text, Outcome>()

  // Each is sent by itself, just as "Accept" sends it. The terms of a few large proposals wouldn't
  // fit in one request.
  fn accept_each() {
    for terms in offered.map(it => it.terms) {
      if @outcomes.has(terms.id) { continue }
      outcome = await accept_if_unchanged(sheet.id, terms) else continue
      @outcomes[terms.id] = outcome
    }

    listed = await Server.proposals.list(sheet.id)
    fates = offered.map(it => it.terms.id).map(id => {
      fate_of(@outcomes.get(id), listed.first_where(it => it.terms.id == id))
    })

    toasts.show(
      summary(fates),
      kind: if fates.has(:changed) { :warning } else { :success },
      duration: 10s,
    )
    await on.close()
  }

  <dialog.Dialog class="accept-all" aria-label="Accept these proposals" on.close={on.close()}>
    // Otherwise a long list would open at its end, where the buttons are.
    <h2 tabindex="-1" autofocus>"Accept these {offered.size} proposals?"</h2>
    <p class="muted">
      "If adopting one changes what another would do, that one is left for you to look at again."
    </p>
    <form on.submit={await accept_each()}>
      for proposal in offered key proposal.terms.id {
        <article class="card stack">
          <h3>"{proposal.name} proposes"</h3>
          <Edits sentences={wording.change_for(sheet.my_seat, proposal.terms.trace, sheet.bars)}/>
          if not proposal.comment.is_blank() { <p class="comment">"“{proposal.comment}”"</p> }
          <Consequences trace={proposal.terms.trace} bars={sheet.bars}/>
          <p class="meaning">{meaning_for_me(sheet, proposal.terms.trace)}</p>
        </article>
      }
      if not @outcomes.is_empty() {
        <p role="status">"Accepted {@outcomes.size} of {offered.size} so far."</p>
      }
      <FormButtons label="Accept them" on.cancel={on.close()}/>
    </form>
  </dialog.Dialog>
}

// Returns none if the proposal has gone, isn't this player's to answer any more, or would now do
// something that they weren't shown.
fn accept_if_unchanged(piece_id: Text, terms: Terms) -> Outcome? {
  // allow(unchecked-edit): These are the terms in the dialog, which no refresh changes.
  await Server.proposals.accept(piece_id, Seen.of(terms)) catch e {
    if e.kind is :not_found | :forbidden or e.code == "changed_elsewhere" { return none }
    fail e
  }
}

// What became of a proposal.
table Fate | one: Str                             | many: Str {
  adopted  | "is in the score"                    | "are in the score"
  waiting  | "waits for others"                   | "wait for others"
  changed  | "has changed and needs another look" | "have changed and need another look"
  settled  | "no longer needs you"                | "no longer need you"
}

// `listed` is the proposal as it stands at the end, since adopting a later one may have made its
// acceptance lapse.
fn fate_of(outcome: Outcome?, listed: read ShownProposal?) -> Fate {
  if outcome is some(:adopted) { return :adopted }
  proposal = listed else return :settled
  if proposal.may_accept { :changed } else if proposal.may_decline { :waiting } else { :settled }
}

// Such as "2 are in the score, and 1 waits for others."
fn summary(fates: [Fate]) -> Text {
  clauses = Fate.all.filter(fate => fates.has(fate)).map(fate => {
    count = fates.count(it => it == fate)
    "{count} {if count == 1 { fate.one } else { fate.many }}"
  })

  // These are whole clauses, and one has an "and" of its own, so a comma goes before the last.
  "{wording.listed(clauses, before_last: ", and ")}."
}

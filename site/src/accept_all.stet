// Accepting all of a piece's proposals that need the player.
import calls { Seen }
import widgets/dialog
import widgets/toasts
import ../../src/pieces { Sheet }
import ../../src/proposals { ShownProposal }
import ./layout { FormButtons }
import ./proposal_card { meaning_for_me }
import ./trace_summary { Consequences, Edits }

// `offered` is as it was when the dialog opened, so what the player reads is what they accept.
pub view AcceptAllDialog(sheet: Sheet, offered: List<ShownProposal>, on.close) {
  fn confirm() {
    fates = await accept_each(sheet.id, offered)
    toasts.show(summary(fates), kind: :success)
    await on.close()
  }

  <dialog.Dialog class="accept-all" aria-label="Accept these proposals" on.close={on.close()}>
    <h2>"Accept these {offered.size} proposals?"</h2>
    <form on.submit={await confirm()}>
      for proposal in offered key proposal.terms.id {
        <article class="card stack">
          <h3>"{proposal.name} proposes"</h3>
          <Edits trace={proposal.terms.trace} bars={sheet.bars}/>
          if not proposal.comment.is_blank() { <p class="comment">"“{proposal.comment}”"</p> }
          <Consequences trace={proposal.terms.trace} bars={sheet.bars}/>
          <p class="meaning">{meaning_for_me(sheet, proposal.terms.trace)}</p>
        </article>
      }
      <FormButtons label="Accept them" on.cancel={on.close()}/>
    </form>
  </dialog.Dialog>
}

// Each is sent by itself, just as "Accept" sends it. The terms of a few large proposals wouldn't
// fit in one request.
fn accept_each(piece_id: Text, offered: List<ShownProposal>) -> List<Fate> {
  var fates = List<Fate>()
  for proposal in offered {
    outcome = await Server.proposals.accept(piece_id, Seen.of(proposal.terms))
    fates.push(if outcome is :adopted { :adopted } else { :waiting })
  }

  fates
}

// What became of a proposal.
table Fate | one: Str           | many: Str {
  adopted  | "is in the score"  | "are in the score"
  waiting  | "waits for others" | "wait for others"
}

// Such as "2 are in the score, and 1 waits for others."
fn summary(fates: [Fate]) -> Text {
  clauses = Fate.all.filter(fate => fates.has(fate)).map(fate => {
    count = fates.count(it => it == fate)
    "{count} {if count == 1 { fate.one } else { fate.many }}"
  })

  last = clauses.last() else return ""
  if clauses.size == 1 {
    "{last}."
  } else {
    "{clauses[..clauses.size - 1].join(", ")}, and {last}."
  }
}

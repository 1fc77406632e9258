// Nothing can be done to a shelved piece.
import calls { Edit }
import server/scenarios
import ../share/change { rebowing }
import ../share/rhythm { Bars }
import ../share/score { between_violins, violins }
import ../share/span { Span }
import ./ensemble {
  Ensemble, accept_oldest, gathered, oldest_proposal, propose, slurred_duet, type_in,
}
import ./history
import ./inbox
import ./main { play }
import ./passages
import ./pieces { Details }
import ./proposals

with scenarios

type Attempt =
  | mark_passage
  | edit_passage
  | remove_passage
  | edit_piece
  | retype
  | propose
  | accept
  | decline
  | withdraw
  | reopen

// Each is made by a player who could do it if the piece weren't shelved.
fn make(four: Ensemble, id: Str, attempt: Attempt) {
  (ann, bo) = (four.ann, four.bo)
  (passage, proposal_id) = (copy four.score(id).passages[0], oldest_proposal(ann, id).terms.id)
  (span, details) = (Span.of(passage, Bars {}), Details { title: "Haydn" })
  match attempt {
    :mark_passage => four.mark(id, 2, 2, violins)
    :edit_passage => _ =
      ann.send(Server.passages.update(id, passage.id, Edit.of(span, Span { ..span, last_bar: 1 })))
    :remove_passage => four.remove_passage(id)
    :edit_piece =>
      _ = ann.send(Server.pieces.update(id, Edit.of(details, Details { title: "Duo" })))
    :retype => type_in(ann, id, "1 1")
    :propose => _ = propose(ann, id, rebowing(:first_violin, 3, :slurred))
    :accept => _ = accept_oldest(ann, id)
    :decline => ann.send(Server.proposals.decline(id, proposal_id, ""))
    :withdraw => bo.send(Server.proposals.withdraw(id, proposal_id))
    :reopen => ann.send(Server.proposals.reopen(id, [between_violins(1)]))
  }
}

// All that a player can read of the piece.
fn everything(
  four: Ensemble,
  id: Str,
) -> (pieces.Sheet, List<proposals.ShownProposal>, List<history.Entry>) {
  (
    four.ann.send(Server.pieces.sheet(id)),
    four.ann.send(Server.proposals.list(id)),
    four.ann.send(Server.history.recent(id)),
  )
}

test "every change to a shelved piece is refused and does nothing, until it's brought back" {
  attempt = each(Attempt.all)
  play(() => {
    four = gathered()
    id = slurred_duet(four)
    expect propose(four.bo, id, rebowing(:second_violin, 4, :marked(:up))) is :waiting
    four.ann.send(Server.pieces.set_shelved(id, true))
    shelved = everything(four, id)
    expect make(four, id, attempt) fails e
      and e.message == "This piece has been shelved. The leader can bring it back."
    expect everything(four, id) == shelved

    four.ann.send(Server.pieces.set_shelved(id, false))
    restored = everything(four, id)
    make(four, id, attempt)
    expect everything(four, id) != restored
  })
}

test "a shelved piece's proposals offer nobody an answer, and wait in nobody's inbox" {
  play(() => {
    four = gathered()
    id = slurred_duet(four)
    _ = propose(four.bo, id, rebowing(:second_violin, 4, :marked(:up)))
    four.ann.send(Server.pieces.set_shelved(id, true))
    for player in [four.ann, four.bo] {
      offered = oldest_proposal(player, id)
      expect not (offered.may_accept or offered.may_decline or offered.may_withdraw)
      expect player.send(Server.inbox.waiting()).is_empty()
    }
  })
}

// Proposing a change of bowing, and answering one.
part proofs/proposals

import calls { Seen }
import server/backend { Tx, User }
import ../share/change { Change, Trace, as_change_does_the_same }
import ../share/score { Difference }
import ../share/seats { Seat }
import ../share/wording
import ./access { Viewer }
import ./account
import ./history
import ./piece { Comment, Decline, Outcome, Piece, Proposal }
import ./rules
import ./state { State }

const max_proposals_each = 5

const score_moved = "The score has changed, and so has what this would do. Please look again."

// What a player accepts: the proposal, and all that it would do as the score stood.
pub data Terms { id: Text, trace: Trace }

pub data ShownDecline { name: Text, reason: Text }

// `was_retraced` says that earlier acceptances have lapsed, because the score changed.
pub data ShownProposal {
  terms: Terms,
  name: Text,
  made_at: Moment,
  comment: Text,
  change: Change,
  waiting_for: List<Seat>,
  was_retraced: Bool,
  decline: ShownDecline?,
  may_accept: Bool,
  may_decline: Bool,
  may_withdraw: Bool,
}

fn shown(db: State, viewer: Viewer, piece: Piece, proposal: Proposal) -> ShownProposal {
  trace = proposal.change.trace(piece.score)
  waiting_for = proposal.waiting_for(trace, viewer.quartet)
  may_answer = not piece.is_shelved and viewer.answer_refusal(proposal, trace) is none
  may_withdraw = not piece.is_shelved and viewer.may_withdraw(proposal)
  ShownProposal {
    name: account.name_of(db, proposal.by.user_id),
    made_at: proposal.made_at,
    comment: proposal.comment,
    change: proposal.change,
    was_retraced: trace != proposal.trace or proposal.accepted_by.is_empty(),
    decline: proposal.decline.map(it => ShownDecline {
      name: account.name_of(db, it.by.user_id),
      reason: it.reason,
    }),
    may_accept: viewer.is_awaited(piece, proposal, trace),
    may_decline: may_answer,
    may_withdraw,
    waiting_for,
    terms: Terms { id: proposal.id, trace },
  }
}

// The oldest comes first.
export query list(user: User, db: State, piece_id: Text) -> List<ShownProposal> {
  (viewer, piece) = access.piece(db, user, piece_id)
  piece.proposals.map(proposal => shown(db, viewer, piece, proposal))
}

export mutation propose(
  user: User,
  edit db: State,
  edit tx: Tx,
  piece_id: Text,
  draft: Change,
  seen: Seen<Trace>,
  comment: Comment,
) -> Outcome {
  // The proposer only accepts what they were shown, and only in their own name.
  claim before Piece.propose(current, offer, _) {
    offer.by.user_id == user.id
      and if offer.change.trace(current.score) returns terms { terms == seen.value }
  }

  (viewer, saved) = access.piece_in_use(db, user, piece_id)
  trace = draft.trace(saved.score)
  seen.check_unchanged(trace, message: score_moved)
  if trace.is_empty() { fail calls.invalid("That wouldn't change anything.") }

  // Only what takes effect is saved, so nothing that the others weren't shown can do so later.
  change = trace.as_change()
  proof as_change_does_the_same(draft, saved.score)
  proposal = Proposal {
    id: tx.new_id(),
    by: viewer.player,
    made_at: tx.now,
    comment,
    change,
    trace,
  }

  var piece = copy saved
  outcome = piece.propose(proposal, viewer.quartet)
  if piece.proposals.count(it => it.by == viewer.player) > max_proposals_each {
    fail calls.invalid("You have {max_proposals_each} proposals here already. Withdraw one first.")
  }

  deed = if outcome is :adopted { "changed their own bowing" } else { "proposed a change" }
  details = wording.change(trace, saved.bars)
  history.record(edit db, edit tx, viewer, piece_id, deed, details: details)

  // The proofs of `State.rules` start from these.
  prove viewer.updating(saved, piece).is_fair()
  prove piece.score.part(viewer.player.seat).typed == saved.score.part(viewer.player.seat).typed
  prove piece.bars == saved.bars and not saved.is_shelved
  db.save_piece(viewer.quartet_id(), piece_id, piece)
  outcome
}

export mutation accept(
  user: User,
  edit db: State,
  edit tx: Tx,
  piece_id: Text,
  seen: Seen<Terms>,
) -> Outcome {
  // A player only accepts what they were shown, and only in their own name.
  claim before Piece.accept(current, at, player, _) {
    current.proposals.get(at) is some(offer)
      and Terms { id: offer.id, trace: offer.change.trace(current.score) } == seen.value
      and player.user_id == user.id
  }

  (viewer, saved) = access.piece_in_use(db, user, piece_id)
  index = index_of(saved, seen.value.id)
  trace = saved.proposals[index].change.trace(saved.score)
  viewer.check_may_answer(saved.proposals[index], trace)
  seen.check_unchanged(Terms { id: seen.value.id, trace }, message: score_moved)

  var piece = copy saved
  outcome = piece.accept(index, viewer.player, viewer.quartet)
  deed = "accepted {naming(db, saved.proposals[index])}"
  if outcome is :adopted {
    agreed = wording.differences(trace.agreements(), "agreed to differ", saved.bars)
    details = wording.edits(trace, saved.bars) + agreed
    history.record(
      edit db,
      edit tx,
      viewer,
      piece_id,
      "{deed}, and it was adopted",
      details: details,
    )
  } else if saved.proposals[index].waiting_for(trace, viewer.quartet).has(viewer.player.seat) {
    history.record(edit db, edit tx, viewer, piece_id, deed)
  }

  // The proofs of `State.rules` start from these.
  prove viewer.updating(saved, piece).is_fair()
  prove viewer.updating(saved, piece).removes_proposals_fairly()
  db.save_piece(viewer.quartet_id(), piece_id, piece)
  outcome
}

// A player who has accepted may still decline, until the last of the others accepts.
export mutation decline(
  user: User,
  edit db: State,
  edit tx: Tx,
  piece_id: Text,
  id: Text,
  reason: Comment,
) {
  (viewer, saved) = access.piece_in_use(db, user, piece_id)
  index = index_of(saved, id)
  viewer.check_may_answer(saved.proposals[index], saved.proposals[index].change.trace(saved.score))

  var piece = copy saved
  piece.proposals[index].decline = Decline { by: viewer.player, reason }
  proof rules.declining_is_fair(viewer.updating(saved, piece), index, viewer.player, reason)
  details: List<Text> = if reason.is_blank() { [] } else { ["“{reason}”"] }
  history.record(
    edit db,
    edit tx,
    viewer,
    piece_id,
    "declined {naming(db, saved.proposals[index])}",
    details: details,
  )
  db.save_piece(viewer.quartet_id(), piece_id, piece)
}

// This also clears away a proposal that was declined.
export mutation withdraw(user: User, edit db: State, edit tx: Tx, piece_id: Text, id: Text) {
  (viewer, saved) = access.piece_in_use(db, user, piece_id)
  var piece = copy saved
  proposal = piece.proposals.remove(index_of(piece, id))
  if not viewer.may_withdraw(proposal) {
    fail calls.forbidden("Only the player who proposed it can withdraw it.")
  }

  if proposal.decline is none {
    history.record(edit db, edit tx, viewer, piece_id, "withdrew {naming(db, proposal)}")
  }

  db.save_piece(viewer.quartet_id(), piece_id, piece)
}

// An agreement takes two players, so either of them can end it. The differences are clashes again.
export mutation reopen(
  user: User,
  edit db: State,
  edit tx: Tx,
  piece_id: Text,
  differences: List<Difference>,
) {
  (viewer, saved) = access.piece_in_use(db, user, piece_id)
  if not differences.all(it => it.involves(viewer.player.seat)) {
    fail calls.forbidden("Only the two players who agreed to a difference can reopen it.")
  }

  reopened = Set.of(differences).intersection(saved.score.agreed)
  if reopened.is_empty() { return }

  var piece = copy saved, score = copy saved.score
  score.agreed.remove_all(reopened)
  piece.set_score(score)
  prove every it in piece.score.agreed { saved.score.agreed.has(it) }
  prove every it in saved.score.agreed { piece.score.agreed.has(it) or differences.has(it) }
  details = wording.differences(reopened.keys(), "had agreed to differ", saved.bars)
  history.record(edit db, edit tx, viewer, piece_id, "reopened an agreement", details: details)
  db.save_piece(viewer.quartet_id(), piece_id, piece)
}

fn index_of(piece: Piece, id: Str) -> Int {
  piece.proposals.find_where(it => it.id == id)
    else fail calls.not_found("That proposal has just been adopted or withdrawn.")
}

fn naming(db: State, proposal: Proposal) -> Text {
  "{account.name_of(db, proposal.by.user_id)}'s proposal"
}

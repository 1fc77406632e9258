// Proves that accepting leaves its line in the history. Nothing calls this code. The claim isn't on
// `accept` itself, since the proofs of `State.rules` then fail.
part of proposals

// Each new acceptance, and each adoption, adds one line to the piece's history.
pub fn accepting_is_recorded(
  user: User,
  edit db: State,
  edit tx: Tx,
  piece_id: Text,
  seen: Seen<Terms>,
) -> Outcome {
  claim if succeeds and access.piece(old db, user, piece_id) returns found {
    (viewer, saved) = found
    is_repeat = any it in saved.proposals {
      Terms { id: it.id, trace: it.trace } == seen.value and it.accepted_by.has(viewer.player)
    }

    db.events.count_under(piece_id) == (old db).events.count_under(piece_id) + 1
      or (is_repeat and result is :waiting)
  }

  accept(user, edit db, edit tx, piece_id, seen)
}

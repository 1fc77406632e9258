// The leader marks the passages in which players should match.
import calls { Edit, Seen }
import server/backend { Tx, User }
import ../share/rhythm { Bars }
import ../share/score { Passage, Score }
import ../share/span { Span }
import ../share/wording
import ./access { Viewer }
import ./history
import ./piece { Piece }
import ./state { State }

const max_passages = 30

export mutation add(user: User, edit db: State, edit tx: Tx, piece_id: Text, span: Span) {
  (viewer, saved) = access.piece_in_use(db, user, piece_id)
  viewer.check_leads()
  if saved.score.passages.size >= max_passages {
    fail calls.invalid("A piece can have up to {max_passages} passages.")
  }

  passage = fitted(span, tx.new_id(), saved)
  record(edit db, edit tx, viewer, piece_id, "marked", passage, saved.bars)
  passages = saved.score.passages + [passage]
  db.save_piece(viewer.quartet_id(), piece_id, with_passages(saved, passages))
}

export mutation update(
  user: User,
  edit db: State,
  edit tx: Tx,
  piece_id: Text,
  id: Text,
  change: Edit<Span>,
) -> Span {
  (viewer, saved) = access.piece_in_use(db, user, piece_id)
  viewer.check_leads()
  var passages = copy saved.score.passages
  index = index_of(saved, id)
  passage = fitted(change.over(Span.of(passages[index], saved.bars)), id, saved)
  span = Span.of(passage, saved.bars)
  record(edit db, edit tx, viewer, piece_id, "changed", passage, saved.bars)
  passages[index] = passage
  db.save_piece(viewer.quartet_id(), piece_id, with_passages(saved, passages))
  span
}

export mutation remove(
  user: User,
  edit db: State,
  edit tx: Tx,
  piece_id: Text,
  seen: Seen<Passage>,
) {
  (viewer, saved) = access.piece_in_use(db, user, piece_id)
  viewer.check_leads()
  var passages = copy saved.score.passages
  passage = passages.remove(index_of(saved, seen.value.id))
  seen.check_unchanged(passage)
  record(edit db, edit tx, viewer, piece_id, "removed", passage, saved.bars)
  db.save_piece(viewer.quartet_id(), piece_id, with_passages(saved, passages))
}

fn with_passages(saved: Piece, passages: List<Passage>) -> Piece {
  var piece = copy saved
  piece.set_score(Score { ..saved.score, passages })
  piece
}

fn index_of(piece: Piece, id: Str) -> Int {
  piece.score.passages.find_where(it => it.id == id)
    else fail calls.not_found("That passage has been removed.")
}

fn fitted(span: Span, id: Str, piece: Piece) -> Passage {
  span.passage(id, piece.bars) catch misfit {
    fail calls.invalid(misfit.message, field: misfit.field)
  }
}

fn record(
  edit db: State,
  edit tx: Tx,
  viewer: Viewer,
  piece_id: Str,
  verb: Str,
  passage: Passage,
  bars: Bars,
) {
  deed = "{verb} the passage {passage.name}"
  history.record(edit db, edit tx, viewer, piece_id, deed, details: [
    wording.passage(passage, bars),
  ])
}

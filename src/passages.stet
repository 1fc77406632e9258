// The leader marks the passages in which players should match.
import calls { Edit, Seen }
import server/backend { Tx, User }
import ../share/rhythm { Bars }
import ../share/score { Passage }
import ../share/span { Span }
import ../share/wording
import ./access { Viewer }
import ./history
import ./piece { Piece }
import ./state { State }

const max_passages = 30

export mutation add(user: User, edit db: State, edit tx: Tx, piece_id: Text, span: Span) {
  (viewer, saved) = access.piece_in_use(db, user, piece_id)
  viewer.check_leads()
  if saved.score.passages.size >= max_passages {
    fail calls.invalid("A piece can have up to {max_passages} passages.")
  }

  var piece = saved
  passage = fitted(span, tx.new_id(), piece)
  record(edit db, edit tx, viewer, piece_id, "marked", passage, piece.bars)
  piece.score.passages.push(passage)
  db.save_piece(viewer.quartet_id(), piece_id, piece)
}

export mutation update(
  user: User,
  edit db: State,
  edit tx: Tx,
  piece_id: Text,
  id: Text,
  change: Edit<Span>,
) -> Span {
  (viewer, saved) = access.piece_in_use(db, user, piece_id)
  viewer.check_leads()
  var piece = saved
  index = index_of(piece, id)
  passage = fitted(change.over(Span.of(piece.score.passages[index], piece.bars)), id, piece)
  span = Span.of(passage, piece.bars)
  record(edit db, edit tx, viewer, piece_id, "changed", passage, piece.bars)
  piece.score.passages[index] = passage
  db.save_piece(viewer.quartet_id(), piece_id, piece)
  span
}

export mutation remove(
  user: User,
  edit db: State,
  edit tx: Tx,
  piece_id: Text,
  seen: Seen<Passage>,
) {
  (viewer, saved) = access.piece_in_use(db, user, piece_id)
  viewer.check_leads()
  var piece = saved
  passage = piece.score.passages.remove(index_of(piece, seen.value.id))
  seen.check_unchanged(passage)
  record(edit db, edit tx, viewer, piece_id, "removed", passage, piece.bars)
  db.save_piece(viewer.quartet_id(), piece_id, piece)
}

fn index_of(piece: Piece, id: Str) -> Int {
  piece.score.passages.find_where(it => it.id == id)
    else fail calls.not_found("That passage has been removed.")
}

fn fitted(span: Span, id: Str, piece: Piece) -> Passage {
  span.passage(id, piece.bars) catch misfit {
    fail calls.invalid(misfit.message, field: misfit.field)
  }
}

fn record(
  edit db: State,
  edit tx: Tx,
  viewer: Viewer,
  piece_id: Str,
  verb: Str,
  passage: Passage,
  bars: Bars,
) {
  deed = "{verb} the passage {passage.name}"
  history.record(edit db, edit tx, viewer, piece_id, deed, details: [
    wording.passage(passage, bars),
  ])
}

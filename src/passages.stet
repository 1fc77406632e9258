// The leader marks the passages in which players should match.
import calls { Edit, Seen }
import server/backend { Tx, User }
import ../share/score { Passage }
import ../share/span { Span }
import ./access
import ./piece { Piece }
import ./state { State }

const max_passages = 30

export mutation add(user: User, edit db: State, edit tx: Tx, piece_id: Text, span: Span) {
  (viewer, saved) = access.piece_in_use(db, user, piece_id)
  viewer.check_leads()
  if saved.score.passages.size >= max_passages {
    fail calls.invalid("A piece can have up to {max_passages} passages.")
  }

  var piece = saved
  piece.score.passages.push(fitted(span, tx.new_id(), piece))
  db.save_piece(viewer.quartet_id(), piece_id, piece)
}

export mutation update(
  user: User,
  edit db: State,
  piece_id: Text,
  id: Text,
  change: Edit<Span>,
) -> Span {
  (viewer, saved) = access.piece_in_use(db, user, piece_id)
  viewer.check_leads()
  var piece = saved
  index = index_of(piece, id)
  passage = fitted(change.over(Span.of(piece.score.passages[index], piece.bars)), id, piece)
  span = Span.of(passage, piece.bars)
  piece.score.passages[index] = passage
  db.save_piece(viewer.quartet_id(), piece_id, piece)
  span
}

export mutation remove(user: User, edit db: State, piece_id: Text, seen: Seen<Passage>) {
  (viewer, saved) = access.piece_in_use(db, user, piece_id)
  viewer.check_leads()
  var piece = saved
  passage = piece.score.passages.remove(index_of(piece, seen.value.id))
  seen.check_unchanged(passage)
  db.save_piece(viewer.quartet_id(), piece_id, piece)
}

fn index_of(piece: Piece, id: Str) -> Int {
  piece.score.passages.find_where(it => it.id == id)
    else fail calls.not_found("That passage has been removed.")
}

fn fitted(span: Span, id: Str, piece: Piece) -> Passage {
  span.passage(id, piece.bars) catch misfit {
    fail calls.invalid(misfit.message, field: misfit.field)
  }
}

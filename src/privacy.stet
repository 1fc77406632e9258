// Proves that the queries about a piece tell an outsider nothing of it. Nothing calls this code.
import server/backend { User }
import server/private_rows { Private }
import ./history
import ./piece { Piece }
import ./pieces
import ./proposals
import ./state { State }

type Outcome<T, E> = replied(T) | refused(E)

fn outcome<T, E>(ask: fn() -> T fails E) -> Outcome<T, E> {
  :replied(ask() catch refusal { return :refused(refusal) })
}

// Replacing a piece with any other makes no difference to someone who has no seat in its quartet.
pub fn outsider_learns_nothing(
  edit db: State,
  user: User,
  asked_id: Text,
  id: Text,
  other: Piece,
) -> ProofOnly<Bool> fails nothing {
  claim result

  row = db.pieces.get(id) else return proof_only(true)

  // This doesn't ask access.stet who is a player, or a slip there would change the rule too.
  quartet = state.opened(db.quartets.get(row.owner), private_rows.read_as(row.owner))
  if quartet is some(found) and found.chairs.has(:taken(user.id)) { return proof_only(true) }

  sheet = outcome(() => pieces.sheet(user, db, asked_id))
  listed = outcome(() => proposals.list(user, db, asked_id))
  recent = outcome(() => history.recent(user, db, asked_id))
  db.pieces.put(id, Private(row.owner, other))
  sheet_after = outcome(() => pieces.sheet(user, db, asked_id))
  listed_after = outcome(() => proposals.list(user, db, asked_id))
  recent_after = outcome(() => history.recent(user, db, asked_id))
  proof_only(
    identical(sheet, sheet_after)
      and identical(listed, listed_after)
      and identical(recent, recent_after)
  )
}

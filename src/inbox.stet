// The proposals that are waiting for the user, in all of their quartets.
import server/backend { User }
import ../share/wording
import ./access
import ./account
import ./state { State }

pub data Request {
  key id: Text,
  piece_id: Text,
  piece_title: Text,
  name: Text,
  made_at: Moment,
  summary: Text,
}

// The one that has waited longest comes first.
export query waiting(user: User, db: State) -> List<Request> {
  var requests = List<Request>()
  for viewer in access.viewers(db, user) {
    for (piece_id, piece) in viewer.pieces(db) {
      for proposal in piece.proposals {
        trace = proposal.change.trace(piece.score)
        if not viewer.is_awaited(piece, proposal, trace) { continue }
        requests.push(Request {
          id: proposal.id,
          piece_id,
          piece_title: piece.title,
          name: account.name_of(db, proposal.by.user_id),
          made_at: proposal.made_at,
          summary: wording.change(trace, piece.bars).join("; "),
        })
      }
    }
  }

  requests.sorted_by(request => request.made_at)
}

// What has happened to a piece, for players who weren't there at the time.
import server/backend { Tx, User }
import server/private_rows { Private }
import ./access { Viewer }
import ./account
import ./state { Event, State }

const most_shown = 100

// `deed` follows the player's name, as in "marked the passage Coda".
pub fn record(
  edit db: State,
  edit tx: Tx,
  viewer: Viewer,
  piece_id: Str,
  deed: Text,
  details: List<Text> = [],
) {
  event = Event { at: tx.now, user_id: viewer.player.user_id, deed, details }
  db.events.insert((piece_id, tx.new_id()), Private(viewer.quartet_id(), event))
}

pub data Entry { at: Moment, sentence: Text, details: List<Text> }

// The newest comes first.
export query recent(user: User, db: State, piece_id: Text) -> List<Entry> {
  (viewer, _) = access.piece(db, user, piece_id)
  viewer.latest_events(db, piece_id, most_shown).map(event => Entry {
    at: event.at,
    sentence: "{account.name_of(db, event.user_id)} {event.deed}",
    details: event.details,
  })
}

// A quartet's pieces, and the parts that its players type in.
import calls { Edit }
import server/backend { Tx, User }
import ../share/bowing { TypedPart }
import ../share/notation
import ../share/retyping { lost_agreements, lost_bowings }
import ../share/rhythm { BarNumber, Bars, Meter }
import ../share/score { Score }
import ../share/seats { Seat }
import ../share/wording
import ./access
import ./history
import ./piece { Piece, Title }
import ./seating { ShownSeat }
import ./state { State }

pub data Details { title: Title, meter: Meter = :four_four, first_bar: BarNumber = 1 }

fn details_of(piece: Piece) -> Details {
  Details { title: piece.title, meter: piece.bars.meter, first_bar: piece.bars.first }
}

fn Details.bars(self) -> Bars { Bars { meter: @meter, first: @first_bar } }

pub data ListedPiece {
  key id: Text,
  title: Text,
  meter: Meter,
  typed_seats: List<Seat>,
  passage_count: Int,
  clash_count: Int,
  proposal_count: Int,
  is_shelved: Bool,
}

// The newest piece comes first.
export query list(user: User, db: State, quartet_id: Text) -> List<ListedPiece> {
  access.viewer(db, user, quartet_id).pieces(db).reversed().map(((id, piece)) => ListedPiece {
    id,
    title: piece.title,
    meter: piece.bars.meter,
    typed_seats: Seat.all.filter(seat => piece.score.part(seat).end() > 0),
    passage_count: piece.score.passages.size,
    clash_count: piece.score.clashes().size,
    proposal_count: piece.proposals.count(it => it.decline is none),
    is_shelved: piece.is_shelved,
  })
}

// A piece as one of its players sees it.
pub data Sheet {
  id: Text,
  quartet_id: Text,
  quartet_name: Text,
  details: Details,
  bars: Bars,
  score: Score,
  is_shelved: Bool,
  seats: List<ShownSeat>,
  my_seat: Seat,
  is_leader: Bool,
}

export query sheet(user: User, db: State, id: Text) -> Sheet {
  (viewer, piece) = access.piece(db, user, id)
  Sheet {
    id,
    quartet_id: viewer.quartet_id(),
    quartet_name: viewer.quartet.name,
    details: details_of(piece),
    bars: piece.bars,
    score: piece.score,
    is_shelved: piece.is_shelved,
    seats: seating.shown_seats(db, viewer),
    my_seat: viewer.player.seat,
    is_leader: viewer.is_leader(),
  }
}

// Returns the new piece's id.
export mutation add(
  user: User,
  edit db: State,
  edit tx: Tx,
  quartet_id: Text,
  details: Details,
) -> Text {
  viewer = access.viewer(db, user, quartet_id)
  id = tx.new_id()
  db.add_piece(viewer.quartet_id(), id, Piece { title: details.title, bars: details.bars() })
  history.record(edit db, edit tx, viewer, id, "added the piece")
  id
}

export mutation update(user: User, edit db: State, id: Text, change: Edit<Details>) -> Details {
  (viewer, piece) = access.piece_in_use(db, user, id)
  viewer.check_leads()
  details = change.over(details_of(piece))
  is_begun = piece.score.end() > 0 or not piece.score.passages.is_empty()
  if details.meter != piece.bars.meter and is_begun {
    fail calls.invalid(
      "That would move the bar lines in what's been entered or agreed.",
      field: "meter",
    )
  }

  db.save_piece(viewer.quartet_id(), id, Piece {
    ..piece,
    title: details.title,
    bars: details.bars(),
  })

  details
}

export mutation set_shelved(user: User, edit db: State, id: Text, is_shelved: Bool) {
  (viewer, piece) = access.piece(db, user, id)
  viewer.check_leads()
  db.save_piece(viewer.quartet_id(), id, Piece { ..piece, is_shelved })
}

// Replaces the note lengths of the user's own part. There's no way to name anyone else's.
export mutation type_part(
  user: User,
  edit db: State,
  edit tx: Tx,
  id: Text,
  change: Edit<TypedPart>,
) -> TypedPart {
  (viewer, saved) = access.piece_in_use(db, user, id)
  earlier = saved.score.part(viewer.player.seat)
  typed = change.over(earlier.typed)
  reading = notation.read_part(typed, saved.bars)
  if reading.mistake is some(mistake) { fail calls.invalid(mistake) }
  if typed == earlier.typed { return typed }

  var piece = copy saved
  piece.retype(reading.part, viewer.player, viewer.quartet)
  db.save_piece(viewer.quartet_id(), id, piece)
  verb = if earlier.end() == 0 { "typed" } else { "retyped" }
  seat = viewer.player.seat
  details = wording.losses(lost_bowings(earlier, piece.score.part(seat)), piece.bars)
    + wording.ended_agreements(lost_agreements(saved.score, piece.score), piece.bars)
  history.record(edit db, edit tx, viewer, id, "{verb} the {seat.title} part", details: details)
  typed
}

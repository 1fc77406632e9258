// Starting a quartet, and what its players see of it.
import calls { Edit }
import server/backend { Tx, User }
import ../share/seats { Seat }
import ./access { Viewer }
import ./quartet { Chair, Quartet }
import ./seating { ShownSeat }
import ./state { State }

pub type QuartetName = quartet.QuartetName

pub data Membership { key id: Text, name: Text, seat: Seat, is_leader: Bool }

export query mine(user: User, db: State) -> List<Membership> {
  access.viewers(db, user).map(viewer => Membership {
    id: viewer.quartet_id(),
    name: viewer.quartet.name,
    seat: viewer.player.seat,
    is_leader: viewer.is_leader(),
  })
}

// Whoever starts a quartet leads it. Returns its id.
export mutation start(
  user: User,
  edit db: State,
  edit tx: Tx,
  name: QuartetName,
  seat: Seat,
) -> Text {
  var chairs: [Chair; 4] = [:taken(user.id); 4]
  for other in Seat.all {
    if other != seat { chairs[Int(other)] = :empty(tx.new_id()) }
  }

  id = tx.new_id()
  db.add_quartet(id, Quartet { name, leader: seat, chairs })
  id
}

// `invitations` has a code for each seat that's empty, if the leader is asking.
pub data Roster {
  name: QuartetName,
  my_seat: Seat,
  is_leader: Bool,
  may_delete: Bool,
  seats: List<ShownSeat>,
  invitations: List<Text?>,
}

export query roster(user: User, db: State, id: Text) -> Roster {
  viewer = access.viewer(db, user, id)
  Roster {
    name: viewer.quartet.name,
    my_seat: viewer.player.seat,
    is_leader: viewer.is_leader(),
    may_delete: is_unused(db, viewer),
    seats: seating.shown_seats(db, viewer),
    invitations: Seat.all.map(seat => viewer.invitation(seat)),
  }
}

export mutation rename(
  user: User,
  edit db: State,
  id: Text,
  name: Edit<QuartetName>,
) -> QuartetName {
  viewer = access.viewer(db, user, id)
  viewer.check_leads()
  new_name = name.over(viewer.quartet.name)
  db.save_quartet(id, Quartet { ..viewer.quartet, name: new_name })
  new_name
}

// For a quartet that was started by mistake. One that has other players, or any music, stays.
export mutation delete(user: User, edit db: State, id: Text) {
  viewer = access.viewer(db, user, id)
  viewer.check_leads()
  if not is_unused(db, viewer) {
    fail calls.invalid("This quartet has other players or pieces, so it can't be deleted.")
  }

  db.quartets.remove(id)
}

fn is_unused(db: State, viewer: Viewer) -> Bool {
  player_count = Seat.all.count(seat => viewer.quartet.occupant(seat) is not none)
  player_count == 1 and db.pieces.count_by(it => it.quartet, viewer.quartet_id()) == 0
}

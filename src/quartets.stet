// Starting a quartet, and listing one's own.
import server/backend { Tx, User }
import server/private_rows { Private }
import ../share/seats { Seat }
import ./access
import ./quartet { Chair, Quartet }
import ./state { State }

pub type QuartetName = quartet.QuartetName

pub data Membership { key id: Text, name: Text, seat: Seat, is_leader: Bool }

export query mine(user: User, db: State) -> List<Membership> {
  access.viewers(db, user).map(viewer => Membership {
    id: viewer.quartet_id(),
    name: viewer.quartet.name,
    seat: viewer.player.seat,
    is_leader: viewer.is_leader(),
  })
}

// Whoever starts a quartet leads it. Returns its id.
export mutation start(
  user: User,
  edit db: State,
  edit tx: Tx,
  name: QuartetName,
  seat: Seat,
) -> Text {
  var chairs: [Chair; 4] = [
    :empty(tx.new_id()), :empty(tx.new_id()), :empty(tx.new_id()), :empty(tx.new_id()),
  ]
  chairs[Int(seat)] = :taken(user.id)
  id = tx.new_id()
  db.quartets.insert(id, Private(id, Quartet { name, leader: seat, chairs }))
  id
}

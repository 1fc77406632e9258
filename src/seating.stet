// Who sits where: invitations, leaving, and handing over the lead.
import calls { Seen }
import server/backend { Tx, User }
import ../share/seats { Seat }
import ./access { Viewer }
import ./account
import ./quartet { Quartet }
import ./state { State }

// A seat as a player sees it. An empty one has no `name`.
pub data ShownSeat { key seat: Seat, user_id: Text?, name: Text?, is_leader: Bool }

pub fn shown_seat(db: State, quartet: Quartet, seat: Seat) -> ShownSeat {
  user_id = quartet.occupant(seat)
  name = user_id.map(id => account.name_of(db, id))
  ShownSeat { seat, user_id, name, is_leader: seat == quartet.leader }
}

pub fn shown_seats(db: State, viewer: Viewer) -> List<ShownSeat> {
  Seat.all.map(seat => shown_seat(db, viewer.quartet, seat))
}

pub data Invitation { quartet_name: Text, leader_name: Text, seat: Seat }

export query invitation(_user: User, db: State, quartet_id: Text, code: Text) -> Invitation {
  (quartet, seat) = access.invited_to(db, quartet_id, code)
  leader_name = shown_seat(db, quartet, quartet.leader).name else ""
  Invitation { quartet_name: quartet.name, leader_name, seat }
}

export mutation take_seat(user: User, edit db: State, quartet_id: Text, code: Text) {
  (found, seat) = access.invited_to(db, quartet_id, code)
  if found.seat_of(user.id) is some(own) {
    fail calls.invalid("You already play {own.title} here. This link is for someone else.")
  }

  var quartet = found
  quartet.chairs[Int(seat)] = :taken(user.id)
  db.save_quartet(quartet_id, quartet)
}

// Takes a player out of their seat, or replaces the link to an empty one. The part stays, for
// whoever sits there next.
export mutation free_seat(
  user: User,
  edit db: State,
  edit tx: Tx,
  quartet_id: Text,
  seen: Seen<ShownSeat>,
) {
  viewer = access.viewer(db, user, quartet_id)
  viewer.check_leads()
  seen.check_unchanged(shown_seat(db, viewer.quartet, seen.value.seat))
  vacate(edit db, edit tx, viewer, seen.value.seat)
}

export mutation leave(user: User, edit db: State, edit tx: Tx, quartet_id: Text) {
  viewer = access.viewer(db, user, quartet_id)
  vacate(edit db, edit tx, viewer, viewer.player.seat)
}

fn vacate(edit db: State, edit tx: Tx, viewer: Viewer, seat: Seat) {
  var quartet = copy viewer.quartet
  if seat == quartet.leader { fail calls.invalid("Hand the lead to another player first.") }
  quartet.chairs[Int(seat)] = :empty(tx.new_id())
  db.save_quartet(viewer.quartet_id(), quartet)
}

export mutation hand_over(
  user: User,
  edit db: State,
  edit tx: Tx,
  quartet_id: Text,
  seen: Seen<ShownSeat>,
) {
  viewer = access.viewer(db, user, quartet_id)
  viewer.check_leads()
  var quartet = copy viewer.quartet
  seen.check_unchanged(shown_seat(db, quartet, seen.value.seat))
  if quartet.occupant(seen.value.seat) is none { fail calls.invalid("Nobody is in that seat.") }
  quartet.leader = seen.value.seat

  // The old leader has seen these codes, and could use one to come back after being removed.
  for seat in Seat.all {
    invariant every other: Seat { quartet.occupant(other) == viewer.quartet.occupant(other) }
    invariant every i, chair in quartet.chairs {
      chair is :empty(_) or chair == viewer.quartet.chairs[i]
    }

    if quartet.occupant(seat) is none { quartet.chairs[Int(seat)] = :empty(tx.new_id()) }
  }

  db.save_quartet(quartet_id, quartet)
}

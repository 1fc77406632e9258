// Who may see and do what. Queries and mutations get their rows from these functions, and don't
// test the user themselves.
import server/backend { User }
import server/private_rows { Reader }
import ./quartet { Player, Quartet }
import ./state { State }

// One of a quartet's players. Only this module can make one, so a query can't skip the check.
pub check Viewer { reader: Reader, pub readonly quartet: Quartet, pub readonly player: Player }

pub fn find_viewer(db: State, user: User, quartet_id: Str) -> Viewer? {
  claim if result is some(found) {
    found.reader.owner == quartet_id
      and found.player.user_id == user.id
      and found.quartet.seats(found.player)
  }

  reader = private_rows.read_as(quartet_id)
  row = try db.quartets.get(quartet_id)
  quartet = try row.read(reader)
  seat = try quartet.seat_of(user.id)
  Viewer { reader, quartet, player: Player { seat, user_id: user.id } }
}

// The user's place in each of their quartets.
pub fn viewers(db: State, user: User) -> List<Viewer> {
  ids = db.quartets.all_with_key(it => it.player, user.id).keys()
  ids.filter_map(id => find_viewer(db, user, id))
}

pub fn Viewer.quartet_id(self) -> Str { @reader.owner }
pub fn Viewer.is_leader(self) -> Bool { @player.seat == @quartet.leader }

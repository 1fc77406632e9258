// What `State.rules` asks of each change. These are written from NOTES.md, apart from the
// mutations that they check, so that one slip can't break both.
import ../share/seats { Seat }
import ./quartet { Quartet }

// People take an empty seat by themselves, and lose one only by leaving or to the leader.
pub fn seats_change_fairly(was: Quartet?, now: Quartet?, user_id: Str) -> Bool {
  is_leader = was?.is_led_by(user_id) else false
  Seat.all.all(seat => {
    (before, after) = (was?.occupant(seat), now?.occupant(seat))
    before == after
      or (before is none and after == user_id)
      or (after is none and (before == user_id or is_leader))
  })
}

pub fn only_leader_directs(was: Quartet?, now: Quartet?, user_id: Str) -> Bool {
  before = was else return true
  before.is_led_by(user_id) or (now?.name == before.name and now?.leader == before.leader)
}

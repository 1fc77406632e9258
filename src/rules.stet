// What `State.rules` asks of each change. These are written from NOTES.md, apart from the
// mutations that they check, so that one slip can't break both.
import ../share/seats { Seat }
import ./piece { Piece }
import ./quartet { Quartet }

// People take an empty seat by themselves, and lose one only by leaving or to the leader.
pub fn seats_change_fairly(was: Quartet?, now: Quartet?, user_id: Str) -> Bool {
  is_leader = was?.is_led_by(user_id) else false
  Seat.all.all(seat => {
    (before, after) = (was?.occupant(seat), now?.occupant(seat))
    before == after
      or (before is none and after == user_id)
      or (after is none and (before == user_id or is_leader))
  })
}

pub fn only_leader_directs(was: Quartet?, now: Quartet?, user_id: Str) -> Bool {
  before = was else return true
  before.is_led_by(user_id) or (now?.name == before.name and now?.leader == before.leader)
}

// A piece before and after a change that the player in `seat` made. A new piece was an empty one.
pub data Update { quartet: Quartet, seat: Seat, was: Piece, now: Piece }

pub fn Update.has_consent_for_parts(self) -> Bool {
  Seat.all.all(seat => seat == @seat or @now.score.part(seat) == @was.score.part(seat))
}

pub fn Update.leaves_the_rest_to_the_leader(self) -> Bool {
  @seat == @quartet.leader
    or ((@now.title, @now.bars, @now.is_shelved) == (@was.title, @was.bars, @was.is_shelved)
      and @now.score.passages == @was.score.passages)
}

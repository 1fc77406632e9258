// A quartet as it's saved: who sits where, and who leads.
import ../share/seats { Seat }

pub type QuartetName = Text
  where not it.is_blank() and it.char_count() <= 60, "Enter a name of up to 60 characters."

// Whoever has an empty chair's invitation code may sit in it.
pub type Chair = empty(invitation: Text) | taken(user_id: Text)

// A person in a seat. Consent is given as a Player, so it doesn't follow someone to another seat.
pub data Player { seat: Seat, user_id: Text }

pub data Quartet { name: QuartetName, leader: Seat, chairs: [Chair; 4] }
  where chairs[Int(leader)] is :taken(_)

pub fn Quartet.occupant(self, seat: Seat) -> Text? {
  if @chairs[Int(seat)] is :taken(user_id) { user_id } else { none }
}

pub fn Quartet.seats(self, player: Player) -> Bool { @occupant(player.seat) == player.user_id }

pub fn Quartet.seat_of(self, user_id: Str) -> Seat? {
  Seat.all.first_where(seat => @occupant(seat) == user_id)
}

pub fn Quartet.is_led_by(self, user_id: Str) -> Bool { @occupant(@leader) == user_id }

// The rules and the mutations both call the functions above, so they'd share a slip in one.
pub proof fn seats_are_read_from_chairs(quartet: Quartet, seat: Seat, user_id: Text) {
  spec sits_there = quartet.chairs[Int(seat)] == :taken(user_id)
  claim (quartet.occupant(seat) == user_id) == sits_there
  claim quartet.seats(Player { seat, user_id }) == sits_there
  claim if quartet.seat_of(user_id) == seat { sits_there }
  claim if sits_there { quartet.seat_of(user_id) is not none }
  claim if seat == quartet.leader { quartet.is_led_by(user_id) == sits_there }
}

// Who may see and do what. Queries and mutations get their rows from these functions, and don't
// test the user themselves.
import calls
import server/backend { User }
import server/private_rows { Reader }
import ../share/change { Trace }
import ../share/seats { Seat }
import ./piece { Piece, Proposal }
import ./quartet { Player, Quartet }
import ./rules { Update }
import ./state { Event, State }

// One of a quartet's players. Only this module can make one, so a query can't skip the check.
pub check Viewer { reader: Reader, pub readonly quartet: Quartet, pub readonly player: Player }

pub fn find_viewer(db: State, user: User, quartet_id: Str) -> Viewer? {
  claim if result is some(found) {
    found.reader.owner == quartet_id
      and found.player.user_id == user.id
      and found.quartet.seats(found.player)
  }

  reader = private_rows.read_as(quartet_id)
  row = try db.quartets.get(quartet_id)
  quartet = try row.read(reader)
  seat = try quartet.seat_of(user.id)
  Viewer { reader, quartet, player: Player { seat, user_id: user.id } }
}

// The user's place in each of their quartets.
pub fn viewers(db: State, user: User) -> List<Viewer> {
  ids = db.quartets.all_with_key(it => it.player, user.id).keys()
  ids.filter_map(id => find_viewer(db, user, id))
}

pub fn Viewer.quartet_id(self) -> Str { @reader.owner }
pub fn Viewer.is_leader(self) -> Bool { @player.seat == @quartet.leader }

// How the rules will see this player's change to a piece.
pub spec fn Viewer.updating(self, was: Piece, now: Piece) -> Update {
  Update { quartet: @quartet, seat: @player.seat, was, now }
}

// A stranger gets the same answer whether or not the quartet exists.
pub fn viewer(db: State, user: User, quartet_id: Str) -> Viewer {
  find_viewer(db, user, quartet_id) else fail calls.not_found("That isn't one of your quartets.")
}

pub fn Viewer.check_leads(self) {
  if not @is_leader() {
    fail calls.forbidden("Only the quartet's leader can do that.")
  }
}

// Only the leader sees the codes, since each gives a seat to whoever has it.
pub fn Viewer.invitation(self, seat: Seat) -> Text? {
  if @is_leader() and @quartet.chairs[Int(seat)] is :empty(code) { code } else { none }
}

// The quartet and the seat that an invitation is to. This is the only way in for someone who isn't
// a player, and it doesn't reach the music.
pub fn invited_to(db: State, quartet_id: Str, code: Text) -> (Quartet, Seat) {
  claim if succeeds { result.0.chairs[Int(result.1)] == :empty(code) }

  if db.quartets.get(quartet_id) is some(row)
      and row.read(private_rows.read_as(quartet_id)) is some(quartet)
      and Seat.all.first_where(it => quartet.chairs[Int(it)] == :empty(code)) is some(seat) {
    return (quartet, seat)
  }

  fail calls.not_found("This link has been used or replaced. Ask the leader for a new one.")
}

// The quartet's pieces with their ids, oldest first.
pub fn Viewer.pieces(self, db: State) -> List<(Text, Piece)> {
  ids = db.pieces.all_with_key(it => it.quartet, @quartet_id()).keys()
  ids.filter_map(id => some((id, try state.opened(db.pieces.get(id), @reader))))
}

pub fn Viewer.latest_events(self, db: State, piece_id: Str, most: Size) -> List<Event> {
  rows = db.events.all().under(piece_id).reversed().limit(most).values()
  rows.filter_map(row => state.opened(row, @reader))
}

pub fn piece(db: State, user: User, id: Str) -> (Viewer, Piece) {
  if db.pieces.get(id) is some(row)
      and find_viewer(db, user, row.owner) is some(found)
      and row.read(found.reader) is some(saved) {
    return (found, saved)
  }

  fail calls.not_found("That isn't one of your quartets' pieces.")
}

// The same, for a mutation that changes the music.
pub fn piece_in_use(db: State, user: User, id: Str) -> (Viewer, Piece) {
  (found, saved) = piece(db, user, id)
  if saved.is_shelved {
    fail calls.invalid("This piece has been shelved. The leader can bring it back.")
  }

  (found, saved)
}

// Returns why this player can't accept or decline a proposal that would now do `trace`, or none if
// they can. The list asks this too, so the page offers only what the server would allow.
pub fn Viewer.answer_refusal(self, proposal: Proposal, trace: Trace) -> Str? {
  if proposal.decline is not none { return "This proposal has been declined already." }
  if trace.is_empty() { return "This proposal no longer changes anything." }
  if not trace.asked.has(@player.seat) {
    return "This doesn't affect you, so it isn't yours to answer."
  }

  none
}

pub fn Viewer.check_may_answer(self, proposal: Proposal, trace: Trace) {
  if @answer_refusal(proposal, trace) is some(reason) { fail calls.forbidden(reason) }
}

// Whether a proposal is waiting for this player's answer.
pub fn Viewer.is_awaited(self, saved: Piece, proposal: Proposal, trace: Trace) -> Bool {
  not saved.is_shelved
    and @answer_refusal(proposal, trace) is none
    and proposal.waiting_for(trace, @quartet).has(@player.seat)
}

// Anyone may clear away what a player has left behind.
pub fn Viewer.may_withdraw(self, proposal: Proposal) -> Bool {
  proposal.by == @player or not @quartet.seats(proposal.by)
}

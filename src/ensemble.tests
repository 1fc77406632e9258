// The quartet that the scenes share.
import calls { Edit, Seen }
import server/scenarios { TestClient }
import ../share/bowing { TypedPart }
import ../share/change { Change }
import ../share/score { Score }
import ../share/seats { Seat }
import ../share/span { Span }
import ./account { joined }
import ./passages
import ./piece { Outcome }
import ./pieces { Details }
import ./proposals { ShownProposal }
import ./quartets
import ./seating

// Ann leads from Violin I. Bo plays Violin II, Cy the viola and Di the cello.
pub data Ensemble { id: Text, ann: TestClient, bo: TestClient, cy: TestClient, di: TestClient }

pub fn gathered() -> Ensemble {
  ann = joined("Ann")
  id = ann.send(Server.quartets.start("Meridian Quartet", :first_violin))
  bo = seated(ann, id, "Bo", :second_violin)
  cy = seated(ann, id, "Cy", :viola)
  di = seated(ann, id, "Di", :cello)
  Ensemble { id, ann, bo, cy, di }
}

pub fn seated(leader: TestClient, quartet_id: Str, name: Str, seat: Seat) -> TestClient {
  player = joined(name)
  player.send(Server.seating.take_seat(quartet_id, code_for(leader, quartet_id, seat)))
  player
}

pub fn code_for(leader: TestClient, quartet_id: Str, seat: Seat) -> Text {
  leader.send(Server.quartets.roster(quartet_id)).invitations[Int(seat)] else panic("it's taken")
}

pub fn Ensemble.seen_seat(self, seat: Seat) -> Seen<seating.ShownSeat> {
  Seen.of(@ann.send(Server.quartets.roster(@id)).seats[Int(seat)])
}

// Adds a piece in 4/4, has the players type these parts in score order, and returns its id.
pub fn Ensemble.add_piece(self, parts: [TypedPart]) -> Text {
  id = @ann.send(Server.pieces.add(@id, Details { title: "Haydn" }))
  players = [@ann, @bo, @cy, @di]
  for i, typed in parts { type_in(players[i], id, typed) }
  id
}

pub fn type_in(player: TestClient, piece_id: Str, typed: TypedPart) {
  sheet = player.send(Server.pieces.sheet(piece_id))
  earlier = sheet.score.part(sheet.my_seat).typed
  _ = player.send(Server.pieces.type_part(piece_id, Edit.of(earlier, typed)))
}

pub fn Ensemble.score(self, piece_id: Str) -> Score {
  @ann.send(Server.pieces.sheet(piece_id)).score
}

// Has the leader mark these bars as a passage.
pub fn Ensemble.mark(self, piece_id: Str, first_bar: Int, last_bar: Int, seats: List<Seat>) {
  span = Span { name: "Theme", first_bar, first_beat: 1, last_bar, last_beat: 4, seats }
  @ann.send(Server.passages.add(piece_id, span))
}

pub fn propose(player: TestClient, piece_id: Str, change: Change) -> Outcome {
  trace = change.trace(player.send(Server.pieces.sheet(piece_id)).score)
  player.send(Server.proposals.propose(piece_id, change, Seen.of(trace), ""))
}

pub fn oldest_proposal(player: TestClient, piece_id: Str) -> ShownProposal {
  copy player.send(Server.proposals.list(piece_id))[0]
}

pub fn accept_oldest(player: TestClient, piece_id: Str) -> Outcome {
  player.send(Server.proposals.accept(piece_id, Seen.of(oldest_proposal(player, piece_id).terms)))
}

// What the scenes share: a quartet, some pieces for it, and ways to act in them and read them back.
// A helper that two files of scenes need goes here.
import calls { Edit, Seen }
import test_tabs { BrowserTab, css }
import server/scenarios { TestClient }
import ../share/bowing { TypedPart, directions }
import ../share/change { Change, rebowing }
import ../share/score { Score, beat, between_violins, violins }
import ../share/seats { Seat }
import ../share/span { Span }
import ./account { joined }
import ./history
import ./passages
import ./piece { Outcome }
import ./pieces { Details, Sheet }
import ./proposals { ShownProposal }
import ./quartets
import ./seating

// ## The quartet

// Ann leads from Violin I. Bo plays Violin II, Cy the viola and Di the cello.
pub data Ensemble { id: Text, ann: TestClient, bo: TestClient, cy: TestClient, di: TestClient }

pub fn gathered() -> Ensemble {
  ann = joined("Ann")
  id = ann.send(Server.quartets.start("Meridian Quartet", :first_violin))
  bo = seated(ann, id, "Bo", :second_violin)
  cy = seated(ann, id, "Cy", :viola)
  di = seated(ann, id, "Di", :cello)
  Ensemble { id, ann, bo, cy, di }
}

// In score order.
pub fn Ensemble.players(self) -> List<TestClient> { [@ann, @bo, @cy, @di] }

pub fn seated(leader: TestClient, quartet_id: Str, name: Str, seat: Seat) -> TestClient {
  player = joined(name)
  player.send(Server.seating.take_seat(quartet_id, code_for(leader, quartet_id, seat)))
  player
}

pub fn code_for(leader: TestClient, quartet_id: Str, seat: Seat) -> Text {
  leader.send(Server.quartets.roster(quartet_id)).invitations[Int(seat)] else panic("it's taken")
}

pub fn Ensemble.seen_seat(self, seat: Seat) -> Seen<seating.ShownSeat> {
  Seen.of(@ann.send(Server.quartets.roster(@id)).seats[Int(seat)])
}

// ## Pieces

// Adds a piece in 4/4, has the players type these parts in score order, and returns its id.
pub fn Ensemble.add_piece(self, parts: [TypedPart]) -> Text {
  id = @ann.send(Server.pieces.add(@id, Details { title: "Haydn" }))
  for i, typed in parts { type_in(@players()[i], id, typed) }
  id
}

// Two bars of quarters for everyone.
pub const all_quarters: List<TypedPart> = ["4*8", "4*8", "4*8", "4*8"]

// Everyone has two bars of quarters. Ann shares the first with Bo, and the second with Cy.
pub fn unison(four: Ensemble) -> Text {
  id = four.add_piece(all_quarters)
  four.mark(id, 1, 1, violins)
  four.mark(id, 2, 2, [:first_violin, :viola])
  id
}

// The violins have these parts, and share the bars from the first through `last_bar`.
pub fn duet(four: Ensemble, first: TypedPart, second: TypedPart, last_bar: Int) -> Text {
  id = four.add_piece([first, second])
  four.mark(id, 1, last_bar, violins)
  id
}

// The violins share two bars of quarters, and have agreed to the differences that Ann's slur makes.
pub fn slurred_duet(four: Ensemble) -> Text {
  id = duet(four, "4*8", "4*8", 2)
  _ = propose(four.ann, id, anns_slur)
  expect accept_oldest(four.bo, id) is :adopted
  expect four.score(id).agreed_differences() == [1, 2, 3, 4, 5, 6, 7].map(at => between_violins(at))
  id
}

pub fn type_in(player: TestClient, piece_id: Str, typed: TypedPart) {
  sheet = player.send(Server.pieces.sheet(piece_id))
  earlier = sheet.score.part(sheet.my_seat).typed
  _ = player.send(Server.pieces.type_part(piece_id, Edit.of(earlier, typed)))
}

// Has the leader mark these bars as a passage.
pub fn Ensemble.mark(self, piece_id: Str, first_bar: Int, last_bar: Int, seats: List<Seat>) {
  span = Span { name: "Theme", first_bar, first_beat: 1, last_bar, last_beat: 4, seats }
  @ann.send(Server.passages.add(piece_id, span))
}

// Has the leader remove the first passage.
pub fn Ensemble.remove_passage(self, piece_id: Str) {
  @ann.send(Server.passages.remove(piece_id, Seen.of(@score(piece_id).passages[0])))
}

// ## Proposals

// Ann slurs her first two notes, which reverses the rest.
pub const anns_slur = rebowing(:first_violin, 1, :slurred)

// This one would turn Bo's whole part round.
pub const bos_up_bow = rebowing(:second_violin, 0, :marked(:up))

pub fn propose(player: TestClient, piece_id: Str, change: Change) -> Outcome {
  trace = change.trace(player.send(Server.pieces.sheet(piece_id)).score)
  player.send(Server.proposals.propose(piece_id, change, Seen.of(trace), ""))
}

pub fn oldest_proposal(player: TestClient, piece_id: Str) -> ShownProposal {
  copy player.send(Server.proposals.list(piece_id))[0]
}

pub fn accept_oldest(player: TestClient, piece_id: Str) -> Outcome {
  player.send(Server.proposals.accept(piece_id, Seen.of(oldest_proposal(player, piece_id).terms)))
}

// ## What's saved

pub fn Ensemble.score(self, piece_id: Str) -> Score {
  @ann.send(Server.pieces.sheet(piece_id)).score
}

// Such as "dudu".
pub fn strokes(four: Ensemble, id: Str, seat: Seat) -> Text {
  directions(four.score(id).part(seat))
}

// The details of the history's newest line.
pub fn latest_details(four: Ensemble, id: Str) -> List<Text> {
  copy four.ann.send(Server.history.recent(id))[0].details
}

// ## In the page

// Beats are counted from 0.
pub fn note(seat: Seat, beats: Int) -> Text { css("#note-{seat.name}-{beats * beat}") }

pub fn slur_from(tab: BrowserTab, seat: Seat, beats: Int) {
  tab.click(note(seat, beats))
  tab.click("Slur to next")
}

// Tells a bow sign by its shape, since only a down-bow has a level top, which is 9 wide.
pub fn is_down_bow(tab: BrowserTab, sign: Str) -> Bool {
  (tab.attribute(css(sign), "d") else "").contains("h9")
}

// The direction that's drawn for each of a part's notes, such as "dudu". It checks that the sign
// has that direction's shape, where there is one.
pub fn drawn_directions(tab: BrowserTab, piece: Sheet, seat: Seat) -> Text {
  var drawn = ""
  for start in piece.score.part(seat).starts() {
    id = "#note-{seat.name}-{start}"
    is_down = (tab.attribute(css(id), "aria-label") else "").contains(": down-bow")
    if tab.count(css("{id} .sign")) > 0 { expect is_down_bow(tab, "{id} .sign") == is_down }
    drawn += if is_down { "d" } else { "u" }
  }

  drawn
}

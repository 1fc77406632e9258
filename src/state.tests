// These tests break each rule in `State.rules` on purpose. The mutations never do, so nothing else
// would notice if a rule were weakened or removed.

import ../share/bowing { Bow }
import ../share/change { Change, rebowing }
import ../share/notation { part_of }
import ../share/rhythm { Bars }
import ../share/score { Score, between_violins, passage, score_of, violins }
import ./piece { Decline, Proposal }
import ./quartet { Chair, Player }

// Ann leads, Bo and Cy play with her, and the cello's seat is empty.
const trio = Quartet {
  name: "Meridian",
  leader: :first_violin,
  chairs: [:taken("ann"), :taken("bo"), :taken("cy"), :empty("code")],
}

// The violins share a passage, in which they clash on the third beat.
fn sample_piece() -> Piece {
  score = score_of(["4*4", "2 4 r4", "4*4"], [passage(0, 4, violins)])
  Piece { title: "Duet", bars: Bars {}, score }
}

fn sample_state() -> State {
  var sample = State {}
  sample.save_quartet("q", trio)
  sample.save_piece("q", "p", sample_piece())
  sample
}

// Returns whether the rules let `user_id` make this edit.
fn is_allowed(user_id: Str, role: Int = 0, make_edit: fn(edit State)) -> Bool {
  before = sample_state()
  var after = copy before, tx = saved_state.fake_tx(user_id, Moment.epoch(), role)
  make_edit(edit after)
  saved_state.run_rules(before, after, edit tx)
  tx.broken_rule is none  // It's an Error, whose text() is the rule's message, or else its name.
}

test "only staff can set someone else's name" {
  expect is_allowed("ann", current => current.names.put("ann", "Ann"))
  expect not is_allowed("bo", current => current.names.put("ann", "Ann"))
  expect is_allowed("bo", Role.staff.rank(), current => current.names.put("ann", "Ann"))
}

fn may_set_chair(user_id: Str, seat: Seat, chair: Chair) -> Bool {
  var quartet = trio
  quartet.chairs[Int(seat)] = chair
  is_allowed(user_id, current => current.save_quartet("q", quartet))
}

test "a seat is only taken by its player, and only freed by them or the leader" {
  expect may_set_chair("di", :cello, :taken("di"))
  expect not may_set_chair("ann", :cello, :taken("di"))
  expect not may_set_chair("di", :viola, :taken("di"))
  expect may_set_chair(each("ann", "cy"), :viola, :empty("new"))
  expect not may_set_chair("bo", :viola, :empty("new"))
}

test "nobody has two seats, in an old quartet or a new one" {
  user_id = each("ann", "bo", "cy")
  expect not may_set_chair(user_id, :cello, :taken(user_id))

  var solo = Quartet { ..trio, chairs: [:taken(user_id), :empty("1"), :empty("2"), :empty("3")] }
  expect is_allowed(user_id, current => current.save_quartet("new", solo))
  solo.chairs[2] = :taken(user_id)
  expect not is_allowed(user_id, current => current.save_quartet("new", solo))
}

test "only the leader renames the quartet or hands over the lead" {
  changed = each(Quartet { ..trio, name: "Other" }, Quartet { ..trio, leader: :second_violin })
  expect is_allowed("ann", current => current.save_quartet("q", changed))
  expect not is_allowed("bo", current => current.save_quartet("q", changed))
}

fn may_edit_piece(user_id: Str, make_edit: fn(edit Piece)) -> Bool {
  var piece = sample_piece()
  make_edit(edit piece)
  is_allowed(user_id, current => current.save_piece("q", "p", piece))
}

test "a piece is never deleted, or moved to another quartet" {
  expect not is_allowed("ann", current => current.pieces.remove("p"))
  expect not is_allowed("ann", current => current.save_piece("other", "p", sample_piece()))
}

test "only a quartet's players change its music" {
  empty = Piece { title: "New", bars: Bars {} }
  expect is_allowed("bo", current => current.save_piece("q", "new", empty))
  expect not is_allowed(each("di", ""), current => current.save_piece("q", "new", empty))
}

test "nobody's part changes without their consent" {
  expect may_edit_piece("cy", piece => piece.score.parts[2] = part_of("1"))
  expect not may_edit_piece(each("ann", "bo"), piece => piece.score.parts[2] = part_of("1"))
  expect not is_allowed("ann", current => current.save_piece("q", "new", sample_piece()))
}

test "only the leader marks passages, and edits or shelves a piece" {
  user_id = each("ann", "bo")
  expect may_edit_piece(user_id, piece => piece.score.passages.clear()) == (user_id == "ann")
  expect may_edit_piece(user_id, piece => piece.title = "Trio") == (user_id == "ann")
  expect may_edit_piece(user_id, piece => piece.is_shelved = true) == (user_id == "ann")
}

test "the history is never rewritten" {
  var before = sample_state()
  event = Event { at: Moment.epoch(), user_id: "ann", deed: "added the piece", details: [] }
  before.events.insert(("p", "1"), Private("q", event))
  var after = copy before, tx = saved_state.fake_tx("ann", Moment.epoch())
  after.events.remove(("p", "1"))
  saved_state.run_rules(before, after, edit tx)
  expect tx.broken_rule is not none
}

// ## Consent

const ann = Player { seat: :first_violin, user_id: "ann" }
const bo = Player { seat: :second_violin, user_id: "bo" }

fn proposed(change: Change, accepted_by: List<Player>) -> Piece {
  var piece = sample_piece()
  trace = change.trace(piece.score)
  piece.proposals = [
    Proposal { id: "1", by: ann, made_at: Moment.epoch(), comment: "", change, trace, accepted_by },
  ]
  piece
}

// The name of the rule that `user_id` would break by this change to a piece, or else "". Any
// `details` go in a new line of its history.
fn broken_by(user_id: Str, was: Piece, now: Piece, details: List<Text> = []) -> Text {
  var before = sample_state()
  before.save_piece("q", "p", was)
  var after = copy before, tx = saved_state.fake_tx(user_id, Moment.epoch())
  after.save_piece("q", "p", now)
  if not details.is_empty() {
    event = Event { at: Moment.epoch(), user_id, deed: "changed it", details }
    after.events.insert(("p", "1"), Private("q", event))
  }

  saved_state.run_rules(before, after, edit tx)
  tx.broken_rule.map(rule => "{rule.text()}") else ""
}

fn broken_by_adopting(user_id: Str, was: Piece) -> Text {
  broken_by(user_id, was, Piece {
    ..was,
    score: was.proposals[0].change.adopted(was.score),
    proposals: [],
  })
}

const anns_mark = rebowing(:first_violin, 0, :marked(:up))

test "a part changes by its player's acceptance only while that stands" {
  expect broken_by_adopting("bo", proposed(anns_mark, [ann])) == ""

  var piece = proposed(anns_mark, [ann])
  match each(0..4) {
    0 => piece.proposals[0].accepted_by = []
    1 => piece.proposals[0].accepted_by = [Player { ..ann, user_id: "the last player" }]
    2 => piece.proposals[0].decline = Decline { by: ann, reason: "" }
    else => piece.score.parts[0] = part_of("4*8")
  }

  expect broken_by_adopting("bo", piece).contains("nobody's part changes without their consent")
}

test "an acceptance doesn't cover more than was proposed" {
  was = proposed(anns_mark, [ann])
  score = rebowing(:first_violin, 3, :slurred).adopted(anns_mark.adopted(was.score))
  expect broken_by("bo", was, Piece { ..was, score }).contains("nobody's part changes")
}

test "a bowing only changes with the consent of those whose shared passages it affects" {
  expect broken_by_adopting("ann", proposed(anns_mark, [bo])) == ""
  rebowed = Piece { ..sample_piece(), score: anns_mark.rebow(sample_piece().score) }
  expect broken_by("ann", sample_piece(), rebowed).contains("whose shared passages it affects")
}

// The sample piece, with the first violin's part replaced.
fn with_first_violin(typed: Str, bows: [(Int, Bow)]) -> Piece {
  var piece = sample_piece()
  piece.score.parts[0] = part_of(typed)
  for (index, bow) in bows { piece.score.parts[0].set_bow(index, bow) }
  piece
}

test "retyping the same lengths is no way round the other players" {
  (plain, slurred) = (with_first_violin("4 4 4 4", []), with_first_violin("4*4", [(1, :slurred)]))
  expect broken_by("ann", slurred, with_first_violin("4 4 4 4", [(1, :slurred)])) == ""
  expect broken_by("ann", plain, slurred).contains("whose shared passages it affects")
  expect broken_by("ann", slurred, plain).contains("whose shared passages it affects")
}

test "a stroke that's reversed only the second time needs consent too, unless new signs did it" {
  (plain, slurred) = (with_first_violin("4*8 :|", []), with_first_violin("4*8 :|", [(7, :slurred)]))
  expect broken_by("ann", plain, slurred).contains("whose shared passages it affects")
  expect broken_by("ann", slurred, with_first_violin("|: 4*8 :|", []))
    .contains("whose shared passages it affects")
  expect broken_by("ann", slurred, with_first_violin("4*4 :| 4*4", [(7, :slurred)])) == ""
}

const lost_slur = "Took off the slur from bar 1, beat 1 to bar 1, beat 2"

test "the history names each slur and mark that a retyping takes off" {
  was = with_first_violin("4*4", [(1, :slurred), (3, :marked(:up))])
  now = with_first_violin("1", [])
  lost: List<Text> = [lost_slur, "Took off the up-bow at bar 1, beat 4"]
  expect broken_by("ann", was, now, details: lost) == ""
  expect broken_by("ann", was, now, details: lost[..each(0, 1)]).contains("the history names")
}

test "retyping neither adds, moves nor drops a slur or mark whose notes stay" {
  was = with_first_violin("4*4", [(0, :marked(:up)), (1, :slurred)])
  kept: List<(Int, Bow)> = [(0, :marked(:up)), (1, :slurred)]
  expect broken_by("ann", was, with_first_violin("4 4 8*4", kept)) == ""
  expect broken_by("ann", was, with_first_violin("8*8", kept[..1]), details: [lost_slur]) == ""

  now = match each(0..5) {
    0 => with_first_violin("4 4 8*4", kept + [(3, :slurred)])
    1 => with_first_violin("4 4 8*4", kept + [(2, :marked(:down))])
    2 => with_first_violin("4 4 8*4", kept[..1])
    3 => with_first_violin("4 4 8*4", kept[1..])
    else => with_first_violin("8*8", kept)
  }

  expect broken_by("ann", was, now).contains("retyping adds no slur or mark")
}

test "a difference is agreed by both of its players, and only reopened by one of them" {
  change = Change { differences: [between_violins(2)] }
  expect broken_by_adopting("bo", proposed(change, [ann])) == ""
  expect broken_by_adopting(each("ann", "cy"), proposed(change, [ann]))
    .contains("by both of its players")

  expect broken_by("bo", agreed_piece(), sample_piece()) == ""
  expect broken_by("cy", agreed_piece(), sample_piece())
    .contains("only reopened by one of its players")
}

// The violins have agreed to differ on the third beat.
fn agreed_piece() -> Piece {
  Piece {
    ..sample_piece(),
    score: Change { differences: [between_violins(2)] }.adopted(sample_piece().score),
  }
}

test "an agreement ends when its notes match or either goes, in a passage or out of one" {
  var was = agreed_piece()
  if each(false, true) { was.score.passages.clear() }
  var now = copy was
  now.score.parts[1] = part_of(each("4*4", "1", ""))
  expect broken_by("bo", was, now).contains("an agreement ends when")
  now.score.agreed.clear()
  expect broken_by("bo", was, now, details: [ended_agreement]) == ""
}

const ended_agreement = "Ended 1 agreed difference between Violin I and Violin II, at bar 1, beat 3"

test "the history names each agreement that a retyping ends, in a passage or out of one" {
  var was = agreed_piece()
  if each(false, true) { was.score.passages.clear() }
  var now = copy was
  now.score.parts[1] = part_of(each("4*4", "1"))
  now.score.agreed.clear()
  details = each<List<Text>>([], [ended_agreement.replace("beat 3", "beat 4")])
  expect broken_by("bo", was, now, details: details).contains("the history names")
}

test "an agreement whose notes are still opposed isn't lost with a retyping or its passage" {
  var now = agreed_piece()
  if each(false, true) { now.score.passages.clear() } else { now.score.parts[0] = part_of("4*3") }
  expect broken_by("ann", agreed_piece(), now) == ""
  now.score.agreed.clear()
  expect broken_by("ann", agreed_piece(), now).contains("only reopened by one of its players")
}

test "nobody accepts for someone else" {
  was = proposed(anns_mark, [ann])
  expect broken_by("bo", was, proposed(anns_mark, [ann, bo])) == ""
  expect broken_by("ann", was, proposed(anns_mark, [ann, bo])).contains("accepts for someone else")

  other_terms = proposed(rebowing(:first_violin, 1, :slurred), [ann])
  expect broken_by("bo", was, other_terms).contains("accepts for someone else")
}

test "a declined proposal isn't adopted or revived, even by the player who declined it" {
  change = each(anns_mark, Change { differences: [between_violins(2)] })
  (open, decline) = (proposed(change, [ann]), Decline { by: bo, reason: "" })
  var declined = copy open
  declined.proposals[0].decline = decline
  expect broken_by("bo", open, declined) == "" and broken_by_adopting("bo", open) == ""
  expect broken_by_adopting("bo", declined) != ""
  expect broken_by("bo", declined, open).contains("accepts for someone else")
}

// Cy proposes a mark in Bo's part that reverses nothing. So Ann, who leads, has no say in it.
fn cys_proposal() -> Piece {
  var piece = proposed(rebowing(:second_violin, 2, :marked(:up)), [])
  piece.proposals[0].by = Player { seat: :viola, user_id: "cy" }
  piece
}

fn declined_by(player: Player) -> Piece {
  var piece = cys_proposal()
  piece.proposals[0].decline = Decline { by: player, reason: "" }
  piece
}

test "a proposal is only declined by a player whom it asks, in their own name" {
  expect cys_proposal().proposals[0].trace.asked == [:second_violin]
  expect broken_by("bo", cys_proposal(), declined_by(bo)) == ""
  (user_id, name) = each(("ann", ann), ("ann", bo), ("bo", ann))
  expect broken_by(user_id, cys_proposal(), declined_by(name)).contains("only declined by")
}

test "only its proposer withdraws a proposal, unless they've left, and nobody undoes a decline" {
  var was = each(cys_proposal(), declined_by(bo))
  expect broken_by("cy", was, sample_piece()) == ""
  user_id = each("ann", "bo")
  expect broken_by(user_id, was, sample_piece()).contains("withdrawn by its proposer")
  expect broken_by(user_id, declined_by(bo), cys_proposal()) != ""

  was.proposals[0].by.user_id = "the last player"
  expect broken_by(user_id, was, sample_piece()) == ""
}

test "an acceptance that has lapsed never counts again" {
  standing = proposed(anns_mark, [ann])
  var lapsed = copy standing
  lapsed.score.passages.clear()
  expect broken_by("ann", standing, lapsed) == ""
  expect broken_by("ann", lapsed, proposed(anns_mark, [])) == ""
  expect broken_by("ann", lapsed, standing).contains("never counts again")
}

test "the meter only changes while there's nothing in the score" {
  var was = Piece { title: "Duet", bars: Bars {} }
  waltz = Bars { meter: :three_four }
  expect broken_by("ann", was, Piece { ..was, bars: waltz }) == ""

  match each(0..3) {
    0 => was.score.parts[3] = part_of("r4")
    1 => was.score.passages = [passage(0, 4, violins)]
    else => was.score.parts[0] = part_of("4")
  }

  expect broken_by("ann", was, Piece { ..was, bars: waltz }).contains("the meter only changes")
}

test "a shelved piece can't be changed, even as it's brought back" {
  open = Piece { ..proposed(anns_mark, [ann]), score: agreed_piece().score }
  shelved = Piece { ..open, is_shelved: true }
  expect broken_by("ann", open, shelved) == "" and broken_by("ann", shelved, open) == ""

  var now = copy open
  match each(0..4) {
    0 => now.title = "Trio"
    1 => now.proposals.clear()
    2 => now.proposals[0].decline = Decline { by: ann, reason: "" }
    else => now.set_score(Score { ..now.score, passages: [] })
  }

  expect broken_by("ann", open, now) == ""
  now.is_shelved = each(false, true)
  expect broken_by("ann", shelved, now).contains("a shelved piece can't be changed")
}

// What the server saves, and the rules that it follows. Rows are held in memory, and each change is
// synced to a log on disk before the reply is sent.
import server/members
import server/private_rows { Private, Reader }
import server/saved_state
import server/store
import ../share/seats { Seat }
import ./piece { Piece }
import ./quartet { Quartet }
import ./roles { Role }
import ./rules

// A form shows the message that follows each `where`.
pub type UserName = Text
  where not it.is_blank() and it.char_count() <= 100, "Enter a name of up to 100 characters."

pub data QuartetIndexes { player: store.Index<Text> }

pub QuartetIndexes is store.Indexes<Text, Private<Quartet>> {
  fn add_keys(edit self, _id: Text, row: Private<Quartet>) {
    quartet = row.read_for_index(@player)
    for seat in Seat.all {
      if quartet.occupant(seat) is some(user_id) { @player.add(user_id) }
    }
  }
}

pub data PieceIndexes { quartet: store.Index<Text> }

pub PieceIndexes is store.Indexes<Text, Private<Piece>> {
  fn add_keys(edit self, _id: Text, row: Private<Piece>) { @quartet.add(row.owner) }
}

// One line of a piece's history, worded as things stood at the time.
pub data Event { at: Moment, user_id: Text, deed: Text, details: List<Text> }

// The owner of each private row is its quartet's id.
pub type State {
  // By user id. Show these to others, and not email addresses.
  pub names: store.Table<Text, UserName> = store.Table(),
  pub quartets: store.Table<Text, Private<Quartet>, store.InMemory, QuartetIndexes> = store.Table(),
  pub pieces: store.Table<Text, Private<Piece>, store.InMemory, PieceIndexes> = store.Table(),
  pub events: store.Table<(Text, Text), Private<Event>> = store.Table(),  // by piece and id
}

pub State is store.Tables

pub const database = saved_state.Database<State>.new()

// Users sign in with an email address that they've shown is theirs. Their session is in a cookie.
pub const store_options: saved_state.Options = saved_state.Options {
  members: members.Options {
    token_transport: :cookie,
    names: :confirmed_emails,
    // So that an admin who leaves can be removed by another. Any admin can then demote or disable
    // the rest, so say that in your README.
    top_role: Role.admin.rank(),
  },
}

pub State is saved_state.Stored {
  keeps_members = true
  keeps_jobs = true
  staff_role = Role.staff.rank()  // The lowest rank for an export that takes `Staff`.

  // This runs after every change, whichever mutation, job or sign-up made it. If a rule is broken,
  // nothing is saved, and it's proved that no change breaks one. state.tests breaks each on
  // purpose. The proofs are fragile, so see the top of share/wording.stet before you edit that.
  fn rules(before: State, after: State, edit tx: saved_state.Tx) {
    // A new table won't compile until it's listed here.
    State { names, quartets: _, pieces: _, events: _ } = after

    // The groups' `proved require` lines only reach the mutations while this function has one too.
    only_own_name = names.all_changes(before.names, (member_id, _, _) => member_id == tx.user_id)
    kept_names = tx.keeps_rule(
      "only staff can set someone else's name",
      only_own_name or tx.role >= Role.staff.rank(),
    )
    proved require kept_names

    seat_rules(before, after, edit tx)
    piece_rules(before, after, edit tx)
    consent_rules(before, after, edit tx)
    agreement_rules(before, after, edit tx)
    proposal_rules(before, after, edit tx)
    leader_rules(before, after, edit tx)
    retyping_rule(before, after, edit tx)
  }
}

// ## The rules, in groups

// Who sits where, and who leads.
fn seat_rules(before: State, after: State, edit tx: saved_state.Tx) {
  fair_seats = after.quartets.all_changes(before.quartets, (id, was, now) => {
    reader = private_rows.read_as(id)
    rules.seats_change_fairly(opened(was, reader), opened(now, reader), tx.user_id)
  })

  kept_fair_seats =
    tx.keeps_rule("a seat is only taken by its player, and freed by them or the leader", fair_seats)
  proved require kept_fair_seats

  one_seat_each = after.quartets.all_changes(before.quartets, (id, was, now) => {
    reader = private_rows.read_as(id)
    rules.seats_nobody_twice(opened(was, reader), opened(now, reader))
  })

  kept_one_seat_each = tx.keeps_rule("nobody has two seats", one_seat_each)
  proved require kept_one_seat_each

  leader_directs = after.quartets.all_changes(before.quartets, (id, was, now) => {
    reader = private_rows.read_as(id)
    rules.only_leader_directs(opened(was, reader), opened(now, reader), tx.user_id)
  })

  kept_leader_directs =
    tx.keeps_rule("only the leader renames the quartet or hands over the lead", leader_directs)
  proved require kept_leader_directs
}

// Pieces and their history stay with their quartet, and in its players' hands.
fn piece_rules(before: State, after: State, edit tx: saved_state.Tx) {
  stays_put = after.pieces.all_changes(before.pieces, (_, was, now) => {
    was is none or now?.owner == was?.owner
  })

  kept_stays_put = tx.keeps_rule("a piece is never deleted, or moved to another quartet", stays_put)
  proved require kept_stays_put

  is_only_added_to = after.events.all_old_rows(before.events, _ => false)
  kept_history = tx.keeps_rule("the history is never rewritten", is_only_added_to)
  proved require kept_history

  only_players = after.pieces.all_changes(before.pieces, (_, was, now) => {
    before.update_by(tx.user_id, was, now) is not none
  })

  kept_only_players = tx.keeps_rule("only a quartet's players change its music", only_players)
  proved require kept_only_players
}

// Whose consent a change to a part needs.
fn consent_rules(before: State, after: State, edit tx: saved_state.Tx) {
  kept_parts = tx.keeps_rule(
    "nobody's part changes without their consent",
    all_updates(before, after, tx.user_id, update => update.has_consent_for_parts()),
  )
  proved require kept_parts

  kept_passages = tx.keeps_rule(
    "a bowing only changes with the consent of those whose shared passages it affects",
    all_updates(before, after, tx.user_id, update => update.has_consent_for_passages()),
  )
  proved require kept_passages

  kept_bowings = tx.keeps_rule(
    "retyping adds no slur or mark, and loses none whose notes haven't moved",
    all_updates(before, after, tx.user_id, update => update.retypes_only_lengths()),
  )
  proved require kept_bowings
}

// How an agreed difference begins and ends.
fn agreement_rules(before: State, after: State, edit tx: saved_state.Tx) {
  kept_agreements = tx.keeps_rule(
    "a difference is agreed by both of its players",
    all_updates(before, after, tx.user_id, update => update.keeps_agreements_mutual()),
  )
  proved require kept_agreements

  kept_standing = tx.keeps_rule(
    "an agreement whose notes are opposed is only reopened by one of its players",
    all_updates(before, after, tx.user_id, update => update.keeps_standing_agreements()),
  )
  proved require kept_standing

  kept_current = tx.keeps_rule(
    "an agreement ends when its notes match or either goes",
    all_updates(before, after, tx.user_id, update => update.leaves_no_stale_agreement()),
  )
  proved require kept_current
}

// Who may answer a proposal, and for how long the answer counts.
fn proposal_rules(before: State, after: State, edit tx: saved_state.Tx) {
  kept_acceptances = tx.keeps_rule(
    "nobody accepts for someone else",
    all_updates(before, after, tx.user_id, update => update.forges_no_acceptance()),
  )
  proved require kept_acceptances

  kept_declines = tx.keeps_rule(
    "a proposal is only declined by a player whom it asks",
    all_updates(before, after, tx.user_id, update => update.declines_only_when_asked()),
  )
  proved require kept_declines

  kept_proposals = tx.keeps_rule(
    "a proposal stays until it's adopted, or withdrawn by its proposer",
    all_updates(before, after, tx.user_id, update => update.removes_proposals_fairly()),
  )
  proved require kept_proposals

  kept_lapses = tx.keeps_rule(
    "an acceptance that has lapsed never counts again",
    all_updates(before, after, tx.user_id, update => update.revives_no_acceptance()),
  )
  proved require kept_lapses
}

// What's left to the leader, and what even they can't do.
fn leader_rules(before: State, after: State, edit tx: saved_state.Tx) {
  kept_lead = tx.keeps_rule(
    "only the leader marks passages, and edits or shelves a piece",
    all_updates(before, after, tx.user_id, update => update.leaves_the_rest_to_the_leader()),
  )
  proved require kept_lead

  kept_shelf = tx.keeps_rule(
    "a shelved piece can't be changed, only brought back",
    all_updates(before, after, tx.user_id, update => update.leaves_a_shelved_piece_alone()),
  )
  proved require kept_shelf

  kept_bar_lines = tx.keeps_rule(
    "the meter only changes while there's nothing in the score",
    all_updates(before, after, tx.user_id, update => update.moves_no_bar_line()),
  )
  proved require kept_bar_lines
}

// A retyping asks nobody, so the history has to tell what it took away.
fn retyping_rule(before: State, after: State, edit tx: saved_state.Tx) {
  names_losses = after.pieces.all_changes(before.pieces, (id, was, now) => {
    update = before.update_by(tx.user_id, was, now) else return false
    losses = update.retyping_losses()
    losses.is_empty() or adds_event(before, after, id, now?.owner else "", losses)
  })

  kept_losses = tx.keeps_rule(
    "the history names each slur, mark and agreement that a retyping takes away",
    names_losses,
  )
  proved require kept_losses
}

// ## How the rules read a change

// Whether `rule` holds of each piece that was added or edited.
fn all_updates(before: State, after: State, user_id: Str, rule: fn(rules.Update) -> Bool) -> Bool {
  after.pieces.all_changes(before.pieces, (_, was, now) => {
    before.update_by(user_id, was, now) is some(update) and rule(update)
  })
}

// Whether a piece's history has a new line with these details.
fn adds_event(before: State, after: State, piece_id: Str, owner: Str, details: [Text]) -> Bool {
  reader = private_rows.read_as(owner)
  after.events.count_under(piece_id) > before.events.count_under(piece_id)
    and after.events.all_changes(before.events, (key, _, row) => {
      key.0 != piece_id or opened(row, reader)?.details == details
    })
}

// The rules may look inside every quartet's pieces, which no query may do. This is none unless the
// user is one of the piece's players.
fn State.update_by(
  self,
  user_id: Str,
  was: Private<Piece>?,
  now: Private<Piece>?,
) -> rules.Update? {
  reader = private_rows.read_as((try now).owner)
  quartet = try opened(@quartets.get(reader.owner), reader)
  seat = try quartet.seat_of(user_id)
  piece = try opened(now, reader)
  earlier = opened(was, reader) else Piece { title: piece.title, bars: piece.bars }
  rules.Update { quartet, seat, was: earlier, now: piece }
}

// ## Reading and saving rows

pub fn opened<T: Copy>(row: Private<T>?, reader: Reader) -> T? { (try row).read(reader) }

pub fn State.save_quartet(edit self, id: Str, take quartet: Quartet) {
  @quartets.put(id, Private(id, quartet))
}

pub fn State.save_piece(edit self, quartet_id: Str, id: Str, take piece: Piece) {
  @pieces.put(id, Private(quartet_id, piece))
}

pub fn State.add_quartet(edit self, id: Str, take quartet: Quartet) {
  @quartets.insert(id, Private(id, quartet))
}

pub fn State.add_piece(edit self, quartet_id: Str, id: Str, take piece: Piece) {
  @pieces.insert(id, Private(quartet_id, piece))
}

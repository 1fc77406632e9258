// What the server saves, and the rules that it follows. Rows are held in memory, and each change is
// synced to a log on disk before the reply is sent.
import server/members
import server/private_rows { Private, Reader }
import server/saved_state
import server/store
import ../share/seats { Seat }
import ./piece { Piece }
import ./quartet { Quartet }
import ./roles { Role }
import ./rules

// A form shows the message that follows each `where`.
pub type UserName = Text
  where not it.is_blank() and it.char_count() <= 100, "Enter a name of up to 100 characters."

pub data QuartetIndexes { player: store.Index<Text> }

pub QuartetIndexes is store.Indexes<Text, Private<Quartet>> {
  fn add_keys(edit self, _id: Text, row: Private<Quartet>) {
    quartet = row.read_for_index(@player)
    for seat in Seat.all {
      if quartet.occupant(seat) is some(user_id) { @player.add(user_id) }
    }
  }
}

pub data PieceIndexes { quartet: store.Index<Text> }

pub PieceIndexes is store.Indexes<Text, Private<Piece>> {
  fn add_keys(edit self, _id: Text, row: Private<Piece>) { @quartet.add(row.owner) }
}

// One line of a piece's history, worded as things stood at the time.
pub data Event { at: Moment, user_id: Text, deed: Text, details: List<Text> }

// The owner of each private row is its quartet's id.
pub type State {
  // By user id. Show these to others, and not email addresses.
  pub names: store.Table<Text, UserName> = store.Table(),
  pub quartets: store.Table<Text, Private<Quartet>, store.InMemory, QuartetIndexes> = store.Table(),
  pub pieces: store.Table<Text, Private<Piece>, store.InMemory, PieceIndexes> = store.Table(),
  pub events: store.Table<(Text, Text), Private<Event>> = store.Table(),  // by piece and id
}

pub State is store.Tables

pub const database = saved_state.Database<State>.new()

// Users sign in with an email address that they've shown is theirs. Their session is in a cookie.
pub const store_options: saved_state.Options = saved_state.Options {
  members: members.Options {
    token_transport: :cookie,
    names: :confirmed_emails,
    // So that an admin who leaves can be removed by another. Any admin can then demote or disable
    // the rest, so say that in your README.
    top_role: Role.admin.rank(),
  },
}

pub State is saved_state.Stored {
  keeps_members = true
  keeps_jobs = true
  staff_role = Role.staff.rank()  // The lowest rank for an export that takes `Staff`.

  // This runs after every change, whichever mutation, job or sign-up made it. If a rule is broken,
  // nothing is saved. state.tests breaks each rule on purpose.
  fn rules(before: State, after: State, edit tx: saved_state.Tx) {
    State { names, quartets, pieces, events } = after

    only_own_name = names.all_changes(before.names, (member_id, _, _) => member_id == tx.user_id)
    tx.guard_rule(
      "only staff can set someone else's name",
      only_own_name or tx.role >= Role.staff.rank(),
    )

    fair_seats = quartets.all_changes(before.quartets, (id, was, now) => {
      reader = private_rows.read_as(id)
      rules.seats_change_fairly(opened(was, reader), opened(now, reader), tx.user_id)
    })

    tx.guard_rule("a seat is only taken by its player, and freed by them or the leader", fair_seats)

    leader_directs = quartets.all_changes(before.quartets, (id, was, now) => {
      reader = private_rows.read_as(id)
      rules.only_leader_directs(opened(was, reader), opened(now, reader), tx.user_id)
    })

    tx.guard_rule("only the leader renames the quartet or hands over the lead", leader_directs)

    stays_put = pieces.all_changes(before.pieces, (_, was, now) => {
      was is none or now?.owner == was?.owner
    })

    tx.guard_rule("a piece is never deleted, or moved to another quartet", stays_put)

    is_only_added_to = events.all_old_rows(before.events, _ => false)
    kept_history = tx.keeps_rule("the history is never rewritten", is_only_added_to)
    proved require kept_history

    // The rules may look inside every quartet's pieces, which no query may do.
    var updates = List<rules.Update>()
    only_players = pieces.all_changes(before.pieces, (_, was, now) => {
      reader = private_rows.read_as(now?.owner else "")
      quartet = opened(before.quartets.get(reader.owner), reader) else return false
      seat = quartet.seat_of(tx.user_id) else return false
      piece = opened(now, reader) else return false
      earlier = opened(was, reader) else Piece { title: piece.title, bars: piece.bars }
      updates.push(rules.Update { quartet, seat, was: earlier, now: piece })
      true
    })

    tx.guard_rule("only a quartet's players change its music", only_players)

    tx.guard_rule(
      "nobody's part changes without their consent",
      updates.all(update => update.has_consent_for_parts()),
    )
    tx.guard_rule(
      "a bowing only changes with the consent of those whose shared passages it affects",
      updates.all(update => update.has_consent_for_passages()),
    )
    tx.guard_rule(
      "retyping adds no slur or mark, and loses none whose notes haven't moved",
      updates.all(update => update.retypes_only_lengths()),
    )
    tx.guard_rule(
      "a difference is agreed by both of its players, and only reopened by one of them",
      updates.all(update => update.keeps_agreements_mutual()),
    )
    tx.guard_rule(
      "nobody accepts for someone else",
      updates.all(update => update.forges_no_acceptance()),
    )
    tx.guard_rule(
      "only the leader marks passages, and edits or shelves a piece",
      updates.all(update => update.leaves_the_rest_to_the_leader()),
    )
  }
}

pub fn opened<T: Copy>(row: Private<T>?, reader: Reader) -> T? { (try row).read(reader) }

pub fn State.save_quartet(edit self, id: Str, take quartet: Quartet) {
  @quartets.put(id, Private(id, quartet))
}

pub fn State.save_piece(edit self, quartet_id: Str, id: Str, take piece: Piece) {
  @pieces.put(id, Private(quartet_id, piece))
}

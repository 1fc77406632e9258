// What the server saves, and the rules that it follows. Rows are held in memory, and each change is
// synced to a log on disk before the reply is sent.
import server/members
import server/private_rows { Private, Reader }
import server/saved_state
import server/store
import ../share/seats { Seat }
import ./quartet { Quartet }
import ./roles { Role }
import ./rules

// A form shows the message that follows each `where`.
pub type UserName = Text
  where not it.is_blank() and it.char_count() <= 100, "Enter a name of up to 100 characters."

pub data QuartetIndexes { player: store.Index<Text> }

pub QuartetIndexes is store.Indexes<Text, Private<Quartet>> {
  fn add_keys(edit self, _id: Text, row: Private<Quartet>) {
    quartet = row.read_for_index(@player)
    for seat in Seat.all {
      if quartet.occupant(seat) is some(user_id) { @player.add(user_id) }
    }
  }
}

// The owner of each private row is its quartet's id.
pub type State {
  // By user id. Show these to others, and not email addresses.
  pub names: store.Table<Text, UserName> = store.Table(),
  pub quartets: store.Table<Text, Private<Quartet>, store.InMemory, QuartetIndexes> = store.Table(),
}

pub State is store.Tables

pub const database = saved_state.Database<State>.new()

// Users sign in with an email address that they've shown is theirs. Their session is in a cookie.
pub const store_options: saved_state.Options = saved_state.Options {
  members: members.Options {
    token_transport: :cookie,
    names: :confirmed_emails,
    // So that an admin who leaves can be removed by another. Any admin can then demote or disable
    // the rest, so say that in your README.
    top_role: Role.admin.rank(),
  },
}

pub State is saved_state.Stored {
  keeps_members = true
  keeps_jobs = true
  staff_role = Role.staff.rank()  // The lowest rank for an export that takes `Staff`.

  // This runs after every change, whichever mutation, job or sign-up made it. If a rule is broken,
  // nothing is saved. state.tests breaks each rule on purpose.
  fn rules(before: State, after: State, edit tx: saved_state.Tx) {
    State { names, quartets } = after

    only_own_name = names.all_changes(before.names, (member_id, _, _) => member_id == tx.user_id)
    tx.guard_rule(
      "only staff can set someone else's name",
      only_own_name or tx.role >= Role.staff.rank(),
    )

    fair_seats = quartets.all_changes(before.quartets, (id, was, now) => {
      reader = private_rows.read_as(id)
      rules.seats_change_fairly(opened(was, reader), opened(now, reader), tx.user_id)
    })

    tx.guard_rule("a seat is only taken by its player, and freed by them or the leader", fair_seats)

    leader_directs = quartets.all_changes(before.quartets, (id, was, now) => {
      reader = private_rows.read_as(id)
      rules.only_leader_directs(opened(was, reader), opened(now, reader), tx.user_id)
    })

    tx.guard_rule("only the leader renames the quartet or hands over the lead", leader_directs)
  }
}

pub fn opened<T: Copy>(row: Private<T>?, reader: Reader) -> T? { (try row).read(reader) }

pub fn State.save_quartet(edit self, id: Str, take quartet: Quartet) {
  @quartets.put(id, Private(id, quartet))
}

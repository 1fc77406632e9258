// What the player's draft would do, and the button that proposes it.
import calls
import widgets/toasts
import ../../share/change { Change }
import ../../share/seats { Seat }
import ../../share/wording
import ../../src/piece { Comment }
import ../../src/pieces { Sheet }
import ../../src/proposals
import ./bowing_editor { Pencil }
import ./layout { Field }
import ./trace_summary { Consequences, Edits }

pub view DraftCard(sheet: Sheet, edit pencil: Pencil, on.proposed: Change) {
  live trace = @pencil.change.trace(sheet.score)
  live decision = calls.deciding_on(@trace)
  live others = @trace.asked.filter(seat => seat != sheet.my_seat)

  fn propose(comment: Comment?) {
    sent = copy @pencil.change
    outcome = await Server.proposals.propose(sheet.id, sent, @decision.seen, comment else "")
    toasts.show(
      if outcome is :adopted {
        "It's in your part."
      } else {
        "Your proposal is waiting for answers."
      },
      kind: :success,
    )
    await on.proposed(sent)
  }

  <form id="draft" class="card draft" aria-label="Your draft" on.submit={await propose(form)}>
    <h2>"Your draft"</h2>
    <Edits sentences={wording.change(@trace, sheet.bars)}/>
    <Consequences trace={@trace} bars={sheet.bars}/>
    <p class="asked">
      if @trace.is_empty() {
        "As the score stands, this changes nothing."
      } else if @others.is_empty() {
        "This affects nobody else."
      } else {
        "This needs {wording.listed(@others.map(seat => player_in(sheet, seat)))} to accept."
        if not @trace.new_clashes.is_empty() {
          " The new clashes would then be agreed differences."
        }
      }
    </p>
    <div hidden={@others.is_empty()}>
      <Field
        label="Say why (optional)"
        name="comment"
        value={edit @pencil.comment}
        autocomplete="off"
      />
    </div>
    <footer>
      <button type="button" class="ghost" on.click={@pencil = Pencil {}}>"Discard"</button>
      <button class="primary" disabled={@trace.is_empty()}>
        if @others.is_empty() { "Put it in my part" } else { "Propose" }
      </button>
    </footer>
  </form>
}

pub fn player_in(sheet: Sheet, seat: Seat) -> Text {
  sheet.seats[Int(seat)].name else "a player for {seat.title}"
}

// One proposal. It can be answered only while it's drawn, so that a player accepts what they see.
import calls
import icons { Icon }
import widgets/dialog
import widgets/relative_time { RelativeTime }
import widgets/toasts
import ../../share/change { Trace }
import ../../share/wording
import ../../src/piece { Comment }
import ../../src/pieces { Sheet }
import ../../src/proposals { ShownProposal }
import ./layout { Field, FormButtons }
import ./trace_summary { Consequences, Edits }

pub view ProposalCard(sheet: Sheet, proposal: ShownProposal, is_drawn: Bool, on.draw, on.rework) {
  live trace = proposal.terms.trace
  live decision = calls.deciding_on(proposal.terms)
  var is_declining = false

  fn accept() {
    if await Server.proposals.accept(sheet.id, @decision.seen) is :adopted {
      toasts.show("Everyone has accepted, so it's in the score.", kind: :success)
    }
  }

  <article class="card stack proposal" class.drawn={is_drawn}>
    <header class="row">
      <h3>"{proposal.name} proposes"</h3>
      <RelativeTime class="muted" at={proposal.made_at} is_past={true}/>
      if proposal.may_accept { <span class="badge warning end">"Needs you"</span> }
    </header>
    <Edits sentences={wording.change(@trace, sheet.bars)}/>
    if not proposal.comment.is_blank() { <p class="comment">"“{proposal.comment}”"</p> }
    if is_drawn { <Consequences trace={@trace} bars={sheet.bars}/> }
    <Standing sheet={sheet} proposal={proposal}/>
    if is_drawn and proposal.may_accept { <p class="meaning">{meaning_for_me(sheet, @trace)}</p> }
    <div class="row answers">
      if not is_drawn and not @trace.is_empty() {
        <button class="small" class.primary={proposal.may_accept} on.click={on.draw()}>
          if proposal.may_accept { "Review it" } else { "Show it" }
        </button>
      }
      if is_drawn and proposal.may_accept {
        <button class="primary" on.click={await accept()}>"Accept"</button>
      }
      // A proposer who changes their mind withdraws instead.
      if is_drawn and proposal.may_decline and (proposal.may_accept or not proposal.may_withdraw) {
        <button on.click={@is_declining = true}>"Decline"</button>
      }
      if is_drawn and not sheet.is_shelved {
        <button class="ghost" data-tip="Start a draft of your own from this" on.click={on.rework()}>
          "Rework"
        </button>
      }
      if proposal.may_withdraw {
        <button
          class="ghost"
          class.small={not is_drawn}
          on.click={await Server.proposals.withdraw(sheet.id, proposal.terms.id)}
        >
          if proposal.decline is none { "Withdraw" } else { "Dismiss" }
        </button>
      }
    </div>
  </article>
  if @is_declining {
    <DeclineDialog piece_id={sheet.id} proposal={proposal} on.close={@is_declining = false}/>
  }
}

// Who has answered, and who is still to.
view Standing(sheet: Sheet, proposal: ShownProposal) {
  if proposal.decline is some(decline) {
    <p class="danger standing">
      "{decline.name} declined"
      if decline.reason.is_blank() { "." } else { ": “{decline.reason}”" }
    </p>
  } else if proposal.terms.trace.is_empty() {
    <p class="muted standing">"The score has moved on, and this no longer changes anything."</p>
  } else {
    if proposal.was_retraced {
      <p class="warning standing">
        "The score has changed what this would do, so everyone is asked again."
      </p>
    }
    <div class="row voters">
      for seat in proposal.terms.trace.asked {
        name = sheet.seats[Int(seat)].name else "{seat.title} (empty seat)"
        if proposal.waiting_for.has(seat) {
          <span class="badge"><Icon name={icons.hourglass}/>"{name} to answer"</span>
        } else {
          <span class="badge success"><Icon name={icons.check}/>"{name} accepted"</span>
        }
      }
    </div>
  }
}

// Says why this player is asked, and what their acceptance would commit them to.
pub fn meaning_for_me(sheet: Sheet, trace: Trace) -> Text {
  var text: Text = if trace.edits_part_of(sheet.my_seat) {
    "This changes your part."
  } else {
    "Your part stays as it is."
  }

  passages = trace.passages_affected_for(sheet.score, sheet.my_seat).map(it => Text(it.name))
  if not passages.is_empty() { text += " It affects you in {wording.listed(passages)}." }

  mine = trace.agreements().filter(it => it.involves(sheet.my_seat))
  times = Set.of(mine.map(it => (it.tick, it.time))).into_list().map(it => it.1)
  if not times.is_empty() {
    text += " By accepting, you agree to differ on {wording.counted(times, "note", "notes")}."
    text += " To match instead, rework it."
  }

  text
}

view DeclineDialog(piece_id: Text, proposal: ShownProposal, on.close) {
  fn decline(reason: Comment?) {
    await Server.proposals.decline(piece_id, proposal.terms.id, reason else "")
    await on.close()
  }

  <dialog.Dialog aria-label="Decline this proposal" on.close={on.close()}>
    <h2>"Decline {proposal.name}'s proposal?"</h2>
    <form on.submit={await decline(form)}>
      <Field label="Tell them why (optional)" name="reason" autofocus autocomplete="off"/>
      <FormButtons label="Decline it" on.cancel={on.close()}/>
    </form>
  </dialog.Dialog>
}

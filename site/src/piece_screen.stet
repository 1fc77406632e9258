// One piece: its four parts in score, with a panel for agreeing on their bowings.
import icons { Icon }
import router
import widgets/tabs
import widgets/tooltips
import ../../share/change { Change }
import ../../share/seats { Seat }
import ../../share/wording
import ../../src/pieces { Sheet }
import ../../src/proposals { ShownProposal }
import ./accept_all { AcceptAllDialog }
import ./bowing_editor { BowingEditor, Pencil }
import ./draft_card { DraftCard }
import ./drawing/legend { Legend }
import ./drawing/picture { Picture }
import ./drawing/score_view { ScoreView }
import ./history_list { HistoryList }
import ./layout { Shell }
import ./passage_list { PassageList }
import ./piece_header { PieceHeader }
import ./proposal_card { ProposalCard }
import ./window_width

// `proposal` is the id of one to draw, as a link from the first screen has.
view PieceScreen(id: Text, proposal: Text? = none) at "/pieces/{id}" in Shell {
  live sheet = await Server.pieces.sheet(id)
  live proposals = await Server.proposals.list(id)
  var pencil = Pencil {}
  var focus: Focus = if proposal is some(chosen) { :proposal(chosen) } else { :whatever_needs_me }
  var is_solo = false
  var tab = Tab.passages
  var to_accept: List<ShownProposal>? = none
  live needing_me = @proposals.filter(it => it.may_accept)
  live drawn = to_draw(@proposals, @focus, @pencil)
  live seats: List<Seat> = if @is_solo and @drawn is none { [@sheet.my_seat] } else { Seat.all }

  // Otherwise the next proposal, and its Accept, could take this one's place under the pointer.
  task stay_on_proposal {
    restart on @drawn?.terms.id

    if @drawn is some(shown) { @focus = :proposal(shown.terms.id) }
  }

  task keep_draft {
    run while not @pencil.is_blank()

    await router.ask_before_leaving("Leave without proposing your draft?")
  }

  // The player may have gone on drafting while it was being sent.
  fn clear_draft(sent: Change) {
    if @pencil.change == sent { @pencil = Pencil {} }
  }

  fn rework(change: Change) {
    @pencil.write(draft => draft = change)
    @focus = :score
  }

  <title>{@sheet.details.title}</title>
  <main class="workbench">
    <PieceHeader sheet={@sheet} is_solo={edit @is_solo}/>
    <RepeatsWarning sheet={@sheet}/>
    <section class="paper" aria-label="Score">
      if @sheet.score.end() == 0 {
        <p class="empty">"Nobody has typed a part yet. The score is drawn here as they come in."</p>
      } else if @drawn is some(shown) {
        <ProposedScore sheet={@sheet} proposal={shown} on.close={@focus = :score}/>
      } else if @sheet.is_shelved {
        <ScoreView
          picture={Picture.of(@sheet.score, @sheet.bars)}
          seats={@seats}
          width={window_width.beside_panel}
        />
      } else {
        if not @pencil.is_blank() {
          <strong class="warning print-only">"As it would be with your draft"</strong>
        }
        <BowingEditor
          score={@sheet.score}
          bars={@sheet.bars}
          seats={@seats}
          width={window_width.beside_panel}
          pencil={edit @pencil}
        />
      }
      if @sheet.score.end() > 0 {
        <Legend has_repeats={@sheet.score.parts.any(part => not part.repeats.is_empty())}/>
      }
      if @drawn is none and not @pencil.is_blank() {
        <button class="primary to-draft" on.click={Window.scroll_into_view("draft")}>
          "Review your draft"
        </button>
      }
    </section>
    <aside class="panel">
      if @drawn is none and not @pencil.is_blank() {
        <DraftCard sheet={@sheet} pencil={edit @pencil} on.proposed={clear_draft(value)}/>
      }
      if not @proposals.is_empty() {
        <section class="stack proposals" aria-label="Proposals">
          if @needing_me.size >= 2 {
            <button on.click={@to_accept = @needing_me}>"Accept all {@needing_me.size}"</button>
          }
          for listed in @proposals key listed.terms.id {
            <ProposalCard
              sheet={@sheet}
              proposal={listed}
              is_drawn={@drawn?.terms.id == listed.terms.id}
              on.draw={@focus = :proposal(listed.terms.id)}
              on.rework={rework(listed.change)}
            />
          }
        </section>
      }
      <div>
        <tabs.Tabs
          id="about"
          aria-label="About the piece"
          items={Tab.all}
          selected={@tab}
          on.select={@tab = value}
        >
          view label(item) { {item.title} }
        </tabs.Tabs>
        <tabs.Panel id="about">
          match @tab {
            :passages => <PassageList
              sheet={@sheet}
              is_beside_proposal={@drawn is not none}
              pencil={edit @pencil}
              on.draft={@focus = :score}
            />
            :history => <HistoryList piece_id={id}/>
          }
        </tabs.Panel>
      </div>
    </aside>
    if @to_accept is some(offered) {
      <AcceptAllDialog sheet={@sheet} offered={offered} on.close={@to_accept = none}/>
    }
    <tooltips.Tooltips/>
  </main>
}

view RepeatsWarning(sheet: Sheet) {
  live sentences = wording.unlike_repeats(sheet.score, sheet.bars)

  if not @sentences.is_empty() {
    <div class="alert warning unlike-repeats" role="status">
      for sentence in @sentences { <p>{sentence}</p> }
    </div>
  }
}

table Tab  | title: Str {
  passages | "Shared passages"
  history  | "History"
}

// What the player has asked to see on the score.
type Focus = whatever_needs_me | score | proposal(id: Text)

// The first proposal that needs the player is drawn as it arrives, unless they're drafting.
fn to_draw(proposals: [ShownProposal], focus: Focus, pencil: Pencil) -> ShownProposal? {
  match focus {
    :proposal(id) =>
      proposals.first_where(it => it.terms.id == id and not it.terms.trace.is_empty())
    :whatever_needs_me if pencil.is_blank() and pencil.selected is none =>
      proposals.first_where(it => it.may_accept)
    else => none
  }
}

view ProposedScore(sheet: Sheet, proposal: ShownProposal, on.close) {
  <div class="toolbar caption">
    <strong class="warning">"As it would be with {proposal.name}'s proposal"</strong>
    <button class="end" on.click={on.close()}><Icon name={icons.x}/>"Back to the score"</button>
  </div>
  <ScoreView
    picture={Picture.of(sheet.score, sheet.bars, proposal.change)}
    width={window_width.beside_panel}
  />
}

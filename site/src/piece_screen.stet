// One piece: its four parts in score, with a panel for agreeing on their bowings.
import router
import widgets/tooltips
import ../../share/seats { Seat }
import ../../src/pieces
import ./bowing_editor { BowingEditor, Pencil }
import ./draft_card { DraftCard }
import ./drawing/picture { Picture }
import ./drawing/score_view { ScoreView }
import ./layout { Shell }
import ./passage_list { PassageList }
import ./piece_header { PieceHeader }
import ./window_width

view PieceScreen(id: Text) at "/pieces/{id}" in Shell {
  live sheet = await Server.pieces.sheet(id)
  var pencil = Pencil {}

  task keep_draft {
    run while not @pencil.is_blank()

    await router.ask_before_leaving("Leave without proposing your draft?")
  }

  <title>{@sheet.details.title}</title>
  <main class="workbench">
    <PieceHeader sheet={@sheet}/>
    <section class="paper" aria-label="Score">
      if @sheet.score.end() == 0 {
        <p class="empty">"Nobody has typed a part yet. The score is drawn here as they come in."</p>
      } else if @sheet.is_shelved {
        <ScoreView
          picture={Picture.of(@sheet.score, @sheet.bars)}
          width={window_width.beside_panel}
        />
      } else {
        <BowingEditor
          score={@sheet.score}
          bars={@sheet.bars}
          seats={Seat.all}
          width={window_width.beside_panel}
          pencil={edit @pencil}
        />
      }
    </section>
    <aside class="panel">
      if not @pencil.is_blank() { <DraftCard sheet={@sheet} pencil={edit @pencil}/> }
      <PassageList sheet={@sheet} pencil={edit @pencil}/>
    </aside>
    <tooltips.Tooltips/>
  </main>
}

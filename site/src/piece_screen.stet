// One piece, with its four parts in score.
import ../../src/pieces
import ./drawing/picture { Picture }
import ./drawing/score_view { ScoreView }
import ./layout { Shell }
import ./passage_list { PassageList }
import ./piece_header { PieceHeader }
import ./window_width

view PieceScreen(id: Text) at "/pieces/{id}" in Shell {
  live sheet = await Server.pieces.sheet(id)
  live picture = Picture.of(@sheet.score, @sheet.bars)

  <title>{@sheet.details.title}</title>
  <main class="workbench">
    <PieceHeader sheet={@sheet}/>
    <section class="paper" aria-label="Score">
      if @sheet.score.end() == 0 {
        <p class="empty">"Nobody has typed a part yet. The score is drawn here as they come in."</p>
      }
      <ScoreView picture={@picture} width={window_width.beside_panel}/>
    </section>
    <aside class="panel"><PassageList sheet={@sheet} score={@picture.score}/></aside>
  </main>
}

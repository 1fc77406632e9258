// A quartet's pieces, on its screen.
import editing { Draft }
import icons { Icon }
import router
import widgets/dialog
import ../../share/seats { Seat }
import ../../src/pieces { Details, ListedPiece }
import ./layout { FormButtons }
import ./piece_header { DetailsFields }

pub view PieceList(quartet_id: Text, pieces: List<ListedPiece>) {
  live in_use = pieces.filter(piece => not piece.is_shelved)
  live shelved = pieces.filter(piece => piece.is_shelved)
  var is_adding = false

  <section>
    <header>
      <h2>"Pieces"</h2>
      <button class="primary" on.click={@is_adding = true}>
        <Icon name={icons.plus}/>"Add a piece"
      </button>
    </header>
    if @in_use.is_empty() {
      <p class="empty">
        "Add the excerpt that you're working on, and each of you can type in a part."
      </p>
    }
    <div class="tiles">
      for piece in @in_use { <PieceTile piece={piece}/> }
    </div>
    if not @shelved.is_empty() {
      <details>
        <summary>"Shelved ({@shelved.size})"</summary>
        <div class="tiles">
          for piece in @shelved { <PieceTile piece={piece}/> }
        </div>
      </details>
    }
  </section>
  if @is_adding {
    <AddDialog quartet_id={quartet_id} on.close={@is_adding = false}/>
  }
}

view PieceTile(piece: ListedPiece) {
  live missing = Seat.all.filter(seat => not piece.typed_seats.has(seat))

  <a class="card tile" href="/pieces/{piece.id}" aria-label={piece.title}>
    <h3>{piece.title}</h3>
    <p class="muted">
      "{piece.meter.title()} · {piece.passage_count.with_noun("shared passage", "shared passages")}"
    </p>
    <div class="row">
      if piece.clash_count > 0 {
        <span class="badge danger">{piece.clash_count.with_noun("clash", "clashes")}</span>
      } else if piece.passage_count > 0 and @missing.is_empty() {
        <span class="badge success">"No clashes"</span>
      }
      if piece.proposal_count > 0 {
        <span class="badge warning">
          {piece.proposal_count.with_noun("open proposal", "open proposals")}
        </span>
      }
      if not @missing.is_empty() {
        <span class="badge">"To be typed: {@missing.map(seat => seat.short).join(", ")}"</span>
      }
    </div>
  </a>
}

view AddDialog(quartet_id: Text, on.close) {
  var draft = Draft<Details>.blank()

  <dialog.Dialog aria-label="Add a piece" on.close={on.close()}>
    <h2>"Add a piece"</h2>
    <form
      edits={edit @draft}
      key={quartet_id}
      on.submit={
        id = await Server.pieces.add(quartet_id, form)
        router.push("/pieces/{id}")
      }
    >
      <DetailsFields details={edit @draft}/>
      <FormButtons label="Add" on.cancel={on.close()}/>
    </form>
  </dialog.Dialog>
}

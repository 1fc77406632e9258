// A piece's title, and what can be done to the piece as a whole.
import editing { Draft }
import icons { Icon }
import widgets/dialog
import widgets/menus
import ../../share/rhythm { Meter }
import ../../src/pieces { Details, Sheet }
import ./layout { Field, FormButtons }

pub view PieceHeader(sheet: Sheet, edit is_solo: Bool) {
  var is_editing = false

  <header class="piece-header">
    <hgroup>
      <h1>{sheet.details.title}</h1>
      <p class="muted">
        <a href="/quartets/{sheet.quartet_id}">{sheet.quartet_name}</a>
        " · {sheet.bars.meter.title()} · You play {sheet.my_seat.title}"
      </p>
    </hgroup>
    <div class="segmented" role="group" aria-label="Parts to show">
      <button aria-pressed={not @is_solo} on.click={@is_solo = false}>"Score"</button>
      <button aria-pressed={@is_solo} on.click={@is_solo = true}>"My part"</button>
    </div>
    <button
      class="ghost icon wide-only"
      aria-label="Print"
      data-tip="Print"
      on.click={Window.print()}
    >
      <Icon name={icons.printer}/>
    </button>
    if sheet.is_shelved {
      <span class="badge warning">"Shelved"</span>
    } else {
      is_typed = sheet.score.part(sheet.my_seat).end() > 0
      <a class="button" class.primary={not is_typed} href="/pieces/{sheet.id}/my-part">
        <Icon name={icons.keyboard}/>
        if is_typed { "Edit my notes" } else { "Type my part" }
      </a>
    }
    if sheet.is_leader {
      <menus.Menu class="ghost icon" aria-label="More">
        view label() { <Icon name={icons.ellipsis}/> }
        if not sheet.is_shelved {
          <menus.MenuItem on.click={@is_editing = true}>"Edit details"</menus.MenuItem>
        }
        <menus.MenuItem on.click={await Server.pieces.set_shelved(sheet.id, not sheet.is_shelved)}>
          if sheet.is_shelved { "Bring it back" } else { "Shelve this piece" }
        </menus.MenuItem>
      </menus.Menu>
    }
  </header>
  if @is_editing {
    <DetailsDialog sheet={sheet} on.close={@is_editing = false}/>
  }
}

view DetailsDialog(sheet: Sheet, on.close) {
  var draft = Draft.of(sheet.details)

  <dialog.Dialog aria-label="Edit details" on.close={on.close()}>
    <h2>"Edit details"</h2>
    <form
      edits={edit @draft}
      key={sheet.id}
      on.submit={
        await Server.pieces.update(sheet.id, form)
        await on.close()
      }
    >
      <DetailsFields details={edit @draft}/>
      <FormButtons label="Save" on.cancel={on.close()}/>
    </form>
  </dialog.Dialog>
}

pub view DetailsFields(edit details: Draft<Details>) {
  <Field
    label="Title"
    value={edit @details.title}
    required
    autofocus
    placeholder="Haydn, Op. 76 No. 2, Allegro"
  />
  <div class="pair">
    <div>
      <label>
        "Meter"
        <select value={edit @details.meter}>
          for meter in Meter.all { <option value={meter.name}>{meter.title()}</option> }
        </select>
      </label>
    </div>
    <Field label="First bar's number" type="number" value={edit @details.first_bar} required/>
  </div>
}

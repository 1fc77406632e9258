// The leader's forms for marking a passage, and for changing one.
import calls
import editing { Draft }
import widgets/dialog
import ../../share/score { Passage, PassageName }
import ../../share/seats { Seat }
import ../../share/span { Span }
import ../../src/passages
import ../../src/pieces { Sheet }
import ./layout { Field, FormButtons }

pub view NewPassageDialog(sheet: Sheet, on.close) {
  var draft = Draft<Span>.blank().preset((edit new) => new.set(whole_piece(sheet)))

  <dialog.Dialog aria-label="Mark a passage" on.close={on.close()}>
    <h2>"Mark a passage"</h2>
    <form
      edits={edit @draft}
      key={sheet.id}
      on.submit={
        await Server.passages.add(sheet.id, form)
        await on.close()
      }
    >
      <SpanFields span={edit @draft}/>
      <FormButtons label="Mark it" on.cancel={on.close()}/>
    </form>
  </dialog.Dialog>
}

fn whole_piece(sheet: Sheet) -> Span {
  Span {
    name: PassageName.of("Passage {sheet.score.passages.size + 1}") else "Passage",
    first_bar: sheet.bars.first,
    first_beat: 1,
    last_bar: sheet.bars.number_at(max(0, sheet.score.end() - 1)),
    last_beat: sheet.bars.meter.beats,
    seats: Seat.all,
  }
}

pub view PassageDialog(sheet: Sheet, passage: Passage, on.close) {
  var draft = Draft.of(Span.of(passage, sheet.bars))
  live decision = calls.deciding_on(passage)

  <dialog.Dialog aria-label="Edit the passage" on.close={on.close()}>
    <header class="row">
      <h2>"Edit the passage"</h2>
      <button
        class="ghost danger end"
        on.click={await Server.passages.remove(sheet.id, @decision.seen)}
      >
        "Remove it"
      </button>
    </header>
    <form
      edits={edit @draft}
      key={passage.id}
      on.submit={
        await Server.passages.update(sheet.id, passage.id, form)
        await on.close()
      }
    >
      <SpanFields span={edit @draft}/>
      <FormButtons label="Save" on.cancel={on.close()}/>
    </form>
  </dialog.Dialog>
}

view SpanFields(edit span: Draft<Span>) {
  <Field label="Name" value={edit @span.name} required autofocus/>
  <div class="pair">
    <Field label="From bar" type="number" value={edit @span.first_bar} required/>
    <Field label="From beat" type="number" value={edit @span.first_beat} required/>
    <Field label="Through bar" type="number" value={edit @span.last_bar} required/>
    <Field label="Through beat" type="number" value={edit @span.last_beat} required/>
  </div>
  <fieldset class="row">
    <legend>"Who should match"</legend>
    for seat in Seat.all {
      <label>
        <input type="checkbox" value={seat.name} checked={edit @span.seats}/>{seat.title}
      </label>
    }
  </fieldset>
}

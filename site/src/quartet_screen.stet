// One quartet: its players and its pieces.
import editing { Draft }
import icons { Icon }
import router
import widgets/dialog
import ../../src/pieces
import ../../src/quartets { QuartetName }
import ../../src/seating
import ./layout { Field, FormButtons, Shell }
import ./piece_list { PieceList }
import ./seat_card { SeatCard }

view QuartetScreen(id: Text) at "/quartets/{id}" in Shell {
  live roster = await Server.quartets.roster(id)
  live pieces = await Server.pieces.list(id)
  var is_renaming = false

  <title>{@roster.name}</title>
  <main class="flow">
    <header>
      <hgroup>
        <h1>{@roster.name}</h1>
        <p><a href="/">"All your quartets"</a></p>
      </hgroup>
      if @roster.may_delete {
        <button class="ghost" on.click={await delete(id, @roster.name)}>"Delete"</button>
      }
      if @roster.is_leader {
        <button class="ghost" on.click={@is_renaming = true}>
          <Icon name={icons.pencil}/>"Rename"
        </button>
      } else {
        <button class="ghost" on.click={await leave(id, @roster.name)}>"Leave"</button>
      }
    </header>
    <PieceList quartet_id={id} pieces={@pieces}/>
    <section>
      <h2>"Players"</h2>
      <ul class="seats">
        for seat in @roster.seats {
          <SeatCard
            quartet_id={id}
            shown={seat}
            invitation={@roster.invitations[Int(seat.seat)]}
            is_mine={seat.seat == @roster.my_seat}
            may_manage={@roster.is_leader}
          />
        }
      </ul>
    </section>
    if @is_renaming {
      <RenameDialog id={id} name={@roster.name} on.close={@is_renaming = false}/>
    }
  </main>
}

fn leave(id: Text, name: Text) {
  detail = "Your parts stay, for whoever takes your seat. You'd need a new link to come back."
  if await dialog.confirm(
    "Leave {name}?",
    detail: detail,
    accept: "Leave the quartet",
    is_destructive: true,
  ) {
    await Server.seating.leave(id)
    router.push("/")
  }
}

fn delete(id: Text, name: Text) {
  detail = "Any links that you've sent will stop working."
  if await dialog.confirm(
    "Delete {name}?",
    detail: detail,
    accept: "Delete the quartet",
    is_destructive: true,
  ) {
    await Server.quartets.delete(id)
    router.push("/")
  }
}

view RenameDialog(id: Text, name: QuartetName, on.close) {
  var draft = Draft.of(name)

  <dialog.Dialog aria-label="Rename the quartet" on.close={on.close()}>
    <h2>"Rename the quartet"</h2>
    <form
      edits={edit @draft}
      key={id}
      on.submit={
        await Server.quartets.rename(id, form)
        await on.close()
      }
    >
      <Field label="Quartet's name" value={edit @draft} required autofocus/>
      <FormButtons label="Save" on.cancel={on.close()}/>
    </form>
  </dialog.Dialog>
}

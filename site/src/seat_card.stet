// One of a quartet's seats, with what the leader can do about it.
import avatar { Avatar }
import browser
import calls
import icons { Icon }
import widgets/dialog
import widgets/menus
import widgets/toasts
import ../../src/seating { ShownSeat }

pub view SeatCard(
  quartet_id: Text,
  shown: ShownSeat,
  invitation: Text?,
  is_mine: Bool,
  may_manage: Bool,
) {
  live decision = calls.deciding_on(shown)

  fn remove(name: Text) {
    detail = "They'll no longer see this quartet. Their parts stay, for whoever takes the seat."
    if await dialog.confirm(
      "Remove {name}?",
      detail: detail,
      accept: "Remove",
      is_destructive: true,
    ) {
      await Server.seating.free_seat(quartet_id, @decision.seen)
    }
  }

  fn hand_over(name: Text) {
    detail = "They'll mark the passages and manage the seats. Any unused links will be replaced."
    if await dialog.confirm("Let {name} lead?", detail: detail, accept: "Hand over") {
      await Server.seating.hand_over(quartet_id, @decision.seen)
    }
  }

  fn replace_link() {
    await Server.seating.free_seat(quartet_id, @decision.seen)
    toasts.show("The old link no longer works.")
  }

  <li class="card seat" class.vacant={shown.name is none}>
    <header>
      <h3>{shown.seat.title}</h3>
      if shown.is_leader { <span class="badge primary">"Leader"</span> }
      if may_manage and not is_mine {
        <menus.Menu class="ghost icon small" aria-label="Manage {shown.seat.title}">
          view label() { <Icon name={icons.ellipsis}/> }
          if shown.name is some(name) {
            <menus.MenuItem on.click={await hand_over(name)}>"Make leader"</menus.MenuItem>
            <menus.MenuItem on.click={await remove(name)}>"Remove from seat"</menus.MenuItem>
          } else {
            <menus.MenuItem on.click={await replace_link()}>"Replace the link"</menus.MenuItem>
          }
        </menus.Menu>
      }
    </header>
    if shown.name is some(name) {
      <div class="row">
        <Avatar name={name}/>
        <p>
          {name} if is_mine { " (you)" }
        </p>
      </div>
    } else if invitation is some(code) {
      <InvitationLink title={shown.seat.title} path="/join/{quartet_id}/{code}"/>
    } else {
      <p class="muted">"Empty seat"</p>
    }
  </li>
}

view InvitationLink(title: Str, path: Text) {
  var origin = ""

  task find_origin { @origin = window.location.origin }

  fn copy_link() {
    if await Clipboard.write("{@origin}{path}") {
      toasts.show("Copied. Whoever opens it first can take the seat.", kind: :success)
    } else {
      toasts.show("The browser wouldn't copy it. Select the link, and copy it by hand.")
    }
  }

  <div class="input">
    <input readonly aria-label="Link for {title}" value="{@origin}{path}"/>
    <button class="ghost small" aria-label="Copy the link for {title}" on.click={await copy_link()}>
      "Copy link"
    </button>
  </div>
  <small class="muted">"Send this link to the player who'll sit here."</small>
}

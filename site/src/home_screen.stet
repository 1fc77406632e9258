// The first screen: the proposals that need the user, and their quartets.
import icons { Icon }
import router
import widgets/dialog
import widgets/relative_time { RelativeTime }
import ../../share/seats { Seat }
import ../../src/inbox { Request }
import ../../src/quartets { Membership }
import ./layout { Field, FormButtons, Shell }

view HomeScreen() at "/" in Shell {
  live memberships = await Server.quartets.mine()
  live requests = await Server.inbox.waiting()
  var is_starting = false

  <title>"Your quartets"</title>
  <main class="flow">
    <header>
      <h1>"Your quartets"</h1>
      <button class.primary={@memberships.is_empty()} on.click={@is_starting = true}>
        <Icon name={icons.plus}/>"Start a quartet"
      </button>
    </header>
    if @memberships.is_empty() {
      <p class="empty">
        "You aren't in a quartet yet. Start one, or ask your leader for the link to your seat."
      </p>
    }
    <div class="tiles">
      for membership in @memberships { <QuartetTile membership={membership}/> }
    </div>
    if not @memberships.is_empty() { <Inbox requests={@requests}/> }
    if @is_starting { <StartDialog on.close={@is_starting = false}/> }
  </main>
}

view Inbox(requests: List<Request>) {
  <section>
    <h2>"Waiting for your answer"</h2>
    if requests.is_empty() { <p class="empty">"Nobody is waiting for you."</p> }
    <ul class="list inbox">
      for request in requests {
        <li>
          <div>
            <strong>"{request.name} proposes a change to {request.piece_title}"</strong>
            <small>{request.summary}</small>
          </div>
          <RelativeTime class="muted wide-only" at={request.made_at} is_past={true}/>
          <a
            class="button primary"
            href="/pieces/{request.piece_id}?proposal={request.id}"
            aria-label="Review {request.name}'s proposal in {request.piece_title}"
          >
            "Review"
          </a>
        </li>
      }
    </ul>
  </section>
}

view QuartetTile(membership: Membership) {
  <a class="card tile" href="/quartets/{membership.id}" aria-label={membership.name}>
    <h2>{membership.name}</h2>
    <p class="muted">
      "You play {membership.seat.title}"
      if membership.is_leader { ", and lead" }
    </p>
  </a>
}

view StartDialog(on.close) {
  <dialog.Dialog aria-label="Start a quartet" on.close={on.close()}>
    <h2>"Start a quartet"</h2>
    <form
      on.submit={
        id = await Server.quartets.start(form)
        router.push("/quartets/{id}")
      }
    >
      <Field label="Quartet's name" name="name" required autofocus autocomplete="off"/>
      <label>
        "Your seat"
        <select name="seat">
          for seat in Seat.all { <option value={seat.name}>{seat.title}</option> }
        </select>
      </label>
      <p class="muted">"You'll be its leader, with a link to send to each of the other three."</p>
      <FormButtons label="Start" on.cancel={on.close()}/>
    </form>
  </dialog.Dialog>
}

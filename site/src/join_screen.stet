// Where an invitation link leads. A visitor signs in first, and comes back to this address.
import router
import ../../src/seating
import ./layout { Narrow }

view JoinScreen(quartet_id: Text, code: Text) at "/join/{quartet_id}/{code}" in Narrow {
  live invitation = await Server.seating.invitation(quartet_id, code)

  <title>"Join {@invitation.quartet_name}"</title>
  <div class="card stack">
    <h1>{@invitation.quartet_name}</h1>
    <p>"{@invitation.leader_name} has kept the {@invitation.seat.title} seat for you."</p>
    <button
      class="primary"
      on.click={
        await Server.seating.take_seat(quartet_id, code)
        router.replace("/quartets/{quartet_id}")
      }
    >
      "Take the seat"
    </button>
  </div>
}

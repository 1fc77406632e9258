import calls { Edit, Seen }
import server/access_test { Customer }
import server/scenarios { Reply, TestClient, anonymous }
import server/two_worlds
import ../share/change { Change, rebowing }
import ../share/notation { part_of }
import ../share/rhythm { Bars }
import ../share/score { Passage, Score, between_violins, violins }
import ../share/seats { Seat }
import ../share/span { Span }
import ./account { joined, signed_in }
import ./ensemble {
  Ensemble, accept_oldest, anns_slur, code_for, duet, gathered, oldest_proposal, propose, seated,
  type_in, unison,
}
import ./main { play }
import ./people { invited }
import ./piece { Comment, Title }
import ./proposals { Terms }
import ./quartet { QuartetName }
import ./pieces { Details }
import ./seating
import ./quartets
import ./passages

// This fails if a user can see or change what's another's, or use what's only for staff. It finds
// each export by itself.
test "each route keeps users apart" with scenarios {
  set_time_limit(5m)
  access_test.run(play, set_up_users, [
    :shared("/_calls/account/join"),
    :shared("/_calls/reset/*"),
    // An invitation works for whoever has it.
    :shared("/_calls/seating/invitation"),
    :shared("/_calls/seating/take_seat"),
  ])
}

// This has no staff, who would disable the leader's account before it could remove anyone.
test "a player who is removed keeps no way in" with scenarios {
  set_time_limit(5m)
  access_test.run(play, set_up_players, [
    :shared("/_calls/account/join"),
    :shared("/_calls/seating/invitation"),
    :shared("/_calls/seating/take_seat"),
    :untested("/_calls/people/* /_calls/reset/*"),  // The test above covers these.
  ])
}

// The tests above let a `:shared` route send anything. This one plays a scene twice, changing only
// a secret, and fails if any route then sends an outsider something different.
test "only staff can tell what a member's email address is" with scenarios {
  set_time_limit(5m)
  two_worlds.run(play, worlds => {
    (admin, (bo, _)) = (signed_in("admin"), invited("bo"))
    _ = worlds.secretly_either(
      owner: admin,
      outsiders: [bo, anonymous()],
      () => admin.post_call(Server.people.invite("Ann", "ann@example.com", :member)),
      () => admin.post_call(Server.people.invite("Ann", "amy@example.com", :member)),
    )
  })
}

test "nobody outside a quartet can tell what's in its parts, not even an admin" with scenarios {
  set_time_limit(5m)
  two_worlds.run(play, worlds => {
    four = gathered()
    id = duet(four, "", "2 4 4", 1)
    four.di.send(Server.seating.leave(four.id))
    outsiders = [copy four.di, signed_in("admin"), anonymous()]
    var guess = four.score(id)
    _ = worlds.secretly_either(
      owner: four.ann,
      outsiders: outsiders,
      () => four.ann.post_call(Server.pieces.type_part(id, Edit.of("", "4*4"))),
      () => four.ann.post_call(Server.pieces.type_part(id, Edit.of("", "2 2"))),
    )

    // A proposal is only taken with the right trace, so one would be a way to test a guess.
    guess.parts[0] = part_of("4*4")
    terms = Terms { id: "", trace: anns_slur.trace(guess) }
    for outsider in outsiders { _ = meddle(outsider, four, id, terms, guess.passages[0]) }
  })
}

// What's said in a rehearsal, of which an outsider should be able to tell nothing.
data Talk { passage: Span, change: Change, comment: Comment, reason: Comment }

const theme = Span {
  name: "Theme",
  first_bar: 1,
  first_beat: 1,
  last_bar: 1,
  last_beat: 4,
  seats: violins,
}

const guessed_talk = Talk {
  passage: theme,
  change: anns_slur,
  comment: "Lighter",
  reason: "Too soft",
}

const other_talk = Talk {
  passage: Span { ..theme, name: "Recapitulation", last_bar: 2, seats: Seat.all },
  change: rebowing(:second_violin, 3, :marked(:down)),
  comment: "",
  reason: "I'd run out of bow",
}

// Leaves a passage, a declined proposal and an open one. The reply lists the proposals.
fn talk_over(four: Ensemble, id: Str, talk: Talk) -> Reply {
  four.ann.send(Server.passages.add(id, talk.passage))
  seen = Seen.of(talk.change.trace(four.score(id)))
  for _ in 0..2 {
    _ = four.ann.send(Server.proposals.propose(id, talk.change, seen, talk.comment))
  }

  four.bo.send(Server.proposals.decline(id, oldest_proposal(four.bo, id).terms.id, talk.reason))
  four.ann.post_call(Server.proposals.list(id))
}

test "nobody outside a quartet can tell what's marked, proposed or said in it" with scenarios {
  set_time_limit(5m)
  two_worlds.run(play, worlds => {
    four = gathered()
    id = four.add_piece(["4*8", "4*8", "4*8"])
    four.di.send(Server.seating.leave(four.id))
    outsiders = [copy four.di, signed_in("admin"), anonymous()]
    _ = worlds.secretly_either(
      owner: four.ann,
      outsiders: outsiders,
      () => talk_over(four, id, guessed_talk),
      () => talk_over(four, id, other_talk),
    )

    // The outsiders know the ids, and guess the rest. They're only right in the first world.
    passage = theme.passage(four.score(id).passages[0].id, Bars {})
    trace = anns_slur.trace(Score { ..four.score(id), passages: [passage] })
    for proposal in four.ann.send(Server.proposals.list(id)) {
      terms = Terms { id: proposal.terms.id, trace }
      for outsider in outsiders { _ = meddle(outsider, four, id, terms, passage) }
    }
  })
}

test "nobody outside a quartet can tell whether it has any passages or proposals" with scenarios {
  set_time_limit(5m)
  two_worlds.run(play, worlds => {
    four = gathered()
    id = four.add_piece(["4*8", "4*8", "4*8"])
    four.di.send(Server.seating.leave(four.id))
    outsiders = [copy four.di, signed_in("admin"), anonymous()]
    listed = worlds.secretly(
      owner: four.ann,
      outsiders: outsiders,
      () => talk_over(four, id, guessed_talk),
    )
    passage = theme.passage("", Bars {})
    trace = anns_slur.trace(Score { ..four.score(id), passages: [passage] })
    terms = Terms { id: listed.text_at("1.terms.id"), trace }
    for outsider in outsiders { _ = meddle(outsider, four, id, terms, passage) }
  })
}

// `two_worlds` can't make these calls up, so an outsider sends them in the scene.
fn meddle(
  outsider: TestClient,
  four: Ensemble,
  id: Str,
  terms: Terms,
  passage: Passage,
) -> List<Reply> {
  span = Span.of(passage, Bars {})
  [
    outsider.post_call(Server.proposals.propose(id, anns_slur, Seen.of(terms.trace), "")),
    outsider.post_call(Server.proposals.accept(id, Seen.of(terms))),
    outsider.post_call(Server.proposals.decline(id, terms.id, "")),
    outsider.post_call(Server.proposals.withdraw(id, terms.id)),
    outsider.post_call(Server.passages.add(id, span)),
    outsider.post_call(Server.passages.update(id, passage.id, Edit.of(span, span))),
    outsider.post_call(Server.passages.remove(id, Seen.of(passage))),
    outsider.post_call(Server.quartets.rename(four.id, Edit.of("Meridian Quartet", "Ours"))),
    outsider.post_call(Server.seating.free_seat(four.id, four.seen_seat(:viola))),
  ]
}

test "an outsider can't answer or make a proposal, or touch a passage" with scenarios {
  play(() => {
    four = gathered()
    id = unison(four)
    _ = propose(four.ann, id, anns_slur)
    (terms, passage) = (oldest_proposal(four.bo, id).terms, four.score(id).passages[0])
    four.bo.send(Server.seating.leave(four.id))
    outsider = if each(true, false) { copy four.bo } else { signed_in("admin") }
    replies = meddle(outsider, four, id, terms, passage)
    expect replies.all(reply => reply.status() == 404 and reply.contains("isn't one of your"))
  })
}

// List what a lower role may use after `except`, so that a route that's added later is refused too.
const only_for_admins = """
  /_calls/people/* except /_calls/people/list /_calls/people/invite /_calls/people/withdraw
  /_calls/people/set_disabled
  """

// This is called for each of two quartets, on one server. If the test can't make an export work, it
// prints a line to add here, and a release waits for that.
fn set_up_users(name: Str) -> Customer {
  (players, signed_out, admin) = (seat_players(name), joined("old-{name}"), signed_in("admin"))
  expect signed_out.post("/_calls/sign_out", "").status() == 204
  ((clerk, _), (leaver, leaver_id)) =
    (invited("clerk-{name}", :staff), invited("left-{name}", :staff))
  id = players.people[0].send(Server.quartets.mine())[0].id
  leaver.send(Server.seating.take_seat(id, code_for(players.people[0], id, :cello)))
  rehearse(players, name)
  Customer {
    people: players.people,
    staff: [copy admin, copy clerk],  // They may see every user's account.
    staff_only: ["/_calls/people/*"],
    refused: [(signed_out, "/_calls/account/my_name"), (clerk, only_for_admins)],
    leavers: [(leaver, admin.new_call(Server.people.set_disabled(leaver_id, true)))],
  }
}

fn set_up_players(name: Str) -> Customer {
  players = seat_players(name)
  rehearse(players, name)
  players
}

fn seat_players(name: Str) -> Customer {
  leader = joined(name)
  id = leader.send(
    Server.quartets.start(QuartetName.of("{name} quartet") else "Quartet", :first_violin)
  )
  seen_empty = Seen.of(leader.send(Server.quartets.roster(id)).seats[3])
  leader.send(Server.seating.free_seat(id, seen_empty))
  _ = leader.send(Server.seating.invitation(id, code_for(leader, id, :cello)))
  second = seated(leader, id, "second-{name}", :second_violin)
  violist = seated(leader, id, "viola-{name}", :viola)
  seen_violist = Seen.of(leader.send(Server.quartets.roster(id)).seats[2])
  Customer {
    people: [copy leader, second],
    leavers: [(violist, leader.new_call(Server.seating.free_seat(id, seen_violist)))],
  }
}

// Leaves a piece with a passage, an agreed difference, and a proposal waiting for each violin.
fn rehearse(players: Customer, name: Str) {
  (leader, second) = (players.people[0], players.people[1])
  quartet_id = leader.send(Server.quartets.mine())[0].id
  id = leader.send(Server.pieces.add(quartet_id, Details {
    title: Title.of("{name} sonata") else "Sonata",
  }))

  type_in(leader, id, "4*4")
  type_in(second, id, "2 4 4")
  leader.send(Server.passages.add(id, theme))
  passage_id = leader.send(Server.pieces.sheet(id)).score.passages[0].id
  _ = leader.send(Server.passages.update(id, passage_id, Edit.of(theme, Span {
    ..theme,
    name: "Opening",
  })))

  _ = propose(second, id, Change { differences: [between_violins(2)] })
  _ = accept_oldest(leader, id)
  _ = propose(second, id, rebowing(:first_violin, 1, :slurred))
  _ = propose(leader, id, rebowing(:second_violin, 2, :slurred))
}

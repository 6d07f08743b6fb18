import server/access_test { Customer }
import server/request_search
import server/scenarios { TestClient, anonymous }
import server/two_worlds
import ./account { joined, signed_in }
import ./board
import ./games
import ./helpers { after_rounds, code_of, finished, hang_all, play_out, seat, start_game }
import ./lobby
import ./main { play }
import ./match_helpers { enroll, start_match, started_match }
import ./match_lobby
import ./match_turns
import ./moves
import ./people { invited }
import ./scoreboard
import ./turns

// This fails if a user can see or change what's another's, or use what's only for staff. It finds
// each export by itself. A game's code is meant to work for whoever has it.
test "each route keeps users apart" with scenarios {
  set_time_limit(5m)
  access_test.run(play, set_up_users, [
    :shared("/_calls/account/join"),
    :shared("/_calls/reset/*"),
    :shared_input("POST /_calls/lobby/invitation", "code"),
    :shared_input("POST /_calls/lobby/join", "code"),
    :shared_input("POST /_calls/match_lobby/join", "code"),
  ])
}

// The test above lets a `:shared` route send anything. The tests that follow play a scene twice,
// changing only a secret, and fail if any route then sends an outsider something different.
test "only staff can tell what a member's email address is" with scenarios {
  set_time_limit(5m)
  two_worlds.run(play, worlds => {
    (admin, (bo, _)) = (signed_in("admin"), invited("bo"))
    _ = worlds.secretly_either(
      owner: admin,
      outsiders: [bo, anonymous()],
      () => admin.post_call(Server.people.invite("Ann", "ann@example.com", :member)),
      () => admin.post_call(Server.people.invite("Ann", "amy@example.com", :member)),
    )
  })
}

test "no call tells a chime's number to anyone who hasn't looked at it" with scenarios {
  set_time_limit(5m)
  two_worlds.run(play, worlds => {
    party = after_rounds(1)
    (id, ann_id) = (party.id, party.id_of("Ann"))
    party.bo.send(Server.moves.look(id, ann_id, 1))
    for player in [party.bo, party.cy] { player.send(Server.moves.hang(id, 2, 70)) }
    _ = worlds.secretly_either(
      owner: party.ann,
      outsiders: [party.bo, party.quinn, signed_in("admin")],
      () => party.ann.post_call(Server.moves.hang(id, 2, 61)),
      () => party.ann.post_call(Server.moves.hang(id, 2, 84)),
    )
    party.cy.send(Server.moves.look(id, ann_id, 2))
  })
}

test "no call tells a final guess to anyone else while guessing goes on" with scenarios {
  set_time_limit(5m)
  two_worlds.run(play, worlds => {
    party = after_rounds(3)
    party.guess([90])
    _ = worlds.secretly_either(
      owner: party.bo,
      outsiders: [party.ann, party.quinn, signed_in("admin")],
      () => party.bo.post_call(Server.moves.guess(party.id, 84)),
      () => party.bo.post_call(Server.moves.guess(party.id, 500)),
    )
  })
}

test "no call tells the answer to a player" with scenarios {
  set_time_limit(5m)
  two_worlds.run(play, worlds => {
    (quinn, ann, bo) = (joined("Quinn"), joined("Ann"), joined("Bo"))
    _ = worlds.secretly_either(
      owner: quinn,
      outsiders: [ann, signed_in("admin")],
      () => quinn.post_call(Server.games.ask(none, "How many steps?", 84)),
      () => quinn.post_call(Server.games.ask(none, "How many steps?", 5000)),
    )
    id = copy quinn.send(Server.games.mine())[0].id
    seat(quinn, id, [ann, bo])
    start_game(quinn, id)
    hang_all(id, [ann, bo])
  })
}

test "no call tells the quizmaster or a rival whether a chime will ring" with scenarios {
  set_time_limit(5m)
  two_worlds.run(
    play,
    worlds => {
      party = after_rounds(1)
      party.bo.send(Server.moves.look(party.id, party.id_of("Ann"), 1))
      _ = worlds.secretly_either(
        owner: party.ann,
        outsiders: [party.bo, party.quinn],
        () => party.ann.post_call(Server.moves.hang(party.id, 2, 84)),
        () => party.ann.post_call(Server.moves.hang(party.id, 2, 85)),
      )
    },
    except: ["POST /_calls/turns/end_early"],  // That ends the round, and so is meant to tell.
  )
}

// What becomes of a game while it still has secrets.
type Fate = called_off | called_off_and_followed

// The next game is played to its reveal, which must show nothing of the one that was called off.
fn meet(fate: Fate, id: Str, quizmaster: TestClient, asker: TestClient, other: TestClient) {
  quizmaster.send(Server.turns.call_off(id))
  if fate is :called_off { return }

  next_id = asker.send(Server.games.ask(id, "How many mugs?", 12))
  seat(asker, next_id, [quizmaster, other])
  start_game(asker, next_id)
  hang_all(next_id, [quizmaster, other])
  for player in [quizmaster, other] { player.send(Server.moves.guess(next_id, 15)) }
}

test "no call tells a chime's number once its game is called off" with scenarios {
  set_time_limit(5m)
  fate = each(Fate.called_off, :called_off_and_followed)
  two_worlds.run(play, worlds => {
    party = after_rounds(1)
    _ = worlds.secretly_either(
      owner: party.ann,
      outsiders: [party.bo, party.quinn],
      () => party.ann.post_call(Server.moves.hang(party.id, 2, 84)),
      () => party.ann.post_call(Server.moves.hang(party.id, 2, 85)),
    )
    meet(fate, party.id, party.quinn, party.bo, party.ann)
  })
}

test "no call tells a final guess once its game is called off" with scenarios {
  set_time_limit(5m)
  fate = each(Fate.called_off, :called_off_and_followed)
  two_worlds.run(play, worlds => {
    party = after_rounds(3)
    party.guess([90])
    _ = worlds.secretly_either(
      owner: party.bo,
      outsiders: [party.ann, party.quinn],
      () => party.bo.post_call(Server.moves.guess(party.id, 84)),
      () => party.bo.post_call(Server.moves.guess(party.id, 500)),
    )
    meet(fate, party.id, party.quinn, party.ann, party.bo)
  })
}

test "no call tells the answer once its game is called off" with scenarios {
  set_time_limit(5m)
  fate = each(Fate.called_off, :called_off_and_followed)
  two_worlds.run(play, worlds => {
    (quinn, ann, bo) = (joined("Quinn"), joined("Ann"), joined("Bo"))
    _ = worlds.secretly_either(
      owner: quinn,
      outsiders: [ann, bo],
      () => quinn.post_call(Server.games.ask(none, "How many steps?", 84)),
      () => quinn.post_call(Server.games.ask(none, "How many steps?", 5000)),
    )
    id = copy quinn.send(Server.games.mine())[0].id
    seat(quinn, id, [ann, bo])
    start_game(quinn, id)
    hang_all(id, [ann, bo])
    ann.send(Server.moves.guess(id, 84))
    meet(fate, id, quinn, ann, bo)
  })
}

// Quinn, who knew the last answer, joins the next game. Cy is invited, and stays out.
test "no call tells the next question's answer to the last game's people" with scenarios {
  set_time_limit(5m)
  two_worlds.run(play, worlds => {
    party = finished([90, 80, 95])
    _ = worlds.secretly_either(
      owner: party.bo,
      outsiders: [party.quinn, party.cy],
      () => party.bo.post_call(Server.games.ask(party.id, "How many mugs?", 84)),
      () => party.bo.post_call(Server.games.ask(party.id, "How many mugs?", 5000)),
    )
    id = copy party.bo.send(Server.games.mine())[0].id
    seat(party.bo, id, [party.quinn, party.ann])
    start_game(party.bo, id)
    hang_all(id, [party.quinn, party.ann])
  })
}

// Quinn's game has been scored, so there are standings for a secret to show in.
test "no call tells a match's members a guess, in a game that's on or called off" with scenarios {
  set_time_limit(5m)
  is_called_off = each(false, true)
  two_worlds.run(play, worlds => {
    evening = started_match()
    _ = evening.play_quinns_game()
    id = evening.ask(evening.ann, 10)
    hang_all(id, [evening.quinn, evening.bo, evening.cy])
    evening.quinn.send(Server.moves.guess(id, 12))
    _ = worlds.secretly_either(
      owner: evening.bo,
      outsiders: [evening.quinn, evening.ann],
      () => evening.bo.post_call(Server.moves.guess(id, 10)),
      () => evening.bo.post_call(Server.moves.guess(id, 500)),
    )
    if is_called_off {
      evening.ann.send(Server.turns.call_off(id))
      evening.quinn.send(Server.match_turns.end(evening.id))
    }
  })
}

test "no call tells a later question or its answer to someone who has left the match"
    with scenarios {
  set_time_limit(5m)
  two_worlds.run(play, worlds => {
    evening = started_match()
    _ = evening.play_quinns_game()
    evening.drop(evening.quinn, "Quinn")
    _ = worlds.secretly_either(
      owner: evening.ann,
      outsiders: [evening.quinn, signed_in("admin")],
      () => evening.ann.post_call(Server.match_turns.ask(evening.id, 1, "How many mugs?", 10)),
      () => evening.ann.post_call(Server.match_turns.ask(evening.id, 1, "How many hats?", 12)),
    )

    // The points come out the same either way.
    id = copy evening.ann.send(Server.games.mine())[0].id
    play_out(id, [(evening.bo, 11), (evening.cy, 20)])
  })
}

test "no request breaks a rule or panics" (seed: request_search.Seed) with scenarios {
  set_time_limit(15m)
  request_search.run(play, seed, set_up_users)
}

// Leaves a game at each stage, so that every export has one to work on.
fn set_up_games(name: Str, quizmaster: TestClient, players: [TestClient]) {
  ids = List.filled_by(4, i => quizmaster.send(Server.games.ask(none, "{name} {i}?", 84)))
  for id in ids { seat(quizmaster, id, players) }
  first_id = copy quizmaster.send(Server.board.show(ids[0])).players[0].id
  quizmaster.send(Server.lobby.remove(ids[0], first_id))
  quizmaster.send(Server.lobby.lift_bar(ids[0], first_id))
  seat(quizmaster, ids[0], players)
  for id in ids[1..] { start_game(quizmaster, id) }
  players[0].send(Server.moves.hang(ids[1], 1, 50))
  quizmaster.send(Server.turns.end_early(ids[1], :round(1)))
  players[0].send(Server.moves.hang(ids[1], 2, 50))
  for id in ids[2..] { hang_all(id, players) }
  rival_id = copy quizmaster.send(Server.board.show(ids[3])).players[1].id
  players[0].send(Server.moves.look(ids[3], rival_id, 1))
  for player in players { player.send(Server.moves.guess(ids[3], 80)) }
  next_id = quizmaster.send(Server.games.ask(ids[3], "{name} 4?", 84))
  next_code = code_of(quizmaster, next_id)
  _ = players[0].send(Server.lobby.invitation(next_code, ids[3]))
  quizmaster.send(Server.turns.call_off(next_id))
}

// Leaves a match at each stage, likewise.
fn set_up_matches(host: TestClient, others: [TestClient]) {
  ids = List.filled_by(6, _ => host.send(Server.match_lobby.open(2)))
  for id in ids { enroll(host, id, others) }
  last_id = copy host.send(Server.scoreboard.show(ids[0])).members[2].id
  host.send(Server.match_lobby.remove(ids[0], last_id))
  host.send(Server.match_lobby.lift_bar(ids[0], last_id))
  enroll(host, ids[0], others)
  host.send(Server.match_lobby.call_off(ids[1]))
  for id in ids[2..] { start_match(host, id) }
  game_id = host.send(Server.match_turns.ask(ids[3], 0, "How many?", 84))
  play_out(game_id, others.map(person => (person, 80)))
  host.send(Server.match_turns.skip(ids[3], 1))
  host.send(Server.match_turns.drop(ids[4], last_id))
  host.send(Server.match_turns.end(ids[5]))
}

// List what a lower role may use after `except`, so that a route that's added later is refused too.
const only_for_admins = """
  /_calls/people/* except /_calls/people/list /_calls/people/invite /_calls/people/withdraw
  /_calls/people/set_disabled
  """

// This is called for each of two users, on one server. If the test can't make an export work, it
// prints a line to add here, and a release waits for that.
fn set_up_users(name: Str) -> Customer {
  (user, signed_out, admin) = (joined(name), joined("old-{name}"), signed_in("admin"))
  expect signed_out.post("/_calls/sign_out", "").status() == 204
  ((clerk, _), (leaver, leaver_id)) =
    (invited("clerk-{name}", :staff), invited("left-{name}", :staff))
  (ann, bo) = (joined("ann-{name}"), joined("bo-{name}"))
  set_up_games(name, user, [ann, bo])
  set_up_matches(user, [ann, bo])
  Customer {
    people: [user, ann, bo],
    staff: [copy admin, copy clerk],  // They may see every user's data.
    staff_only: ["/_calls/people/*"],
    refused: [(signed_out, "/_calls/account/my_name"), (clerk, only_for_admins)],
    leavers: [(leaver, admin.new_call(Server.people.set_disabled(leaver_id, true)))],
  }
}

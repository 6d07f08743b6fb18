import test_tabs { css }
import server/scenarios { becomes_true, wait }
import ./account { joined }
import ./board
import ./games
import ./helpers { after_rounds, finished, gathered, seat, start_game }
import ./lobby
import ./main { play }
import ./moves

with scenarios

test "only the quizmaster starts a game, and only with two players or more" {
  play(() => {
    party = gathered()
    ids = ["Ann", "Bo"].map(name => party.id_of(name))
    starting = Server.turns.start(party.id, ids)
    expect party.ann.send(starting) fails e
      and e.message == "Only the quizmaster can start the game."
    party.bo.send(Server.lobby.remove(party.id, party.id_of("Bo")))
    party.quinn.send(Server.lobby.remove(party.id, party.id_of("Cy")))
    expect party.quinn.send(Server.turns.start(party.id, ids[..1])) fails e
      and e.message == "A game needs at least two players."

    _ = party.bo.send(Server.lobby.join(party.code))
    party.quinn.send(starting)
    expect party.quinn.send(starting) fails e and e.message == "This game isn't waiting to start."
  })
}

test "nobody joins or leaves a game that has started" {
  play(() => {
    party = after_rounds(0)
    expect joined("Di").send(Server.lobby.join(party.code)) fails e
      and e.message == "It's too late to join this game."
    for person in [party.ann, party.quinn] {
      expect person.send(Server.lobby.remove(party.id, party.id_of("Ann"))) fails e
        and e.message == "Nobody can leave a game once it has started."
    }
  })
}

test "the quizmaster ends a round once someone has hung, and a straggler plays on" {
  play(() => {
    party = after_rounds(0)
    ending = Server.turns.end_early(party.id, :round(1))
    expect party.quinn.send(ending) fails e and e.message == "Nobody has taken this turn yet."
    party.ann.send(Server.moves.hang(party.id, 1, 50))
    party.quinn.send(ending)
    party.play_round(2)
    expect party.seen_by(party.bo).players[1].chimes.map(it => it.status)
      == [:not_hung, :rang, :not_hung]
  })
}

test "a player who has moved can end a turn a day after that turn began" {
  play(() => {
    party = after_rounds(0)
    wait(2h)
    party.play_round(1)
    party.ann.send(Server.moves.hang(party.id, 2, 50))
    ending = Server.turns.end_early(party.id, :round(2))
    wait(23h)
    expect party.ann.send(ending) fails e
      and e.message == "Only the quizmaster can end a turn on its first day."
    wait(1h)
    expect party.bo.send(ending) fails e and e.message == "Take your own turn first."
    expect party.seen_by(party.ann).may_end_turn
    party.ann.send(ending)
    expect party.seen_by(party.ann).stage == :round(3)
  })
}

test "a game that has been revealed can't be called off" {
  play(() => {
    party = finished([90, 80, 95])
    expect party.quinn.send(Server.turns.call_off(party.id)) fails e
      and e.message == "This game is already over."
  })
}

test "what a quizmaster does in one game leaves their other game as it was" {
  play(() => {
    party = gathered()
    (quinn, id) = (party.quinn, party.id)
    other_id = quinn.send(Server.games.ask(none, "How many mugs?", 12))
    seat(quinn, other_id, party.players())
    showing = Server.board.show(other_id)
    before = quinn.send(showing)

    quinn.send(Server.lobby.remove(id, party.id_of("Cy")))
    expect quinn.send(showing) == before
    start_game(quinn, id)
    expect quinn.send(showing) == before
    party.ann.send(Server.moves.hang(id, 1, 50))
    quinn.send(Server.turns.end_early(id, :round(1)))
    expect quinn.send(showing) == before
    quinn.send(Server.turns.call_off(id))
    expect quinn.send(showing) == before
  })
}

// ## Through the page

test "a start that crosses with a player's return doesn't shut them in" with test_tabs {
  play(() => {
    party = gathered()
    quinn = party.open(party.quinn)
    party.cy.send(Server.lobby.remove(party.id, party.id_of("Cy")))
    wait(2s)
    quinn.set_network(:lost_request(1))
    quinn.click("Start with 2 players")
    _ = party.cy.send(Server.lobby.join(party.code))
    wait(10s)
    expect party.seen_by(party.quinn).stage == :gathering
    expect quinn.has_text(css("body"), "Someone has just joined or left.")
    quinn.click("Start with 3 players")
    expect party.seen_by(party.quinn).stage == :round(1)
  })
}

test "a press from an earlier round doesn't end the next one" with test_tabs {
  play(() => {
    party = after_rounds(0)
    for player in [party.ann, party.bo] { player.send(Server.moves.hang(party.id, 1, 50)) }
    quinn = party.open(party.quinn)
    quinn.click("Go on without them")
    expect quinn.is_visible("Go on without Cy?")
    party.cy.send(Server.moves.hang(party.id, 1, 60))
    party.cy.send(Server.moves.hang(party.id, 2, 70))
    wait(3s)
    quinn.click("Go on")
    expect quinn.has_text(css("body"), "That turn isn't being played any more.")
    expect party.seen_by(party.quinn).stage == :round(2)
  })
}

test "a chime that arrives after its round has ended is refused, and its owner is told"
    with test_tabs {
  play(() => {
    party = after_rounds(0)
    party.ann.send(Server.moves.hang(party.id, 1, 50))
    bo = party.open(party.bo)
    bo.type("Hang it at", "70")
    bo.set_network(:late_request(5s))
    bo.click("Hang the chime")
    party.quinn.send(Server.turns.end_early(party.id, :round(1)))
    expect becomes_true(
      15s,
      () => bo.has_text(css("body"), "That round ended before your chime was hung."),
    )
    wait(30s)  // The page has sent it more than once, and each copy has to arrive.
    expect party.numbers_seen_by(party.bo).is_empty()
  })
}

test "guessing ends without two players, who get no place" with test_tabs {
  play(() => {
    party = after_rounds(3)
    party.guess([500])
    expect not party.open(party.ann).is_visible("Go on without them")
    quinn = party.open(party.quinn)
    quinn.click("Go on without them")
    quinn.click("Go on")
    expect quinn.is_visible("Ann wins, off by 416.") and quinn.is_visible("Bo and Cy didn't guess.")
  })
}

test "a game that's called off takes no more moves, and reveals nothing" with test_tabs {
  play(() => {
    party = after_rounds(1)
    expect party.ann.send(Server.turns.call_off(party.id)) fails e and e.kind is :forbidden
    quinn = party.open(party.quinn)
    quinn.click("Call off the game")
    quinn.click("Call it off")
    expect quinn.is_visible("This game was called off. Its numbers stay secret.")
    expect party.ann.send(Server.moves.hang(party.id, 2, 5)) fails e and e.kind is :forbidden
    expect party.seen_by(party.ann).answer is none and party.numbers_seen_by(party.ann) == [50]
  })
}

test "the quizmaster is asked before a game is called off, and can cancel" with test_tabs {
  has_started = each(false, true)
  play(() => {
    party = if has_started { after_rounds(1) } else { gathered() }
    quinn = party.open(party.quinn)
    (screen, board) = (quinn.screen(), party.seen_by(party.quinn))
    quinn.click("Call off the game")
    expect quinn.is_visible("Call off this game?")
    expect quinn.is_visible("It will end for everyone, with no winner and nothing revealed.")
    quinn.click("Cancel")
    expect quinn.screen() == screen and party.seen_by(party.quinn) == board
  })
}

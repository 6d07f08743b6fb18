// The question that follows a game, and the invitation that its people get.
import test_tabs { css }
import server/scenarios { becomes_true }
import ./account { joined }
import ./board
import ./games
import ./helpers { after_rounds, code_of, finished, seat }
import ./lobby
import ./main { play }
import ./screen_helpers { wait_to_press }
import ./turns

with scenarios

test "a player asks the next question, and the others join from the results" with test_tabs {
  play(() => {
    party = finished([90, 80, 95])
    (quinn, bo) = (party.open(party.quinn), party.open(party.bo))
    bo.click("Ask the next question")
    bo.click("Give me an idea")
    wait_to_press()
    bo.click("Give me an idea")
    bo.type("Answer", "4021")
    bo.click("Seal the answer")
    expect becomes_true(3s, () => quinn.is_visible("How many photos are on my phone?"))
    wait_to_press()
    quinn.click("Join the game")
    expect quinn.is_visible("Bo asks") and quinn.texts(css(".player h3")) == ["Quinn You"]
  })
}

test "a game that's over gets one next question, from one of its people" {
  play(() => {
    party = after_rounds(3)
    asking = Server.games.ask(party.id, "How many mugs?", 12)
    expect party.ann.send(asking) fails e and e.message == "That game isn't over yet."
    party.guess([90, 80, 95])
    expect joined("Mal").send(asking) fails e and e.kind is :not_found
    anns_game = party.ann.send(asking)
    expect party.bo.send(asking) fails e and e.message.contains("has just been asked")

    party.ann.send(Server.turns.call_off(anns_game))
    _ = party.bo.send(asking)
  })
}

test "a next question is called off and asked again, and the others are still invited"
    with test_tabs {
  play(() => {
    party = finished([90, 80, 95])
    mistake = party.bo.send(Server.games.ask(party.id, "How many mugs?", 21))
    (quinn, bo) = (party.open(party.quinn), party.open(party.bo))
    bo.visit("/games/{mistake}")
    bo.click("Call off the game")
    bo.click("Call it off")
    wait_to_press()
    bo.click("Ask the next question")
    bo.type("Question", "How many mugs, really?")
    bo.type("Answer", "12")
    bo.click("Seal the answer")
    expect becomes_true(3s, () => quinn.is_visible("How many mugs, really?"))
    wait_to_press()
    quinn.click("Join the game")
    expect quinn.texts(css("h1")) == ["How many mugs, really?"]
  })
}

// A next question that's called off. `seat` picks who asks it, and at which ended game.
data FalseStart { seat: u8, is_joined: Bool }

test "however often a next question is called off, all its people have the same one" (
  false_starts: [FalseStart; 4],
) {
  set_time_limit(120s)
  play(() => {
    (party, newcomer) = (finished([90, 80, 95]), joined("Di"))
    var seats = (party.players() + [party.quinn]).map(person => (person, party.id))
    for false_start in false_starts {
      (asker, last_id) = copy seats[Int(false_start.seat) % seats.size]
      id = asker.send(Server.games.ask(last_id, "How many mugs?", 12))
      code = code_of(asker, id)
      for (person, ended_id) in seats {
        expect person.send(Server.board.show(ended_id)).next_code == code
        expect person.send(Server.games.ask(ended_id, "How many hats?", 3)) fails e
          and e.message.contains("has just been asked")
      }

      seats.push((asker, id))
      if false_start.is_joined {
        seat(asker, id, [newcomer])
        seats.push((newcomer, id))
      }

      asker.send(Server.turns.call_off(id))
    }
  })
}

test "an invitation is named for a game only if its reader is in that game, and it follows it" {
  play(() => {
    party = finished([90, 80, 95])
    next_id = party.bo.send(Server.games.ask(party.id, "How many mugs?", 12))
    code = code_of(party.bo, next_id)
    expect party.cy.send(Server.lobby.invitation(code, party.id)).host == "Bo"
    expect joined("Mal").send(Server.lobby.invitation(code, party.id)) fails e
      and e.message == "You aren't in this game."
    expect party.bo.send(Server.lobby.invitation(party.code, next_id)) fails e
      and e.message == "That isn't this game's next question."
  })
}

import test_tabs { BrowserTab, css }
import server/scenarios { becomes_true, wait }
import ./account { joined, joined_as }
import ./games
import ./helpers { finished, gathered, start_game }
import ./lobby
import ./main { play }
import ./moves
import ./turns

with scenarios

// ## Names

test "namesakes are numbered in the order that they joined, after the quizmaster" {
  play(() => {
    (party, di) = (gathered(["Quinn", "Sam", "sam", "Quinn"]), joined_as("Di", "Sam"))
    _ = di.send(Server.lobby.join(party.code))
    for person in party.players() + [party.quinn, di] {
      board = party.seen_by(person)
      expect board.quizmaster == "Quinn"
      expect board.players.map(it => it.name) == ["Sam", "sam (2)", "Quinn (2)", "Sam (3)"]
    }

    expect di.send(Server.account.my_name()) == "Sam"
    party.ann.send(Server.lobby.remove(party.id, party.id_of("Sam")))
    expect party.seen_by(di).players.map(it => it.name) == ["sam", "Quinn (2)", "Sam (2)"]
  })
}

test "a number that's part of someone's own name is skipped" {
  play(() => {
    party = gathered(["Quinn", "Sam", "Sam (2)", "Sam"])
    expect party.seen_by(party.bo).players.map(it => it.name) == ["Sam", "Sam (2)", "Sam (3)"]
  })
}

test "the looks and the results say which Sam" with test_tabs {
  play(() => {
    party = gathered(["Sam", "Sam", "Sam", "Sam"])
    start_game(party.quinn, party.id)
    for round in rounds { party.play_round(round) }
    party.ann.send(Server.moves.look(party.id, party.seen_by(party.ann).players[2].id, 1))
    party.guess([90, 80])
    tab = party.open(party.ann)
    expect tab.is_visible("Sam asks") and tab.is_visible("Waiting for Sam (4).")
    expect tab.is_visible("Sam (2) looked at Sam (4)'s chime 1.")

    party.cy.send(Server.moves.guess(party.id, 95))
    expect becomes_true(3s, () => tab.is_visible("Sam (3) wins, off by 4."))
    expect tab.texts(css(".ranked .name")) == ["Sam (3)", "Sam (2)", "Sam (4)"]
    expect tab.texts(css(".lane h3")) == ["Sam (2)", "Sam (3)", "Sam (4)"]
  })
}

fn next_line(tab: BrowserTab) -> List<Text> {
  wait(3s)
  tab.texts(css("aside .eyebrow"))
}

test "the next asker has the name that they have in this game, or else the next number"
    with test_tabs {
  play(() => {
    (party, di) = (gathered(["Quinn", "Sam", "Sam", "Cy"]), joined_as("Di", "Sam"))
    start_game(party.quinn, party.id)
    for round in rounds { party.play_round(round) }
    party.guess([84, 80, 90])
    tabs = (party.players() + [party.quinn]).map(person => party.open(person))
    second_id = party.bo.send(Server.games.ask(party.id, "How many mugs?", 12))
    for tab in tabs { expect next_line(tab) == ["Next, Sam (2) asks"] }

    second = party.bo.send(Server.board.show(second_id))
    expect second.quizmaster == "Sam"
      and di.send(Server.lobby.invitation(second.code)).host == "Sam"
    _ = di.send(Server.lobby.join(second.code))
    party.bo.send(Server.turns.call_off(second_id))
    _ = di.send(Server.games.ask(second_id, "How many hats?", 3))
    for tab in tabs { expect next_line(tab) == ["Next, Sam (3) asks"] }

    // In the game that was called off, he was the second Sam.
    expect next_line(party.bo.open_tab("/games/{second_id}")) == ["Next, Sam (2) asks"]
  })
}

test "an invitation is named for a game only if its reader is in that game, and it follows it" {
  play(() => {
    party = finished([90, 80, 95])
    next_id = party.bo.send(Server.games.ask(party.id, "How many mugs?", 12))
    code = copy party.bo.send(Server.board.show(next_id)).code
    expect party.cy.send(Server.lobby.invitation(code, party.id)).host == "Bo"
    expect joined("Mal").send(Server.lobby.invitation(code, party.id)) fails e
      and e.message == "You aren't in this game."
    expect party.bo.send(Server.lobby.invitation(party.code, next_id)) fails e
      and e.message == "That isn't this game's next question."
  })
}

test "namesakes who are barred are told apart too, and change nobody else's name" {
  play(() => {
    party = gathered(["Quinn", "Sam", "Sam", "Sam"])
    for player in party.seen_by(party.quinn).players[..2] {
      party.quinn.send(Server.lobby.remove(party.id, player.id))
    }

    expect party.seen_by(party.quinn).barred.map(it => it.name) == ["Sam (2)", "Sam (3)"]
    for person in [party.quinn, party.cy] { expect party.seen_by(person).players[0].name == "Sam" }
  })
}

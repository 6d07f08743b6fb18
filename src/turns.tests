import server/scenarios
import ./account { joined }
import ./helpers { after_rounds, gathered }
import ./lobby
import ./main { play }

with scenarios

test "only the quizmaster starts a game, and only with two players or more" {
  play(() => {
    party = gathered()
    starting = Server.turns.start(party.id)
    expect party.ann.send(starting) fails e
      and e.message == "Only the quizmaster can start the game."
    for name in ["Bo", "Cy"] {
      party.quinn.send(Server.lobby.remove(party.id, party.id_of(name)))
    }

    expect party.quinn.send(starting) fails e and e.message == "A game needs at least two players."

    _ = party.bo.send(Server.lobby.join(party.code))
    party.quinn.send(starting)
    expect party.quinn.send(starting) fails e and e.message == "This game isn't waiting to start."
  })
}

test "nobody joins or leaves a game that has started" {
  play(() => {
    party = after_rounds(0)
    expect joined("Di").send(Server.lobby.join(party.code)) fails e
      and e.message == "It's too late to join this game."
    for person in [party.ann, party.quinn] {
      expect person.send(Server.lobby.remove(party.id, party.id_of("Ann"))) fails e
        and e.message == "Nobody can leave a game once it has started."
    }
  })
}

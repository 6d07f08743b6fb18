import tasks
import test_tabs { css }
import server/scenarios { becomes_true, kill, start, wait }
import ./account { joined }
import ./helpers { after_rounds, gathered }
import ./main { play }

with scenarios

test "a chime is refused if it's early, late, a second one, or not a player's" {
  play(() => {
    party = after_rounds(1)
    (id, ann) = (party.id, party.ann)
    expect ann.send(Server.moves.hang(id, 1, 5)) fails e
      and e.message == "That round ended before your chime was hung."
    expect ann.send(Server.moves.hang(id, 3, 5)) fails e
      and e.message == "That round isn't being played."

    hanging = Server.moves.hang(id, 2, 5)
    ann.send(hanging)
    expect ann.send(hanging) fails e and e.message == "You've already hung a chime in this round."
    expect party.quinn.send(hanging) fails e and e.message == "The quizmaster doesn't play."
    expect joined("Mal").send(hanging) fails e and e.kind is :not_found
  })
}

test "when everyone hangs twice at once, each gets one chime and one round ends" {
  play(() => {
    party = after_rounds(0)
    players = party.players()
    simulate(only: [], () => {
      replies = tasks.map_index(6, i => players[i % 3].post_call(Server.moves.hang(party.id, 1, i)))
      expect replies.count(reply => reply.status() == 200) == 3
      expect party.seen_by(party.quinn).stage == :round(2)
    })
  })
}

test "a round's last chime counts once, through crashes and a restart" {
  play(() => {
    party = after_rounds(1)
    party.ann.send(Server.moves.hang(party.id, 2, 60))
    party.bo.send(Server.moves.hang(party.id, 2, 70))
    same_call = party.cy.with_header("idempotency-key", "last-chime")
    _ = simulate(() => same_call.post_call(Server.moves.hang(party.id, 2, 90)))
    kill()
    start([])
    same_call.send(Server.moves.hang(party.id, 2, 90))
    expect party.seen_by(party.cy).stage == :round(3)
    expect party.numbers_seen_by(party.cy) == [30, 90]
  })
}

test "a guess is refused if it's early, late, a second one, or the quizmaster's" {
  play(() => {
    party = after_rounds(2)
    (ann, guessing) = (party.ann, Server.moves.guess(party.id, 84))
    expect ann.send(guessing) fails e and e.message == "It isn't time for final guesses."
    party.play_round(3)
    party.guess([90, 80])
    expect ann.send(guessing) fails e and e.message == "You've already made your final guess."
    expect party.quinn.send(guessing) fails e and e.message == "The quizmaster doesn't play."
    party.cy.send(guessing)
    expect ann.send(guessing) fails e and e.message == "Guessing has ended."
    expect ann.send(Server.moves.look(party.id, party.id_of("Bo"), 1)) fails e
      and e.kind is :forbidden
  })
}

// ## Through the page

test "the quizmaster starts, and a player hangs a chime and sees who's left" with test_tabs {
  play(() => {
    party = gathered()
    (quinn, ann) = (party.open(party.quinn), party.open(party.ann))
    expect not ann.is_visible("Start with 3 players")
    quinn.click("Start with 3 players")
    wait(3s)
    ann.type("Hang it at", "1200")
    ann.click("Hang the chime")
    expect ann.is_visible("Waiting for Bo and Cy.") and not ann.is_visible("Hang the chime")
    expect ann.texts(css(".tag strong")) == ["1,200"]
    expect ann.is_visible("The wind could be anything.")
    expect becomes_true(3s, () => quinn.is_visible("Waiting for Bo and Cy."))
    expect quinn.count(css(".tag strong")) == 0 and not quinn.is_visible("Hang the chime")
  })
}

test "a round's last chime is hung once, whatever the network does" with test_tabs {
  play(() => {
    party = after_rounds(0)
    for player in [party.bo, party.cy] { player.send(Server.moves.hang(party.id, 1, 10)) }
    ann = party.open(party.ann)
    ann.type("Hang it at", "50")
    ann.set_network(each(:lost_request(1), :lost_reply(1), :repeat(5s)))
    ann.click("Hang the chime")
    wait(45s)
    expect party.numbers_seen_by(party.ann) == [50]
    expect ann.is_visible("Hang chime 2 of 3") and ann.value("Hang it at") == ""
  })
}

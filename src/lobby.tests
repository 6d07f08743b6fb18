import tasks
import test_tabs { css, open_tab }
import server/scenarios { anonymous, becomes_true, kill, start, wait }
import ./account { join_by_form, joined, signed_in }
import ./games
import ./helpers { code_of, finished, gathered, seat, start_game }
import ./main { play }
import ./people { invited }
import ./screen_helpers { muted, wait_to_press }

with scenarios

test "friends join by a code, once each, and only the quizmaster sees the answer" {
  play(() => {
    party = gathered()
    expect party.ann.send(Server.lobby.join(party.code.lower_ascii())) == party.id
    expect party.quinn.send(Server.lobby.join(party.code)) == party.id
    expect party.seen_by(party.bo).players.map(it => it.name) == ["Ann", "Bo", "Cy"]
    expect party.seen_by(party.bo).answer is none and party.seen_by(party.quinn).answer == 84
  })
}

test "without its code, neither a stranger nor an admin gets into a game" {
  play(() => {
    party = gathered()
    for outsider in [joined("Mal"), signed_in("admin")] {
      expect party.seen_by(outsider) fails e and e.message == "You aren't in this game."
      expect outsider.send(Server.lobby.join(party.id)) fails e and e.kind is :not_found
    }

    expect anonymous().send(Server.lobby.invitation(party.code)) fails e and e.kind is :signed_out
  })
}

test "a player can leave, and only the quizmaster can remove another" {
  play(() => {
    party = gathered()
    remove_bo = Server.lobby.remove(party.id, party.id_of("Bo"))
    expect party.ann.send(remove_bo) fails e
      and e.message == "Only the quizmaster can remove another player."
    party.quinn.send(remove_bo)
    party.ann.send(Server.lobby.remove(party.id, party.id_of("Ann")))
    expect party.seen_by(party.cy).players.map(it => it.name) == ["Cy"]
    expect party.seen_by(party.bo) fails e and e.kind is :not_found
  })
}

test "nine people race for the last seven places, and exactly seven get in" {
  play(() => {
    party = gathered()
    latecomers = List.filled_by(9, i => joined("friend{i}"))
    joining = Server.lobby.join(party.code)
    replies = tasks.map_index(latecomers.size, i => latecomers[i].post_call(joining))
    expect replies.count(reply => reply.contains("This game is full.")) == 2
    expect party.seen_by(party.quinn).players.size == 10
  })
}

// ## Bars

const removed = "The quizmaster removed you from this game."

test "a removed player is kept out of that one game, even after a restart" with test_tabs {
  play(() => {
    party = gathered()
    party.quinn.send(Server.lobby.remove(party.id, party.id_of("Cy")))
    expect party.cy.send(Server.lobby.join(party.code)) fails e and e.message == removed
    kill()
    start([])
    expect party.cy.send(Server.lobby.join(party.code)) fails e and e.message == removed
    cy = party.cy.open_tab("/join/{party.code}")
    expect cy.is_visible(removed) and not cy.is_visible("Join the game")

    start_game(party.quinn, party.id)
    expect party.seen_by(party.quinn).players.map(it => it.name) == ["Ann", "Bo"]
    expect party.cy.send(Server.lobby.invitation(party.code)).admission == :closed(removed)

    other_id = party.quinn.send(Server.games.ask(none, "How many mugs?", 12))
    other_code = code_of(party.quinn, other_id)
    expect party.cy.send(Server.lobby.join(other_code)) == other_id
  })
}

test "leaving just before the quizmaster's press doesn't escape the bar" with test_tabs {
  play(() => {
    party = gathered()
    (quinn, cy_id) = (party.open(party.quinn), party.id_of("Cy"))
    quinn.set_network(:lost_request(1))
    quinn.click("Remove Cy")
    party.cy.send(Server.lobby.remove(party.id, cy_id))
    wait(10s)
    expect party.cy.send(Server.lobby.join(party.code)) fails e and e.message == removed
  })
}

test "the next question's invitation tells someone who was removed from it" with test_tabs {
  play(() => {
    party = finished([90, 80, 95])
    id = party.bo.send(Server.games.ask(party.id, "How many mugs?", 12))
    cy = party.open(party.cy)
    cy.click("Join the game")
    cy.back()
    party.bo.send(Server.lobby.remove(id, party.id_of("Cy")))
    expect becomes_true(5s, () => cy.is_visible(removed))
    expect not cy.is_visible("Join the game")
  })
}

test "only the quizmaster sees a bar or lifts it, which seats nobody" with test_tabs {
  play(() => {
    party = gathered()
    lifting = Server.lobby.lift_bar(party.id, party.id_of("Cy"))
    quinn = party.open(party.quinn)
    quinn.click("Remove Cy")
    expect quinn.texts(css(".barred .name")) == ["Cy"]
    expect party.seen_by(party.ann).barred.is_empty()
    expect not party.open(party.ann).is_visible("Removed")
    expect party.ann.send(lifting) fails e
      and e.message == "Only the quizmaster can let someone back."
    expect party.cy.send(lifting) fails e and e.kind is :not_found

    cy = muted(party.cy.open_tab("/join/{party.code}"))
    wait_to_press()
    quinn.click("Let Cy back")
    expect not quinn.is_visible("Removed") and quinn.texts(css(".player h3")) == ["Ann", "Bo"]
    expect becomes_true(5s, () => cy.is_visible("Join the game"))
    wait_to_press()
    cy.click("Join the game")

    party.bo.send(Server.lobby.remove(party.id, party.id_of("Bo")))
    _ = party.bo.send(Server.lobby.join(party.code))
    expect party.seen_by(party.quinn).players.map(it => it.name) == ["Ann", "Cy", "Bo"]
  })
}

test "once a game has started, its bars aren't shown or lifted" {
  play(() => {
    party = gathered()
    cy_id = party.id_of("Cy")
    party.quinn.send(Server.lobby.remove(party.id, cy_id))
    start_game(party.quinn, party.id)
    expect party.seen_by(party.quinn).barred.is_empty()
    expect party.quinn.send(Server.lobby.lift_bar(party.id, cy_id)) fails e
      and e.message == "It's too late to let anyone back."
  })
}

test "a person is barred just once, and not if they've never joined" {
  play(() => {
    party = gathered()
    (cy_id, (_, stranger_id)) = (party.id_of("Cy"), invited("di"))
    for id in [cy_id, stranger_id, "made up", cy_id] {
      party.quinn.send(Server.lobby.remove(party.id, id))
    }

    expect party.seen_by(party.quinn).barred.map(it => it.id) == [cy_id]
  })
}

test "a join that crosses with a removal never leaves a barred player seated" {
  play(() => {
    party = gathered()
    removing = Server.lobby.remove(party.id, party.id_of("Cy"))
    party.cy.send(removing)
    simulate(only: [], () => {
      _ = tasks.all(
        () => party.cy.post_call(Server.lobby.join(party.code)),
        () => party.quinn.post_call(removing),
      )
      board = party.seen_by(party.quinn)
      expect board.players.map(it => it.name) == ["Ann", "Bo"]
      expect board.barred.map(it => it.name) == ["Cy"]
    })
  })
}

// ## Through the page

test "a newcomer follows the copied link, signs up, and appears on the porch" with test_tabs {
  play(() => {
    party = gathered()
    quinn = party.open(party.quinn)
    quinn.click("Copy the link")
    expect quinn.copied() is some(link) and link.ends_with("/join/{party.code}")

    di = muted(open_tab("/join/{party.code}"))
    join_by_form(di, "Di")
    expect di.is_visible("Quinn asks") and di.is_visible("3 players have joined.")
    di.click("Join the game")
    expect di.texts(css(".player h3")) == ["Ann", "Bo", "Cy", "Di You"]
    expect becomes_true(3s, () => quinn.texts(css(".player h3")) == ["Ann", "Bo", "Cy", "Di"])
    start_game(party.quinn, party.id)
    expect becomes_true(3s, () => di.is_visible("Hang chime 1 of 3"))
  })
}

test "a visitor who follows the link is told to sign in, and isn't sent the question"
    with test_tabs {
  play(() => {
    party = gathered(question: "How many mugs?")
    visitor = open_tab("/join/{party.code}")
    expect visitor.is_visible("You're invited to a game. Sign in, or create an account, to see it.")
    wait(10s)
    expect not visitor.received_text().contains("mugs")
    expect party.ann.open_tab("/join/{party.code}").received_text().contains("mugs")
  })
}

test "a mistyped code is explained, and the one on the screen finds the game" with test_tabs {
  play(() => {
    party = gathered()
    di = muted(joined("Di").open_tab("/"))
    di.type("Game code", "WRONG")
    di.click("Find the game")
    expect di.is_visible("No game has that code. Check it with your quizmaster.")
    di.type("Game code", party.open(party.ann).texts(css(".join-code"))[0])
    di.click("Find the game")
    expect di.is_visible("How many steps are there in my building?")
  })
}

test "a code that's pasted with a no-break space or a typeset dash finds its game" with test_tabs {
  play(() => {
    party = gathered()
    (start, end) = (party.code[..4], party.code[4..])
    di = muted(joined("Di").open_tab("/"))
    di.type("Game code", each("\u{a0}{start}-{end}", "{start}–{end}", "{start}-{end}\t"))
    di.click("Find the game")
    expect di.address() == "/join/{party.code}"
  })
}

test "one player leaves, and another is removed while they watch" with test_tabs {
  play(() => {
    party = gathered()
    (quinn, ann, bo) = (party.open(party.quinn), party.open(party.ann), party.open(party.bo))
    expect not ann.is_visible("Remove Bo")
    ann.click("Leave")
    expect ann.is_visible("No games yet. Ask a question, or get a code from a friend.")
    wait(2s)
    quinn.click("Remove Bo")
    expect becomes_true(3s, () => bo.is_visible("You aren't in this game."))
  })
}

test "with one player, the quizmaster and that player are each told what they wait for"
    with test_tabs {
  play(() => {
    (quinn, ann) = (joined("Quinn"), joined("Ann"))
    id = quinn.send(Server.games.ask(none, "How many steps?", 84))
    seat(quinn, id, [ann])
    expect quinn.open_tab("/games/{id}").is_visible("You can start once two have joined.")
    expect ann.open_tab("/games/{id}").is_visible("Quinn will start the game when everyone's here.")
  })
}

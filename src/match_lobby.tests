import tasks
import test_tabs { css }
import server/scenarios { becomes_true, kill, start }
import ./account { joined, signed_in }
import ./invitations { Invitation }
import ./lobby
import ./main { play }
import ./match_helpers { gathered_match, start_match }
import ./match_list
import ./screen_helpers { muted, wait_to_press }

with scenarios

test "friends join a match by its code, once each, and its invitation says little" {
  play(() => {
    evening = gathered_match(2)
    for person in [evening.quinn, evening.ann] {
      expect person.send(Server.match_lobby.join(evening.code.lower_ascii())) == evening.id
    }

    expect evening.names() == ["Quinn", "Ann", "Bo", "Cy"]
    expect joined("Di").send(Server.lobby.invitation(evening.code))
      == Invitation { occasion: :a_match(2), host: "Quinn", head_count: 4, admission: :open }
  })
}

// The page's own call can't hold such a number, so this writes the request out.
test "a match of 0 or 4 questions each is refused" {
  count = each(0, 4)
  play(() => {
    quinn = joined("Quinn")
    reply = quinn.post("/_calls/match_lobby/open", "\{\"questions_each\": {count}}")
    expect reply.contains("Choose 1, 2 or 3 questions each.")
    expect quinn.send(Server.match_list.under_way()).is_empty()
  })
}

test "a match starts with three or more, and with just those whom its host was shown" {
  play(() => {
    evening = gathered_match()
    ids = evening.seen_by(evening.quinn).members.map(it => it.id)
    expect evening.ann.send(Server.match_lobby.start(evening.id, ids)) fails e
      and e.message == "Only the host can do that."

    evening.bo.send(Server.match_lobby.remove(evening.id, ids[2]))
    expect evening.quinn.send(Server.match_lobby.start(evening.id, ids)) fails e
      and e.message.starts_with("Someone has just joined or left.")

    evening.cy.send(Server.match_lobby.remove(evening.id, ids[3]))
    expect start_match(evening.quinn, evening.id) fails e
      and e.message == "A match needs at least three members."

    _ = evening.cy.send(Server.match_lobby.join(evening.code))
    start_match(evening.quinn, evening.id)
    expect evening.seen_by(evening.cy).stage == :playing
    expect evening.bo.send(Server.match_lobby.join(evening.code)) fails e
      and e.message == "It's too late to join this match."

    // A press of Leave that crosses with the start doesn't put anyone out for good.
    expect evening.cy.send(Server.match_lobby.remove(evening.id, ids[3])) fails e
      and e.message == "This match isn't waiting to start."
  })
}

test "nine people race for a match's last seven places, so there's no twelfth member" {
  play(() => {
    evening = gathered_match()
    latecomers = List.filled_by(9, i => joined("friend{i}"))
    joining = Server.match_lobby.join(evening.code)
    replies = tasks.map_index(latecomers.size, i => latecomers[i].post_call(joining))
    expect replies.count(reply => reply.contains("This match is full.")) == 2
    expect evening.names().size == 11
  })
}

test "someone whom the host removed is barred until the host lifts that" {
  has_just_left = each(false, true)
  play(() => {
    evening = gathered_match()
    (id, cy_id) = (evening.id, evening.id_of("Cy"))
    (removing, joining) =
      (Server.match_lobby.remove(id, cy_id), Server.match_lobby.join(evening.code))
    expect evening.ann.send(removing) fails e
      and e.message == "Only the host can remove another member."
    if has_just_left { evening.cy.send(removing) }
    evening.quinn.send(removing)
    evening.quinn.send(Server.match_lobby.remove(id, "nobody"))
    kill()
    start([])
    expect evening.cy.send(joining) fails e and e.message == "The host removed you from this match."
    expect evening.seen_by(evening.cy) fails e and e.kind is :not_found
    expect evening.seen_by(evening.quinn).barred.map(it => it.name) == ["Cy"]
    expect evening.seen_by(evening.ann).barred.is_empty()

    lifting = Server.match_lobby.lift_bar(id, cy_id)
    expect evening.ann.send(lifting) fails e and e.kind is :forbidden
    evening.quinn.send(lifting)
    expect evening.names() == ["Quinn", "Ann", "Bo"]
    expect evening.cy.send(joining) == id
  })
}

test "the host can't leave a gathering, and only the host can call it off" {
  play(() => {
    evening = gathered_match()
    expect evening.quinn.send(Server.match_lobby.remove(evening.id, evening.id_of("Quinn"))) fails e
      and e.kind is :forbidden
    expect evening.ann.send(Server.match_lobby.call_off(evening.id)) fails e
      and e.kind is :forbidden
    evening.quinn.send(Server.match_lobby.call_off(evening.id))
    expect evening.seen_by(evening.ann).stage == :called_off
    expect start_match(evening.quinn, evening.id) fails e and e.kind is :forbidden
  })
}

test "neither a stranger nor an admin sees a match, or gets in once it has started" {
  play(() => {
    evening = gathered_match()
    start_match(evening.quinn, evening.id)
    for outsider in [joined("Mal"), signed_in("admin")] {
      expect outsider.send(Server.match_lobby.join(evening.code)) fails e and e.kind is :forbidden
      expect outsider.send(Server.lobby.join(evening.code)) fails e and e.kind is :not_found
      expect evening.seen_by(outsider) fails e and e.message == "You aren't in this match."
    }
  })
}

// ## Through the page

test "a host opens a match, and friends join by the usual box or by the link" with test_tabs {
  play(() => {
    quinn = muted(joined("Quinn").open_tab("/"))
    quinn.click("Open a match")
    quinn.type("Questions each", "2")
    quinn.click("Open the match")
    expect quinn.is_visible("You can start once two friends have joined.")
    code = copy quinn.texts(css(".join-code"))[0]

    ann = muted(joined("Ann").open_tab("/"))
    ann.type("Game code", code)
    ann.click("Find the game")
    expect ann.is_visible("Quinn hosts") and ann.texts(css("h1")) == ["A match of 2 questions each"]
    expect ann.has_text(css(".hero"), "1 member has joined.")
    wait_to_press()
    ann.click("Join the match")
    expect ann.address() == quinn.address()

    bo = muted(joined("Bo").open_tab("/join/{code}"))
    bo.click("Join the match")
    expect bo.texts(css(".members .name")) == ["Quinn", "Ann", "Bo You"]
    expect becomes_true(3s, () => quinn.is_visible("Start with 3 members"))
    wait_to_press()
    quinn.click("Start with 3 members")
    expect becomes_true(3s, () => not bo.is_visible("Leave"))
  })
}

test "one member leaves, one is removed and let back, and the match is called off" with test_tabs {
  play(() => {
    evening = gathered_match()
    (quinn, ann) = (evening.open(evening.quinn), evening.open(evening.ann))
    expect not ann.is_visible("Remove Cy") and not ann.is_visible("Call off the match")
    ann.click("Leave")
    expect ann.address() == "/"

    quinn.click("Remove Cy")
    expect quinn.texts(css(".members .name")) == ["Quinn You", "Bo"]
    expect quinn.texts(css(".barred .name")) == ["Cy"]
    cy = evening.cy.open_tab("/join/{evening.code}")
    expect cy.is_visible("The host removed you from this match.")
    wait_to_press()
    quinn.click("Let Cy back")
    expect becomes_true(3s, () => cy.is_visible("Join the match"))

    wait_to_press()
    quinn.click("Call off the match")
    quinn.click("Call it off")
    expect quinn.is_visible("This match was called off.")
  })
}

test "a member is told that the host will start the match" with test_tabs {
  play(() => {
    evening = gathered_match()
    expect evening.open(evening.cy)
      .is_visible("The host will start the match when everyone's here.")
  })
}

test "the host is asked before a match is called off, and can cancel" with test_tabs {
  play(() => {
    evening = gathered_match()
    quinn = evening.open(evening.quinn)
    (screen, shown) = (quinn.screen(), evening.seen_by(evening.quinn))
    quinn.click("Call off the match")
    expect quinn.is_visible("Call off this match?")
    expect quinn.is_visible("It will end for everyone, with no winner.")
    quinn.click("Cancel")
    expect quinn.screen() == screen and evening.seen_by(evening.quinn) == shown
  })
}

import tasks
import server/scenarios { anonymous }
import ./account { joined, signed_in }
import ./helpers { gathered }
import ./main { play }

with scenarios

test "friends join by a code, once each, and only the quizmaster sees the answer" {
  play(() => {
    party = gathered()
    expect party.ann.send(Server.lobby.join(party.code.lower_ascii())) == party.id
    expect party.quinn.send(Server.lobby.join(party.code)) == party.id
    expect party.seen_by(party.bo).players.map(it => it.name) == ["Ann", "Bo", "Cy"]
    expect party.seen_by(party.bo).answer is none and party.seen_by(party.quinn).answer == 84
  })
}

test "without its code, neither a stranger nor an admin gets into a game" {
  play(() => {
    party = gathered()
    for outsider in [joined("Mal"), signed_in("admin")] {
      expect party.seen_by(outsider) fails e and e.message == "You aren't in this game."
      expect outsider.send(Server.lobby.join(party.id)) fails e and e.kind is :not_found
    }

    expect anonymous().send(Server.lobby.invitation(party.code)) fails e and e.kind is :signed_out
  })
}

test "a player can leave, and only the quizmaster can remove another" {
  play(() => {
    party = gathered()
    remove_bo = Server.lobby.remove(party.id, party.id_of("Bo"))
    expect party.ann.send(remove_bo) fails e
      and e.message == "Only the quizmaster can remove another player."
    party.quinn.send(remove_bo)
    party.ann.send(Server.lobby.remove(party.id, party.id_of("Ann")))
    expect party.seen_by(party.cy).players.map(it => it.name) == ["Cy"]
    expect party.seen_by(party.bo) fails e and e.kind is :not_found
  })
}

test "nine people race for the last seven places, and exactly seven get in" {
  play(() => {
    party = gathered()
    latecomers = List.filled_by(9, i => joined("friend{i}"))
    joining = Server.lobby.join(party.code)
    replies = tasks.map_index(latecomers.size, i => latecomers[i].post_call(joining))
    expect replies.count(reply => reply.contains("This game is full.")) == 2
    expect party.seen_by(party.quinn).players.size == 10
  })
}

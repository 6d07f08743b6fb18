import tasks
import server/scenarios { kill, start, wait }
import ./account { joined }
import ./board
import ./games
import ./helpers { hang_all, play_out, seated }
import ./lobby
import ./main { play }
import ./match_helpers { gathered_match, start_match, started_match }
import ./match_lobby
import ./moves
import ./scoreboard
import ./turns

with scenarios

test "only the person whose turn it is asks, and their game starts at once with the others" {
  play(() => {
    evening = gathered_match()
    expect evening.ask(evening.quinn, 84) fails e and e.message == "This match isn't being played."
    start_match(evening.quinn, evening.id)
    expect evening.ask(evening.ann, 10) fails e and e.message == "It isn't your turn to ask."

    id = evening.ask(evening.quinn, 84)
    expect evening.ann.send(Server.board.show(id)).stage == :round(1)
    expect seated(evening.ann, id) == ["Ann", "Bo", "Cy"]
    expect evening.ask(evening.quinn, 85) fails e
      and e.message == "A game is under way in this match."
  })
}

test "turns go round in joining order, and the last reveal ends the match" {
  set_time_limit(120s)
  play(() => {
    evening = started_match(2)
    order = evening.names() + evening.names()
    for turn in 0..8 {
      expect evening.askers() == order[turn..min(turn + 2, 8)]
      var others = evening.everyone()
      id = evening.ask(others.remove(turn % 4), 84)
      play_out(id, others.map(person => (person, 80)))
    }

    expect evening.seen_by(evening.cy).stage == :ended
    expect evening.ask(evening.quinn, 84) fails e and e.kind is :forbidden
  })
}

test "calling a game off leaves the turn with its asker, and it has no next question" {
  play(() => {
    evening = started_match()
    mistake = evening.ask(evening.quinn, 48)
    evening.quinn.send(Server.turns.call_off(mistake))
    expect evening.askers() == ["Quinn", "Ann"]

    id = evening.ask(evening.quinn, 84)
    play_out(id, [(evening.ann, 80), (evening.bo, 90), (evening.cy, 84)])
    for ended_id in [mistake, id] {
      expect evening.ann.send(Server.games.ask(ended_id, "How many mugs?", 12)) fails e
        and e.message == "In a match, everyone asks in turn."
    }
  })
}

test "of several questions that are sent at once, one is asked" {
  play(() => {
    evening = started_match()
    asking = Server.match_turns.ask(evening.id, 0, "How many?", 84)
    simulate(only: [], () => {
      replies = tasks.map_index(3, _ => evening.quinn.post_call(asking))
      expect replies.count(it => it.contains("A game is under way")) == 2
      expect evening.ann.send(Server.games.mine()).size == 1
    })
  })
}

test "no code leads to a match's game" {
  play(() => {
    (evening, mal) = (started_match(), joined("Mal"))
    id = evening.ask(evening.quinn, 84)
    for code in [evening.ann.send(Server.board.show(id)).code, id, "", "-"] {
      expect mal.send(Server.lobby.invitation(code)) fails e and e.kind is :not_found
      expect mal.send(Server.lobby.join(code)) fails e and e.kind is :not_found
    }

    expect seated(mal, id) fails e and e.kind is :not_found
  })
}

// ## Passing and skipping

test "the last turn is passed, and two share the win, even after a restart" {
  play(() => {
    evening = started_match()
    _ = (evening.play_quinns_game(), evening.play_anns_game(), evening.play_bos_game())
    evening.skip(evening.cy)
    for _ in 0..2 {
      expect evening.totals() == [7, 7, 6, 4] and evening.places() == [1, 1, 3, 4]
      expect evening.winners() == ["Quinn", "Ann"]
      kill()
      start([])
    }
  })
}

test "anyone may skip a turn a day after it began, and two presses cost one turn" {
  play(() => {
    evening = started_match()
    evening.skip(evening.quinn)
    (skipping, ending) =
      (Server.match_turns.skip(evening.id, 1), Server.match_turns.end(evening.id))
    wait(1h)
    id = evening.ask(evening.ann, 10)
    for person in evening.everyone() {
      for call in [skipping, ending] {
        expect person.send(call) fails e and e.message == "A game is under way in this match."
      }
    }

    evening.ann.send(Server.turns.call_off(id))
    wait(23h - 1m)
    expect evening.bo.send(skipping) fails e
      and e.message == "Only the host can skip a turn on its first day."

    wait(1m)
    pressers = each([evening.quinn, evening.cy], [evening.cy, evening.bo])
    replies = tasks.map_index(2, i => pressers[i].post_call(skipping))
    expect replies.count(it => it.contains("That turn to ask is already over.")) == 1
    expect evening.askers() == ["Bo", "Cy"]
    expect evening.skip(evening.cy) fails e and e.kind is :forbidden
    expect seated(evening.ann, evening.ask(evening.bo, 500)) == ["Quinn", "Ann", "Cy"]
  })
}

test "a question or a pass that was meant for someone's first turn doesn't use their second" {
  play(() => {
    evening = started_match(2)
    for _ in 0..4 { evening.skip(evening.quinn) }
    expect evening.quinn.send(Server.match_turns.ask(evening.id, 0, "How many?", 84)) fails e
      and e.message == "That turn to ask is already over."
    expect evening.quinn.send(Server.match_turns.skip(evening.id, 0)) fails e
      and e.message == "That turn to ask is already over."
    expect evening.askers() == ["Quinn", "Ann"]
  })
}

// ## Leaving and ending

test "members drop out during games, which play on and score, until only two remain" {
  play(() => {
    evening = started_match(2)
    (quinn, ann, bo, cy) = (evening.quinn, evening.ann, evening.bo, evening.cy)
    first_id = evening.ask(quinn, 84)
    evening.drop(quinn, "Quinn")
    expect evening.seen_by(quinn).turn is some(turn)
      and turn.game_id == first_id
      and turn.next_asker is none
    play_out(first_id, [(ann, 80), (bo, 90), (cy, 84)])
    expect evening.totals() == [3, 2, 1, 3] and evening.seen_by(ann).is_host

    id = evening.ask(ann, 10, "How many mugs?")
    expect seated(ann, id) == ["Bo", "Cy"]
    expect seated(quinn, id) fails e and e.kind is :not_found
    expect evening.seen_by(quinn).turn is none
    expect evening.drop(bo, "Cy") fails e and e.message == "Only the host can drop another member."
    expect evening.drop(quinn, "Cy") fails e and e.message == "You've left this match."
    evening.drop(ann, "Cy")
    expect evening.askers() == ["Ann"] and evening.seen_by(ann).stage == :playing

    play_out(id, [(bo, 20), (cy, 11)])
    expect evening.seen_by(ann).stage == :ended
    expect evening.totals() == [3, 4, 2, 5] and evening.winners() == ["Cy"]
    expect evening.seen_by(quinn).members.map(it => it.has_left) == [true, false, false, true]
    expect evening.points_seen_by(quinn) == ["Quinn 3, Ann 2, Bo 1, Cy 3"]
    expect not quinn.post_call(Server.scoreboard.show(evening.id)).contains("mugs")

    // The code doesn't bring anyone back.
    expect quinn.send(Server.match_lobby.join(evening.code)) == evening.id
    expect evening.seen_by(quinn).members[0].has_left
  })
}

test "the turn moves on when its asker leaves, or calls their game off after leaving" {
  has_asked = each(false, true)
  play(() => {
    evening = started_match(2)
    id = if has_asked { some(evening.ask(evening.quinn, 84)) } else { none }
    evening.drop(evening.quinn, "Quinn")
    if id is some(game_id) { evening.quinn.send(Server.turns.call_off(game_id)) }
    for expected in ["Ann Bo", "Bo Cy", "Cy Ann"] {
      expect evening.askers().join(" ") == expected
      evening.skip(evening.ann)
    }
  })
}

test "dropping the asker a second time is refused, and costs nobody else their turn" {
  play(() => {
    evening = started_match()
    evening.skip(evening.quinn)
    evening.drop(evening.quinn, "Ann")
    expect evening.drop(evening.quinn, "Ann") fails e
      and e.message == "They aren't in this match any more."
    expect evening.askers() == ["Bo", "Cy"]
  })
}

test "a last guess and two drops that come at once cost only the leaver's turn" {
  play(() => {
    evening = started_match()
    id = evening.ask(evening.quinn, 84)
    hang_all(id, [evening.ann, evening.bo, evening.cy])
    for player in [evening.ann, evening.bo] { player.send(Server.moves.guess(id, 80)) }
    ann_id = evening.id_of("Ann")
    simulate(only: [], () => {
      _ = tasks.map_index(3, i => match i {
        0 => evening.cy.post_call(Server.moves.guess(id, 84))
        1 => evening.quinn.post_call(Server.match_turns.drop(evening.id, ann_id))
        else => evening.ann.post_call(Server.match_turns.drop(evening.id, ann_id))
      })

      expect evening.totals() == [3, 2, 2, 3] and evening.askers() == ["Bo", "Cy"]
    })
  })
}

test "a pass, a skip and a drop that come at once cost only the leaver's turn" {
  play(() => {
    evening = started_match()
    evening.skip(evening.quinn)
    (skipping, ann_id) = (Server.match_turns.skip(evening.id, 1), evening.id_of("Ann"))
    simulate(only: [], () => {
      _ = tasks.map_index(3, i => match i {
        0 => evening.ann.post_call(skipping)
        1 => evening.quinn.post_call(skipping)
        else => evening.ann.post_call(Server.match_turns.drop(evening.id, ann_id))
      })

      expect evening.askers() == ["Bo", "Cy"]
    })
  })
}

test "everyone drops out during a game, and it still decides the match" {
  play(() => {
    evening = started_match()
    id = evening.ask(evening.quinn, 84)
    for i, name in evening.names() { evening.drop(evening.everyone()[i], name) }
    play_out(id, [(evening.ann, 80), (evening.bo, 90), (evening.cy, 84)])
    expect evening.winners() == ["Quinn", "Cy"]
    expect joined("Di").send(Server.lobby.invitation(evening.code)).host == "Quinn"
  })
}

test "the host ends a match, which nobody wins unless a game was revealed" {
  has_game = each(false, true)
  play(() => {
    evening = started_match()
    if has_game { _ = evening.play_quinns_game() }
    expect evening.ann.send(Server.match_turns.end(evening.id)) fails e
      and e.message == "Only the host can end the match."
    evening.quinn.send(Server.match_turns.end(evening.id))
    expect evening.seen_by(evening.bo).stage == :ended
    expect evening.winners() == if has_game { ["Quinn", "Cy"] } else { [] }
    expect evening.drop(evening.bo, "Bo") fails e and e.message == "This match isn't being played."
  })
}

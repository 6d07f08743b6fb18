import tasks
import server/scenarios { TestClient }
import ./account { joined }
import ./main { play }
import ./match_helpers { gathered_match, play_out, start_match, started_match }
import ./board
import ./turns
import ./games
import ./lobby
import ./history

with scenarios

fn seated(person: TestClient, game_id: Str) -> List<Text> {
  person.send(Server.board.show(game_id)).players.map(it => it.name)
}

test "only the person whose turn it is asks, and their game starts at once with the others" {
  play(() => {
    evening = gathered_match()
    expect evening.ask(evening.quinn, 84) fails e and e.message == "This match isn't being played."
    start_match(evening.quinn, evening.id)
    expect evening.ask(evening.ann, 10) fails e and e.message == "It isn't your turn to ask."

    id = evening.ask(evening.quinn, 84)
    expect evening.ann.send(Server.board.show(id)).stage == :round(1)
    expect seated(evening.ann, id) == ["Ann", "Bo", "Cy"]
    expect evening.ask(evening.quinn, 85) fails e
      and e.message == "A game is under way in this match."
  })
}

test "turns go round in joining order, and the last reveal ends the match" {
  set_time_limit(120s)
  play(() => {
    evening = started_match(2)
    order = evening.names() + evening.names()
    for turn in 0..8 {
      expect evening.askers() == order[turn..min(turn + 2, 8)]
      var others = evening.everyone()
      id = evening.ask(others.remove(turn % 4), 84)
      play_out(id, others.map(person => (person, 80)))
    }

    expect evening.seen_by(evening.cy).stage == :ended
    expect evening.ask(evening.quinn, 84) fails e and e.kind is :forbidden
  })
}

test "calling a game off leaves the turn with its asker, and it has no next question" {
  play(() => {
    evening = started_match()
    mistake = evening.ask(evening.quinn, 48)
    evening.quinn.send(Server.turns.call_off(mistake))
    expect evening.askers() == ["Quinn", "Ann"]

    id = evening.ask(evening.quinn, 84)
    play_out(id, [(evening.ann, 80), (evening.bo, 90), (evening.cy, 84)])
    for ended_id in [mistake, id] {
      expect evening.ann.send(Server.games.ask(ended_id, "How many mugs?", 12)) fails e
        and e.message == "In a match, everyone asks in turn."
    }
  })
}

test "of several questions that are sent at once, one is asked" {
  play(() => {
    evening = started_match()
    asking = Server.match_turns.ask(evening.id, 0, "How many?", 84)
    simulate(only: [], () => {
      replies = tasks.map_index(3, _ => evening.quinn.post_call(asking))
      expect replies.count(it => it.contains("A game is under way")) == 2
      expect evening.ann.send(Server.games.mine()).size == 1
    })
  })
}

test "no code leads to a match's game" {
  play(() => {
    (evening, mal) = (started_match(), joined("Mal"))
    id = evening.ask(evening.quinn, 84)
    for code in [evening.ann.send(Server.board.show(id)).code, id, "", "-"] {
      expect mal.send(Server.lobby.invitation(code)) fails e and e.kind is :not_found
      expect mal.send(Server.lobby.join(code)) fails e and e.kind is :not_found
    }

    expect seated(mal, id) fails e and e.kind is :not_found
  })
}

test "the second Sam keeps his number in every game, including the one that he asks" {
  play(() => {
    evening = gathered_match(names: ["Sam", "Sam", "Bo", "Cy"])
    start_match(evening.quinn, evening.id)
    (first, second) = (evening.quinn, evening.ann)
    expect evening.names() == ["Sam", "Sam (2)", "Bo", "Cy"]
    id = evening.ask(first, 84)
    expect seated(first, id) == ["Sam (2)", "Bo", "Cy"]
    play_out(id, [(second, 80), (evening.bo, 90), (evening.cy, 84)])

    next_id = evening.ask(second, 10)
    expect first.send(Server.board.show(next_id)).quizmaster == "Sam (2)"
    expect seated(first, next_id) == ["Sam", "Bo", "Cy"]
    expect first.send(Server.games.mine()).map(it => it.quizmaster) == ["Sam (2)", "Sam"]
    play_out(next_id, [(first, 8), (evening.bo, 12), (evening.cy, 20)])
    expect first.send(Server.history.mine()).map(it => it.quizmaster) == ["Sam (2)", "Sam"]
  })
}

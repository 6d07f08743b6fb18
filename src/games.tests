import calls { CallError }
import tasks
import test_tabs { css, open_tab }
import server/saved_state
import server/scenarios { anonymous, becomes_true, checkpoint, kill, move_clock, start, stored_rows, wait }
import ./account { join_by_form, joined }
import ./helpers { after_rounds, finished, muted }
import ./lobby
import ./main { play }
import ./moves
import ./turns

with scenarios

test "a newcomer asks a question, and is told what's wrong with an answer" with test_tabs {
  play(() => {
    tab = muted(open_tab("/"))
    join_by_form(tab, "Quinn")
    tab.click("Ask")
    tab.type("Question", "How many steps?")
    tab.type("Answer", "-3")
    tab.click("Seal the answer")
    expect tab.is_visible("Enter a whole number from 0 to 999,999,999,999.")

    tab.type("Answer", "84")
    tab.click("Seal the answer")
    expect tab.texts(css("h1")) == ["How many steps?"]
    expect not tab.is_visible("The wind is 84.")
    tab.click("Show")
    expect tab.is_visible("The wind is 84.")
  })
}

// A code is all that keeps strangers out, so there mustn't be few enough to try.
test "a code has eight letters, each drawn from twenty, and can be typed as it's shown" {
  drawn = List.filled_by(1000, _ => draw_code())
  expect drawn.all(code => code.size == 8 and codes.normalize(codes.with_dash(code)) == code)
  expect Set.of(drawn).size == drawn.size
  for at in 0..8 { expect Set.of(drawn.map(code => code[at])).size == 20 }
}

test "a game isn't listed for a stranger, and a visitor can't ask" {
  play(() => {
    _ = joined("Quinn").send(Server.games.ask(none, "How many steps?", 84))
    expect joined("Mal").send(Server.games.mine()).is_empty()
    expect anonymous().send(Server.games.ask(none, "How many?", 1)) fails e
      and e.kind is :signed_out
  })
}

test "a player asks the next question, and the others join from the results" with test_tabs {
  play(() => {
    party = finished([90, 80, 95])
    (quinn, bo) = (party.open(party.quinn), party.open(party.bo))
    bo.click("Ask the next question")
    bo.click("Give me an idea")
    wait(1s)
    bo.click("Give me an idea")
    bo.type("Answer", "4021")
    bo.click("Seal the answer")
    expect becomes_true(3s, () => quinn.is_visible("How many photos are on my phone?"))
    wait(1s)
    quinn.click("Join the game")
    expect quinn.is_visible("Bo asks") and quinn.texts(css(".player h3")) == ["Quinn You"]
  })
}

test "a game that's over gets one next question, from one of its people" {
  play(() => {
    party = after_rounds(3)
    asking = Server.games.ask(party.id, "How many mugs?", 12)
    expect party.ann.send(asking) fails e and e.message == "That game isn't over yet."
    party.guess([90, 80, 95])
    expect joined("Mal").send(asking) fails e and e.kind is :not_found
    anns_game = party.ann.send(asking)
    expect party.bo.send(asking) fails e and e.message.contains("has just been asked")

    party.ann.send(Server.turns.call_off(anns_game))
    _ = party.bo.send(asking)
  })
}

test "a next question is called off and asked again, and the others are still invited"
    with test_tabs {
  play(() => {
    party = finished([90, 80, 95])
    mistake = party.bo.send(Server.games.ask(party.id, "How many mugs?", 21))
    (quinn, bo) = (party.open(party.quinn), party.open(party.bo))
    bo.visit("/games/{mistake}")
    bo.click("Call off the game")
    bo.click("Call it off")
    wait(1s)
    bo.click("Ask the next question")
    bo.type("Question", "How many mugs, really?")
    bo.type("Answer", "12")
    bo.click("Seal the answer")
    expect becomes_true(3s, () => quinn.is_visible("How many mugs, really?"))
    wait(1s)
    quinn.click("Join the game")
    expect quinn.texts(css("h1")) == ["How many mugs, really?"]
  })
}

// A next question that's called off. `seat` picks who asks it, and at which ended game.
data FalseStart { seat: u8, is_joined: Bool }

test "however often a next question is called off, all its people have the same one" (
  false_starts: [FalseStart; 4],
) {
  set_time_limit(120s)
  play(() => {
    (party, newcomer) = (finished([90, 80, 95]), joined("Di"))
    var seats = (party.players() + [party.quinn]).map(person => (person, party.id))
    for false_start in false_starts {
      (asker, last_id) = copy seats[Int(false_start.seat) % seats.size]
      id = asker.send(Server.games.ask(last_id, "How many mugs?", 12))
      code = copy asker.send(Server.board.show(id)).code
      for (person, ended_id) in seats {
        expect person.send(Server.board.show(ended_id)).next_code == code
        expect person.send(Server.games.ask(ended_id, "How many hats?", 3)) fails e
          and e.message.contains("has just been asked")
      }

      seats.push((asker, id))
      if false_start.is_joined {
        _ = newcomer.send(Server.lobby.join(code))
        seats.push((newcomer, id))
      }

      asker.send(Server.turns.call_off(id))
    }
  })
}

// ## The limit on asking

const too_many =
  "You've asked 100 questions in the last 24 hours, which is the limit. Try again later."

fn set_clock(to: Moment) { move_clock(Duration.from_ms(to.ms() - checkpoint().at)) }

test "an account asks 100 questions in 24 hours, even across a restart" {
  set_time_limit(120s)
  play(() => {
    (quinn, ann) = (joined("Quinn"), joined("Ann"))
    asking = Server.games.ask(none, "How many steps?", 84)
    _ = quinn.send(asking)
    noon = quinn.send(Server.games.mine())[0].asked_at
    set_clock(noon + 1h)
    ids = List.filled_by(99, _ => quinn.send(asking))
    for id in ids[..5] { quinn.send(Server.turns.call_off(id)) }

    set_clock(noon + 24h - 1m)
    expect quinn.send(asking) fails e and e.message == too_many
    kill()
    start([])
    expect quinn.send(asking) fails e and e.message == too_many
    expect quinn.send(Server.games.ask(ids[0], "How many mugs?", 12)) fails e
      and e.message == too_many
    _ = ann.send(asking)

    set_clock(noon + 24h)
    _ = quinn.send(asking)
    expect quinn.send(asking) fails e and e.message == too_many
  })
}

// After a pause, one account asks several questions. If they're next questions, each follows the
// last one that it asked, which it calls off first.
data Burst { pause: u8, asker: u8, size: u8, are_next: Bool }

const pauses: List<Duration> = [1ms, 12h, 24h - 1ms, 24h]
const askers: List<Text> = ["quinn", "quinn2"]

test "a question is refused exactly when its asker has had 100 in 24 hours" (bursts: [Burst; 6]) {
  set_time_limit(120s)
  var db = State {}, now = Moment.epoch() + 48h
  var accepted = List<(Text, Moment, Text)>()
  for burst in bursts {
    now += pauses[Int(burst.pause) % pauses.size]
    asker = askers[Int(burst.asker) % askers.size]
    var tx = saved_state.fake_tx(asker, now)
    for _ in 0..=Int(burst.size) % 110 {
      follows = if burst.are_next { accepted.last_where(it => it.0 == asker)?.2 } else { none }
      if follows is some(id) { _ = db.games.update(id, game => game.stage = :called_off) }

      asking = NewGame { code: draw_code(), follows, question: "How many?", answer: 1 }
      if accepted.count(it => it.0 == asker and now - it.1 < 24h) < 100 {
        accepted.push((asker, now, asking.save(backend.fake_user(asker), edit db, edit tx)))
      } else {
        expect asking.save(backend.fake_user(asker), edit db, edit tx) fails CallError(e)
          and e.message == too_many
      }
    }
  }

  expect db.games.size() == accepted.size
}

test "of 110 questions that are sent at once, exactly 100 are kept" {
  set_time_limit(120s)
  play(() => {
    quinn = joined("Quinn")
    replies = tasks.map_index(
      110,
      max_tasks: 20,
      _ => quinn.post_call(Server.games.ask(none, "How many?", 1)),
    )
    expect replies.count(reply => reply.contains(too_many)) == 10
    expect quinn.send(Server.games.mine()).size == 100
  })
}

test "a question that's over the limit saves nothing, and stays in the form" with test_tabs {
  set_time_limit(120s)
  play(() => {
    quinn = joined("Quinn")
    for _ in 0..100 { _ = quinn.send(Server.games.ask(none, "How many?", 1)) }
    tab = muted(quinn.open_tab("/ask"))
    saved = stored_rows()
    tab.type("Question", "How many steps?")
    tab.type("Answer", "84")
    tab.click("Seal the answer")
    expect tab.is_visible(too_many)
    expect tab.value("Question") == "How many steps?" and tab.value("Answer") == "84"
    expect stored_rows() == saved
  })
}

// ## The first screen

test "the first screen says whose move it is" with test_tabs {
  play(() => {
    party = after_rounds(1)
    party.ann.send(Server.moves.hang(party.id, 2, 60))
    expect party.bo.open_tab("/").texts(css(".badge")) == ["Round 2", "Your move"]
    for person in [party.ann, party.quinn] {
      expect person.open_tab("/").texts(css(".badge")) == ["Round 2"]
    }
  })
}

test "the first screen lists games under way, and then the last three to end" with test_tabs {
  play(() => {
    quinn = joined("Quinn")
    ids = ["A?", "B?", "C?", "D?", "E?", "F?"].map(it => quinn.send(Server.games.ask(none, it, 1)))
    for i in [4, 1, 5, 2] {
      wait(1m)
      quinn.send(Server.turns.call_off(ids[i]))
    }

    expect quinn.open_tab("/").texts(css("h3")) == ["D?", "A?", "C?", "F?", "B?"]
  })
}

test "an invitation is named for a game only if its reader is in that game, and it follows it" {
  play(() => {
    party = finished([90, 80, 95])
    next_id = party.bo.send(Server.games.ask(party.id, "How many mugs?", 12))
    code = copy party.bo.send(Server.board.show(next_id)).code
    expect party.cy.send(Server.lobby.invitation(code, party.id)).host == "Bo"
    expect joined("Mal").send(Server.lobby.invitation(code, party.id)) fails e
      and e.message == "You aren't in this game."
    expect party.bo.send(Server.lobby.invitation(party.code, next_id)) fails e
      and e.message == "That isn't this game's next question."
  })
}

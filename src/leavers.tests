// Going on without people who have left a match, in a game that still seats them.
import tasks
import test_tabs { BrowserTab, css }
import server/scenarios { becomes_true, wait }
import ../share/stage { Stage, rounds }
import ./board
import ./main { play }
import ./match_helpers { Evening, enroll, start_match, started_match }
import ./match_lobby
import ./match_turns
import ./moves
import ./screen_helpers { muted, wait_to_press }
import ./turns

with scenarios

const offer = "Go on without them"
const too_soon = "Only the quizmaster can end a turn on its first day."

// Quinn passes, so Ann's game seats Quinn, Bo and Cy. Returns the game's id too.
fn anns_game() -> (Evening, Text) {
  evening = started_match()
  evening.skip(evening.quinn)
  id = evening.ask(evening.ann, 84)
  (evening, id)
}

fn go_on(tab: BrowserTab) {
  expect becomes_true(3s, () => tab.is_visible(offer))
  wait_to_press()
  tab.click(offer)
  tab.click("Go on")
}

test "a game whose quizmaster and a player have left is played to the end at once" with test_tabs {
  play(() => {
    (evening, id) = anns_game()
    (quinn, cy) = (evening.quinn, evening.cy)
    tabs = [quinn, cy].map(person => muted(person.open_tab("/games/{id}")))
    for name in ["Ann", "Bo"] { evening.drop(quinn, name) }
    for round in rounds {
      quinn.send(Server.moves.hang(id, round, 50))
      wait(3s)
      expect tabs[0].is_visible("Waiting for Bo and Cy.") and not tabs[0].is_visible(offer)
      expect quinn.send(Server.turns.end_early(id, :round(round))) fails e and e.message == too_soon

      cy.send(Server.moves.hang(id, round, 60))
      expect becomes_true(3s, () => tabs.all(tab => tab.is_visible(offer)))
      go_on(tabs[0])
    }

    quinn.send(Server.moves.guess(id, 80))
    cy.send(Server.moves.guess(id, 90))
    go_on(tabs[1])
    expect evening.totals() == [2, 2, 0, 1]
    expect evening.seen_by(cy).stage == :ended and evening.winners() == ["Quinn", "Ann"]
  })
}

test "the offer to go on comes as soon as the last straggler is dropped" with test_tabs {
  play(() => {
    (evening, id) = anns_game()
    for person in [evening.quinn, evening.cy] { person.send(Server.moves.hang(id, 1, 50)) }
    cy = muted(evening.cy.open_tab("/games/{id}"))
    expect cy.is_visible("Waiting for Bo.") and not cy.is_visible(offer)
    evening.drop(evening.quinn, "Bo")
    go_on(cy)
    expect cy.texts(css(".turn h2")) == ["Hang chime 2 of 3"]
  })
}

test "someone who has left may still move, and two who go on at once end one round" {
  play(() => {
    (evening, id) = anns_game()
    (quinn, bo, cy) = (evening.quinn, evening.bo, evening.cy)
    evening.drop(bo, "Bo")
    for person in [quinn, cy, bo] { person.send(Server.moves.hang(id, 1, 50)) }
    for person in [quinn, cy] { person.send(Server.moves.hang(id, 2, 60)) }
    simulate(only: [], () => {
      replies =
        tasks.map_index(2, i => [quinn, cy][i].post_call(Server.turns.end_early(id, :round(2))))
      expect replies.count(it => it.contains("That turn isn't being played any more.")) == 1
      board = bo.send(Server.board.show(id))
      expect board.stage == :round(3) and not board.players.any(it => it.has_moved)

      for person in [quinn, cy] { person.send(Server.moves.hang(id, 3, 70)) }
      expect bo.send(Server.turns.end_early(id, :round(3))) fails e
        and e.message == "Take your own turn first."
      bo.send(Server.moves.hang(id, 3, 70))
      expect bo.send(Server.board.show(id)).stage == Stage.guessing
    })
  })
}

test "a member who remains has a day from the question, even if they've left another match" {
  play(() => {
    evening = started_match()
    (quinn, bo, cy) = (evening.quinn, evening.bo, evening.cy)
    other_id = bo.send(Server.match_lobby.open(1))
    enroll(bo, other_id, [quinn, cy])
    start_match(bo, other_id)
    bo.send(Server.match_turns.drop(other_id, evening.id_of("Bo")))

    evening.skip(quinn)
    wait(1h)
    id = evening.ask(evening.ann, 84)
    for person in [quinn, cy] { person.send(Server.moves.hang(id, 1, 50)) }
    ending = Server.turns.end_early(id, :round(1))
    wait(24h - 1m)
    for person in [quinn, cy] {
      expect not person.send(Server.board.show(id)).may_end_turn
      expect person.send(ending) fails e and e.message == too_soon
    }

    wait(1m)
    for person in [quinn, cy] { expect person.send(Server.board.show(id)).may_end_turn }
    cy.send(ending)
  })
}

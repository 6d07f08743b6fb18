import tasks
import test_tabs { css }
import server/scenarios { TestClient, becomes_true, wait }
import ../share/codes
import ./account { joined }
import ./games
import ./helpers { after_rounds, finished, gathered, muted }
import ./lobby
import ./main { play }
import ./moves
import ./board

with scenarios

const no_game = "No game has that code. Check it with your quizmaster."
const must_wait = "You've tried too many wrong codes. Wait five minutes, and try again."

// The calls that take a code.
type Way = looking | joining

// Returns why it was refused, or "" if it wasn't.
fn send_code(person: TestClient, way: Way, code: Str) -> Text {
  match way {
    :looking => _ = person.send(Server.lobby.invitation(code)) catch e { return e.message }
    :joining => _ = person.send(Server.lobby.join(code)) catch e { return e.message }
  }

  ""
}

test "someone who guesses at codes has to wait, while they and everyone else play on" {
  set_time_limit(120s)
  play(() => {
    (party, di) = (after_rounds(0), joined("Di"))
    id = di.send(Server.games.ask(none, "How many mugs?", 12))
    code = copy di.send(Server.board.show(id)).code
    for i in 0..10 {
      expect send_code(party.ann, Way.all[i % 2], "OOPS") == no_game
    }

    expect party.ann.send(Server.lobby.join(code)) == id

    guesses = List.filled_by(1000, i => send_code(party.cy, Way.all[i % 2], made_up_code(i)))
    expect guesses == List.filled(60, Text(no_game)) + List.filled(940, Text(must_wait))
    for way in Way.all { expect send_code(party.cy, way, code) == must_wait }
    expect party.cy.post_call(Server.lobby.join(code)).body
      == party.cy.post_call(Server.lobby.join("OOPS")).body

    party.cy.send(Server.moves.hang(party.id, 1, 50))
    for way in Way.all { expect send_code(party.cy, way, party.code) == "" }
    expect party.bo.send(Server.lobby.join(code)) == id
    wait(5m)
    expect party.cy.send(Server.lobby.join(code)) == id
  })
}

// Each is different, and has vowels, so no game has it.
fn made_up_code(n: Int) -> Text {
  var code = "AEIOU"
  for digit in n.zero_pad(3).bytes { code.push_char(Char(codes.letters[Int(digit - '0')])) }
  code
}

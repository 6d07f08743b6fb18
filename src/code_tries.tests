import tasks
import test_tabs
import server/scenarios { TestClient, becomes_true, wait }
import ./account { joined }
import ./games
import ./helpers { after_rounds, code_of, finished, gathered }
import ./lobby
import ./main { play }
import ./match_helpers { gathered_match, start_match }
import ./match_lobby
import ./moves
import ./scoreboard
import ./screen_helpers { muted }

with scenarios

const no_game = "No game has that code. Check it with your quizmaster."
const must_wait = "You've tried too many wrong codes. Wait five minutes, and try again."

// The calls that take a code.
type Way = looking | joining

// Returns why it was refused, or "" if it wasn't.
fn send_code(person: TestClient, way: Way, code: Str) -> Text {
  match way {
    :looking => _ = person.send(Server.lobby.invitation(code)) catch e { return e.message }
    :joining => _ = person.send(Server.lobby.join(code)) catch e { return e.message }
  }

  ""
}

// A code is all that keeps strangers out, so there mustn't be few enough to try.
test "a code has eight letters, each drawn from twenty, and can be typed as it's shown" {
  drawn = List.filled_by(1000, _ => codes.draw())
  expect drawn.all(code => code.size == 8 and codes.normalize(codes.with_dash(code)) == code)
  expect Set.of(drawn).size == drawn.size
  for at in 0..8 { expect Set.of(drawn.map(code => code[at])).size == 20 }
}

test "someone who guesses at codes has to wait, while they and everyone else play on" {
  set_time_limit(120s)
  play(() => {
    (party, di) = (after_rounds(0), joined("Di"))
    id = di.send(Server.games.ask(none, "How many mugs?", 12))
    code = code_of(di, id)
    for i in 0..10 {
      expect send_code(party.ann, Way.all[i % 2], "OOPS") == no_game
    }

    expect party.ann.send(Server.lobby.join(code)) == id

    guesses = List.filled_by(1000, i => send_code(party.cy, Way.all[i % 2], made_up_code(i)))
    expect guesses == List.filled(60, Text(no_game)) + List.filled(940, Text(must_wait))
    for way in Way.all { expect send_code(party.cy, way, code) == must_wait }
    expect party.cy.post_call(Server.lobby.join(code)).body
      == party.cy.post_call(Server.lobby.join("OOPS")).body

    party.cy.send(Server.moves.hang(party.id, 1, 50))
    for way in Way.all { expect send_code(party.cy, way, party.code) == "" }
    expect party.bo.send(Server.lobby.join(code)) == id
    wait(5m)
    expect party.cy.send(Server.lobby.join(code)) == id
  })
}

// After a pause of none or three minutes, someone sends one kind of code several times.
data Burst { has_paused: Bool, is_by_mal: Bool, way: Way, kind: CodeKind, size: u8 }

// Ann is in the game whose code is right, and Mal is a stranger to it.
type CodeKind = right | same_mistake | guesses

test "a try is answered exactly when it's of one's own game, or one has guesses left" (
  bursts: [Burst; 8],
) {
  set_time_limit(5m)
  play(() => {
    (party, mal) = (after_rounds(0), joined("Mal"))
    var minute = 0, wrong_answers = List<(Bool, Int)>()
    for burst in bursts {
      if burst.has_paused {
        wait(3m)
        minute += 3
      }

      person = if burst.is_by_mal { mal } else { party.ann }
      for i in 0..=Int(burst.size) % 70 {
        code = match burst.kind {
          :right => party.code
          :same_mistake => "OOPS"
          :guesses => made_up_code(i)
        }

        reply = send_code(person, burst.way, code)
        recent = wrong_answers.count(it => it.0 == burst.is_by_mal and minute - it.1 < 5)
        if burst.kind is :right and not burst.is_by_mal {
          expect reply == ""
        } else if recent >= 60 {
          expect reply == must_wait
        } else if burst.kind is :right {
          expect reply
            == if burst.way is :looking { "" } else { "It's too late to join this game." }
        } else {
          expect reply == no_game
          wrong_answers.push((burst.is_by_mal, minute))
        }
      }
    }
  })
}

test "guesses that are sent at once get no more answers" {
  set_time_limit(120s)
  play(() => {
    mal = joined("Mal")
    replies =
      tasks.map_index(200, max_tasks: 20, i => send_code(mal, Way.all[i % 2], made_up_code(i)))
    expect replies.count(it => it == no_game) == 60 and replies.count(it => it == must_wait) == 140
  })
}

test "a match's code is under the same limit, and one's own match plays on" {
  set_time_limit(120s)
  play(() => {
    (evening, di) = (gathered_match(), joined("Di"))
    other_code = copy di.send(Server.scoreboard.show(di.send(Server.match_lobby.open(1)))).code
    for i in 0..60 {
      expect evening.cy.send(Server.match_lobby.join(made_up_code(i))) fails e
        and e.message == no_game
    }

    for way in Way.all { expect send_code(evening.cy, way, other_code) == must_wait }
    expect evening.cy.post_call(Server.lobby.invitation(other_code)).body
      == evening.cy.post_call(Server.lobby.invitation("OOPS")).body
    expect evening.cy.post_call(Server.match_lobby.join(other_code)).body
      == evening.cy.post_call(Server.match_lobby.join("OOPS")).body
    expect evening.cy.send(Server.lobby.invitation(evening.code)).admission == :inside(evening.id)
    start_match(evening.quinn, evening.id)
    _ = evening.play_quinns_game()
    expect evening.totals() == [3, 2, 1, 3]
  })
}

// ## Through the page

test "ten mistyped codes and links, and minutes at an invitation, don't meet the limit"
    with test_tabs {
  set_time_limit(120s)
  play(() => {
    (party, di) = (gathered(), joined("Di"))
    (lost, waiting) = (muted(di.open_tab("/")), di.open_tab("/join/{party.code}"))
    for i in 0..10 {
      lost.visit("/")
      lost.type("Game code", made_up_code(i))
      lost.click("Find the game")
      expect lost.is_visible(no_game)
      lost.visit("/join/{made_up_code(i)}")
      expect lost.is_visible(no_game)
    }

    // Both tabs stay open while others save changes.
    for _ in 0..70 {
      _ = party.quinn.send(Server.games.ask(none, "How many mugs?", 12))
      wait(2s)
    }

    waiting.click("Join the game")
    expect waiting.address() == "/games/{party.id}"
  })
}

test "each screen that takes a code says to wait, and the next question comes back" with test_tabs {
  set_time_limit(120s)
  play(() => {
    party = finished([90, 80, 95])
    _ = party.bo.send(Server.games.ask(party.id, "How many mugs?", 12))
    code = copy party.seen_by(party.cy).next_code else panic("it was just asked")
    for i in 0..60 {
      expect send_code(party.cy, :looking, made_up_code(i)) == no_game
    }

    tab = muted(party.cy.open_tab("/"))
    tab.type("Game code", code)
    tab.click("Find the game")
    expect tab.is_visible(must_wait) and tab.value("Game code") == code
    tab.visit("/join/{code}")
    expect tab.is_visible(must_wait)
    tab.visit("/games/{party.id}")
    expect tab.is_visible("Bo wins, off by 4.")
    expect tab.is_visible("The next question has been asked. {must_wait}")

    expect becomes_true(6m, () => tab.is_visible("Join the game"))
  })
}

// Each is different, and has vowels, so no game has it.
fn made_up_code(n: Int) -> Text {
  var code = "AEIOU"
  for digit in n.zero_pad(3).bytes { code.push_char(Char(codes.letters[Int(digit - '0')])) }
  code
}

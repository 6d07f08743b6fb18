import test_tabs { BrowserTab, css }
import server/scenarios { becomes_true, move_clock, wait }
import ../share/game { Number }
import ../share/stage { rounds }
import ./account { joined_as }
import ./helpers { finished, gathered, muted, start_game }
import ./main { play }
import ./match_helpers { gathered_match, play_out, start_match, started_match }
import ./games
import ./match_lobby
import ./match_turns
import ./board
import ./lobby

with scenarios

// As in "1st Quinn 3".
fn standings(tab: BrowserTab) -> List<Text> {
  totals = tab.texts(css(".standings .total"))
  names = tab.texts(css(".standings .member"))
  List.filled_by(names.size, i => "{names[i]} {totals[i]}")
}

test "the match's screen has the standings, each game's points, who asks, and the winners"
    with test_tabs {
  play(() => {
    evening = started_match()
    cy = evening.open(evening.cy)
    expect cy.is_visible("It's Quinn's turn to ask.") and cy.is_visible("Next to ask: Ann")
    expect cy.is_visible("No points yet. They're scored at each reveal.")
    for label in ["Ask your question", "Skip", "Drop Bo", "End the match"] {
      expect not cy.is_visible(label)
    }

    _ = (evening.play_quinns_game(), evening.play_anns_game(), evening.play_bos_game())
    expect becomes_true(3s, () => cy.is_visible("It's your turn to ask."))
    expect cy.texts(css(".scores")).map(it => it.replace("\u{a0}", " ")) == [
      "Quinn (asked) 3, Ann 2, Bo 1, Cy 3",
      "Ann (asked) 3, Quinn 3, Bo 3, Cy 1",
      "Bo (asked) 2, Quinn 1, Ann 2, Cy 0",
    ]

    cy.click("Pass")
    cy.click("Pass my turn")
    expect cy.is_visible("Quinn and Ann share the win, on 7 points.")
    expect standings(cy) == ["1st Quinn 7", "1st Ann 7", "3rd Bo 6", "4th Cy You 4"]
    wait(1s)
    cy.click("How many mugs?")
    expect cy.is_visible("Quinn and Bo share the win, off by 2.")
  })
}

test "a member asks in their turn, unless they've had 100 questions, and then keeps the turn"
    with test_tabs {
  set_time_limit(120s)
  play(() => {
    evening = started_match()
    for _ in 0..100 { _ = evening.ann.send(Server.games.ask(none, "How many?", 1)) }
    expect evening.ann.send(Server.match_lobby.open(1)) fails e and e.kind is :forbidden
    evening.skip(evening.quinn)
    ann = evening.open(evening.ann)
    ann.click("Ask your question")
    ann.type("Question", "How many mugs?")
    ann.type("Answer", "10")
    ann.click("Seal the answer")
    expect ann.has_text(css("form"), "You've asked 100 questions in the last 24 hours")
    expect ann.value("Question") == "How many mugs?" and ann.value("Answer") == "10"
    expect evening.askers() == ["Ann", "Bo"]

    move_clock(24h)
    wait(1s)
    ann.click("Seal the answer")
    expect ann.texts(css("h1")) == ["How many mugs?"]
    expect ann.is_visible("Waiting for Quinn, Bo and Cy.")
  })
}

test "a Skip that's confirmed after the turn has moved on costs nobody theirs" with test_tabs {
  play(() => {
    evening = started_match()
    evening.skip(evening.quinn)
    wait(24h)
    (quinn, cy) = (evening.open(evening.quinn), evening.open(evening.cy))
    for tab in [quinn, cy] { tab.click("Skip") }
    cy.click("Skip the turn")
    wait(5s)
    expect quinn.is_visible("Skip Ann's turn to ask?")
    quinn.click("Skip the turn")
    expect quinn.has_text(css("body"), "That turn to ask is already over.")
    expect evening.askers() == ["Bo", "Cy"]
  })
}

test "the host drops out, and the next drops a member, which ends the match" with test_tabs {
  play(() => {
    evening = started_match()
    _ = evening.play_quinns_game()
    quinn = evening.open(evening.quinn)
    quinn.click("Drop out")
    quinn.click("Leave for good")
    expect quinn.is_visible("You've left this match.") and quinn.is_visible("Ann hosts")
    expect not quinn.is_visible("Leaving and ending")

    ann = evening.open(evening.ann)
    ann.click("Drop Bo")
    ann.click("Drop them")
    expect ann.is_visible("Quinn and Cy share the win, on 3 points.")
    expect standings(ann) == ["1st Quinn Left 3", "1st Cy 3", "3rd Ann You 2", "4th Bo Left 1"]
  })
}

test "the host ends a match before any reveal, and nobody wins" with test_tabs {
  play(() => {
    evening = started_match()
    quinn = evening.open(evening.quinn)
    quinn.click("End the match")
    quinn.click("End it")
    expect quinn.is_visible("No game was finished, so nobody wins.")
  })
}

// ## The points in a game's results

fn results(tab: BrowserTab) -> Text { tab.texts(css(".outcome td")).join(", ") }

test "a game's results have each guess's points, and keep them after later games" with test_tabs {
  play(() => {
    evening = started_match()
    tab = muted(evening.bo.open_tab("/games/{evening.play_quinns_game()}"))
    expected = "1st Cy, 84 Exact, 3, 2nd Ann, 80 4 under, 2, 3rd Bo, 90 6 over, 1"
    expect tab.texts(css(".outcome th")) == ["Player", "Guess", "Points"]
    expect results(tab) == expected

    (tied, missed) = (evening.play_anns_game(), evening.play_bos_game())
    tab.reload()
    expect results(tab) == expected
    tab.visit("/games/{tied}")
    expect results(tab) == "1st Quinn, 8 2 under, 3, 1st Bo, 12 2 over, 3, 3rd Cy, 20 10 over, 1"
    tab.visit("/games/{missed}")
    expect results(tab) == "1st Ann, 499 1 under, 2, 2nd Quinn, 100 400 under, 1"
  })
}

test "the results of a game that's not in a match have no points" with test_tabs {
  play(() => {
    party = finished([80, 90, 84])
    tab = party.open(party.bo)
    expect tab.texts(css("th")) == ["Player", "Guess", "Off by"]
    expect not tab.screen().lower_ascii().contains("point") and tab.count(css(".points")) == 0
  })
}

test "a game's points can be read on a phone, beside any name and guess" with test_tabs {
  set_time_limit(120s)
  (name, far) = each(("Bo", 90), ("Alexandra", 999_999_999), ("W".repeat(100), 999_999_999_999))
  play(() => {
    evening = gathered_match(1, ["Quinn", "Ann", name, "Cy"])
    start_match(evening.quinn, evening.id)
    id = evening.ask(evening.quinn, 84)
    play_out(id, [(evening.ann, 80), (evening.bo, far), (evening.cy, 84)])
    tab = muted(evening.ann.open_tab("/games/{id}"))
    tab.resize(390, 800)
    expect tab.texts(css(".points")) == ["3", "2", "1"] and fits_the_phone(tab)

    // A table that's too wide scrolls inside its card, without widening the page.
    expect not tab.overflows_horizontally(css(".outcome .card div"))
  })
}

test "outside a match, a far guess and its miss can be read on a phone" with test_tabs {
  set_time_limit(120s)
  (name, far) = (each("Bo", "W".repeat(100)), each(8_000_000, 999_999_999_999))
  play(() => {
    party = gathered(["Quinn", "Ann", name, "Cy"])
    start_game(party.quinn, party.id)
    for round in rounds { party.play_round(round) }
    party.guess([80, far, 90])
    tab = party.open(party.ann)
    tab.resize(390, 800)
    expect results(tab).replace(", ", " ")
      == "1st Ann 80 4 under 2nd Cy 90 6 over 3rd {name} {far.with_commas()} {(far - 84).with_commas()} over"
    expect not tab.screen().lower_ascii().contains("point")
    expect fits_the_phone(tab) and not tab.overflows_horizontally(css(".outcome .card div"))
  })
}

test "no result is cut off, in a match or out of one, for any length of number or width of screen"
    with test_tabs {
  set_time_limit(5m)
  (is_in_match, digits) = (each(false, true), each(2, 6, 9, 12))
  answer: Number = Int(10).pow(digits) - 1
  play(() => {
    evening = gathered_match(1, ["Quinn", "Ann", "W".repeat(100), "Cy"])
    id = if is_in_match {
      start_match(evening.quinn, evening.id)
      evening.ask(evening.quinn, answer)
    } else {
      game_id = evening.quinn.send(Server.games.ask(none, "How many?", answer))
      code = copy evening.quinn.send(Server.board.show(game_id)).code
      for person in evening.everyone() { _ = person.send(Server.lobby.join(code)) }
      start_game(evening.quinn, game_id)
      game_id
    }

    // One has the longest guess, and another the longest miss.
    play_out(id, [(evening.ann, answer), (evening.bo, 0), (evening.cy, answer - 1)])
    tab = muted(evening.ann.open_tab("/games/{id}"))
    for width in [360, 390, 480, 540, 600, 900, 1024, 1100, 1280] {
      tab.resize(width, 800)
      expect results(tab).replace(", ", " ").contains("W 0 {answer.with_commas()} under")
      expect not tab.overflows_horizontally(css("html, .outcome .card :is(div, td, th)"))
    }
  })
}

// ## From one game to the next

test "a game's results have the standings, and lead on in one press" with test_tabs {
  play(() => {
    evening = started_match()
    id = evening.ask(evening.quinn, 84)
    (ann, bo) =
      (muted(evening.ann.open_tab("/games/{id}")), muted(evening.bo.open_tab("/games/{id}")))
    play_out(id, [(evening.ann, 80), (evening.bo, 90), (evening.cy, 84)])
    expect becomes_true(5s, () => ann.is_visible("It's your turn to ask."))
    expect becomes_true(5s, () => bo.is_visible("It's Ann's turn to ask."))
    expect standings(bo) == ["1st Quinn 3", "1st Cy 3", "3rd Ann 2", "4th Bo You 1"]
    expect not ann.is_visible("Ask the next question") and not bo.is_visible("Ask your question")

    ann.click("Ask your question")
    ann.type("Question", "How many mugs?")
    ann.type("Answer", "10")
    ann.click("Seal the answer")
    expect becomes_true(3s, () => bo.is_visible("Ann's game is under way."))
    wait(1s)
    bo.click("Go to the game")
    expect bo.texts(css("h1")) == ["How many mugs?"] and bo.is_visible("Hang chime 1 of 3")
    wait(1s)
    bo.click("a match")
    expect bo.address() == "/matches/{evening.id}"
  })
}

test "a game that's called off leads its asker back to ask again" with test_tabs {
  play(() => {
    evening = started_match()
    quinn = muted(evening.quinn.open_tab("/games/{evening.ask(evening.quinn, 48)}"))
    quinn.click("Call off the game")
    quinn.click("Call it off")
    wait(1s)
    quinn.click("Ask your question")
    expect quinn.address() == "/matches/{evening.id}/ask"
  })
}

test "someone who has left sees the standings move, and nothing else of later games"
    with test_tabs {
  play(() => {
    evening = started_match()
    quinn = muted(evening.quinn.open_tab("/games/{evening.play_quinns_game()}"))
    evening.drop(evening.quinn, "Quinn")
    id = evening.ask(evening.ann, 10, "How many mugs?")
    wait(3s)
    expect quinn.is_visible("You've left this match.") and not quinn.is_visible("Go to the game")
    play_out(id, [(evening.bo, 12), (evening.cy, 20)])
    wait(3s)
    expect standings(quinn) == ["1st Ann 4", "1st Cy 4", "3rd Quinn You Left 3", "3rd Bo 3"]
    evening.ann.send(Server.match_turns.end(evening.id))
    expect becomes_true(3s, () => quinn.is_visible("The match is over."))
    expect quinn.is_visible("Ann and Cy share the win, on 4 points.")
    quinn.click("Go to the match")
    expect quinn.is_visible("Games that were asked after you left aren't listed.")
    expect quinn.texts(css(".scored a")) == ["How many steps?"]
    expect not quinn.received_text().contains("mugs") and not quinn.received_text().contains(id)
  })
}

test "eleven members' standings can be read on a phone, after three questions each" with test_tabs {
  set_time_limit(5m)
  name = each("Christopher Featherstonehaugh", "W".repeat(100))
  play(() => {
    evening = gathered_match(3, [name, name, "Bo", name])
    friends = List.filled_by(7, i => joined_as("friend{i}", name))
    for friend in friends { _ = friend.send(Server.match_lobby.join(evening.code)) }
    tab = evening.open(evening.quinn)
    tab.resize(390, 800)
    expect fits_the_phone(tab)

    tab.visit("/history")
    start_match(evening.quinn, evening.id)
    var last_id = ""
    for turn in 0..33 {
      var others = evening.everyone() + friends
      last_id = evening.ask(others.remove(turn % 11), 0, "W".repeat(200))
      play_out(last_id, List.filled_by(10, seat => (others[seat], seat)))
      if turn == 1 {
        tab.visit("/matches/{evening.id}")
        expect fits_the_phone(tab)
        tab.visit("/history")
      }
    }

    // Member n scores 10 for asking, 11 - n in each earlier member's game, and 10 - n in the rest.
    for address in ["/matches/{evening.id}", "/games/{last_id}"] {
      tab.visit(address)
      expect becomes_true(3s, () => tab.count(css(".standings .total")) == 11)
      expect tab.texts(css(".standings .total"))
        == ["330", "303", "276", "249", "222", "195", "168", "141", "114", "87", "60"]
      expect fits_the_phone(tab)
    }

    expect tab.texts(css(".points")) == List.filled_by(10, seat => Text("{10 - seat}"))

    tab.visit("/history")
    expect not tab.overflows_horizontally(css("html"))
    expect not tab.overflows_horizontally(css(".past-matches td"))
  })
}

fn fits_the_phone(tab: BrowserTab) -> Bool {
  boxes = tab.bounding_boxes(css("main :is(.name, .badge, .total, button, a, strong)"))
  not tab.overflows_horizontally(css("html"))
    and not tab.overflows_horizontally(css("main :is(h2, p, td, .name, .card)"))
    and boxes.all(box => box.x >= 0.0 and box.x + box.width <= 390.0)
}

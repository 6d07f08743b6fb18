import test_tabs { BrowserTab, css }
import server/scenarios { becomes_true, wait }
import ./games
import ./helpers { play_out }
import ./main { play }
import ./match_helpers { started_match }
import ./match_turns
import ./screen_helpers { muted, wait_to_press }

with scenarios

// As in "1st Quinn 3".
fn standings(tab: BrowserTab) -> List<Text> {
  totals = tab.texts(css(".standings .total"))
  names = tab.texts(css(".standings .member"))
  List.filled_by(names.size, i => "{names[i]} {totals[i]}")
}

test "the match's screen has the standings, each game's points, who asks, and the winners"
    with test_tabs {
  play(() => {
    evening = started_match()
    cy = evening.open(evening.cy)
    expect cy.is_visible("It's Quinn's turn to ask.") and cy.is_visible("Next to ask: Ann")
    expect cy.is_visible("No points yet. They're scored at each reveal.")
    for label in ["Ask your question", "Skip", "Drop Bo", "End the match"] {
      expect not cy.is_visible(label)
    }

    _ = (evening.play_quinns_game(), evening.play_anns_game(), evening.play_bos_game())
    expect becomes_true(3s, () => cy.is_visible("It's your turn to ask."))
    expect cy.texts(css(".scores")).map(it => it.replace("\u{a0}", " ")) == [
      "Quinn (asked) 3, Ann 2, Bo 1, Cy 3",
      "Ann (asked) 3, Quinn 3, Bo 3, Cy 1",
      "Bo (asked) 2, Quinn 1, Ann 2, Cy 0",
    ]

    cy.click("Pass")
    cy.click("Pass my turn")
    expect cy.is_visible("Quinn and Ann share the win, on 7 points.")
    expect standings(cy) == ["1st Quinn 7", "1st Ann 7", "3rd Bo 6", "4th Cy You 4"]
    wait_to_press()
    cy.click("How many mugs?")
    expect cy.is_visible("Quinn and Bo share the win, off by 2.")
  })
}

test "a Skip that's confirmed after the turn has moved on costs nobody theirs" with test_tabs {
  play(() => {
    evening = started_match()
    evening.skip(evening.quinn)
    wait(24h)
    (quinn, cy) = (evening.open(evening.quinn), evening.open(evening.cy))
    for tab in [quinn, cy] { tab.click("Skip") }
    cy.click("Skip the turn")
    wait(5s)
    expect quinn.is_visible("Skip Ann's turn to ask?")
    quinn.click("Skip the turn")
    expect quinn.has_text(css("body"), "That turn to ask is already over.")
    expect evening.askers() == ["Bo", "Cy"]
  })
}

test "someone who is skipped while they type keeps their form, and can't ask" with test_tabs {
  play(() => {
    evening = started_match()
    evening.skip(evening.quinn)
    ann = evening.open(evening.ann)
    ann.click("Ask your question")
    ann.type("Question", "How many mugs?")
    ann.type("Answer", "10")
    evening.skip(evening.quinn)
    expect becomes_true(3s, () => ann.is_visible("It isn't your turn to ask in the match."))
    expect ann.value("Question") == "How many mugs?" and ann.value("Answer") == "10"

    wait_to_press()
    ann.click("Seal the answer")
    expect ann.has_text(css("form"), "It isn't your turn to ask.")
    expect evening.ann.send(Server.games.mine()).is_empty() and evening.askers() == ["Bo", "Cy"]
  })
}

test "the host drops out, and the next drops a member, which ends the match" with test_tabs {
  play(() => {
    evening = started_match()
    _ = evening.play_quinns_game()
    quinn = evening.open(evening.quinn)
    quinn.click("Drop out")
    quinn.click("Leave for good")
    expect quinn.is_visible("You've left this match.") and quinn.is_visible("Ann hosts")
    expect not quinn.is_visible("Leaving and ending")

    ann = evening.open(evening.ann)
    ann.click("Drop Bo")
    ann.click("Drop them")
    expect ann.is_visible("Quinn and Cy share the win, on 3 points.")
    expect standings(ann) == ["1st Quinn Left 3", "1st Cy 3", "3rd Ann You 2", "4th Bo Left 1"]
  })
}

test "the host ends a match before any reveal, and nobody wins" with test_tabs {
  play(() => {
    evening = started_match()
    quinn = evening.open(evening.quinn)
    quinn.click("End the match")
    quinn.click("End it")
    expect quinn.is_visible("No game was finished, so nobody wins.")
  })
}

// ## From one game to the next

test "a game's results have the standings, and lead on in one press" with test_tabs {
  play(() => {
    evening = started_match()
    id = evening.ask(evening.quinn, 84)
    (ann, bo) =
      (muted(evening.ann.open_tab("/games/{id}")), muted(evening.bo.open_tab("/games/{id}")))
    play_out(id, [(evening.ann, 80), (evening.bo, 90), (evening.cy, 84)])
    expect becomes_true(5s, () => ann.is_visible("It's your turn to ask."))
    expect becomes_true(5s, () => bo.is_visible("It's Ann's turn to ask."))
    expect standings(bo) == ["1st Quinn 3", "1st Cy 3", "3rd Ann 2", "4th Bo You 1"]
    expect not ann.is_visible("Ask the next question") and not bo.is_visible("Ask your question")

    ann.click("Ask your question")
    ann.type("Question", "How many mugs?")
    ann.type("Answer", "10")
    ann.click("Seal the answer")
    expect becomes_true(3s, () => bo.is_visible("Ann's game is under way."))
    wait_to_press()
    bo.click("Go to the game")
    expect bo.texts(css("h1")) == ["How many mugs?"] and bo.is_visible("Hang chime 1 of 3")
    wait_to_press()
    bo.click("a match")
    expect bo.address() == "/matches/{evening.id}"
  })
}

test "a game that's called off leads its asker back to ask again" with test_tabs {
  play(() => {
    evening = started_match()
    quinn = muted(evening.quinn.open_tab("/games/{evening.ask(evening.quinn, 48)}"))
    quinn.click("Call off the game")
    quinn.click("Call it off")
    wait_to_press()
    quinn.click("Ask your question")
    expect quinn.address() == "/matches/{evening.id}/ask"
  })
}

test "someone who has left sees the standings move, and nothing else of later games"
    with test_tabs {
  play(() => {
    evening = started_match()
    quinn = muted(evening.quinn.open_tab("/games/{evening.play_quinns_game()}"))
    evening.drop(evening.quinn, "Quinn")
    id = evening.ask(evening.ann, 10, "How many mugs?")
    wait(3s)
    expect quinn.is_visible("You've left this match.") and not quinn.is_visible("Go to the game")
    play_out(id, [(evening.bo, 12), (evening.cy, 20)])
    wait(3s)
    expect standings(quinn) == ["1st Ann 4", "1st Cy 4", "3rd Quinn You Left 3", "3rd Bo 3"]
    evening.ann.send(Server.match_turns.end(evening.id))
    expect becomes_true(3s, () => quinn.is_visible("The match is over."))
    expect quinn.is_visible("Ann and Cy share the win, on 4 points.")
    quinn.click("Go to the match")
    expect quinn.is_visible("Games that were asked after you left aren't listed.")
    expect quinn.texts(css(".scored a")) == ["How many steps?"]
    expect not quinn.received_text().contains("mugs") and not quinn.received_text().contains(id)
  })
}

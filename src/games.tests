import test_tabs { css, open_tab }
import server/scenarios { anonymous, wait }
import ./account { join_by_form, joined }
import ./helpers { after_rounds }
import ./main { play }
import ./moves
import ./screen_helpers { muted }
import ./turns

with scenarios

test "a newcomer asks a question, and is told what's wrong with an answer" with test_tabs {
  play(() => {
    tab = muted(open_tab("/"))
    join_by_form(tab, "Quinn")
    tab.click("Ask")
    tab.type("Question", "How many steps?")
    tab.type("Answer", "-3")
    tab.click("Seal the answer")
    expect tab.is_visible("Enter a whole number from 0 to 999,999,999,999.")

    tab.type("Answer", "84")
    tab.click("Seal the answer")
    expect tab.texts(css("h1")) == ["How many steps?"]
    expect not tab.is_visible("The wind is 84.")
    tab.click("Show")
    expect tab.is_visible("The wind is 84.")
  })
}

test "a question of 201 letters stays in the form, and one of 200 is asked" with test_tabs {
  play(() => {
    quinn = joined("Quinn")
    tab = muted(quinn.open_tab("/ask"))
    tab.type("Question", "a".repeat(201))
    tab.type("Answer", "84")
    tab.click("Seal the answer")
    expect tab.is_visible("Ask a question of up to 200 characters.")
    expect tab.value("Question") == "a".repeat(201) and quinn.send(Server.games.mine()).is_empty()

    tab.type("Question", "a".repeat(200))
    tab.click("Seal the answer")
    expect quinn.send(Server.games.mine()).map(it => it.question) == ["a".repeat(200)]
  })
}

test "a game isn't listed for a stranger, and a visitor can't ask" {
  play(() => {
    _ = joined("Quinn").send(Server.games.ask(none, "How many steps?", 84))
    expect joined("Mal").send(Server.games.mine()).is_empty()
    expect anonymous().send(Server.games.ask(none, "How many?", 1)) fails e
      and e.kind is :signed_out
  })
}

// ## The first screen

test "the first screen says whose move it is" with test_tabs {
  play(() => {
    party = after_rounds(1)
    party.ann.send(Server.moves.hang(party.id, 2, 60))
    expect party.bo.open_tab("/").texts(css(".badge")) == ["Round 2", "Your move"]
    for person in [party.ann, party.quinn] {
      expect person.open_tab("/").texts(css(".badge")) == ["Round 2"]
    }
  })
}

test "the first screen lists games under way, and then the last three to end" with test_tabs {
  play(() => {
    quinn = joined("Quinn")
    ids = ["A?", "B?", "C?", "D?", "E?", "F?"].map(it => quinn.send(Server.games.ask(none, it, 1)))
    for i in [4, 1, 5, 2] {
      wait(1m)
      quinn.send(Server.turns.call_off(ids[i]))
    }

    expect quinn.open_tab("/").texts(css("h3")) == ["D?", "A?", "C?", "F?", "B?"]
  })
}

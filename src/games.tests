import test_tabs { css, open_tab }
import server/scenarios { anonymous }
import ./account { join_by_form, joined }
import ./main { play }

with scenarios

test "a newcomer asks a question, and is told what's wrong with an answer" with test_tabs {
  play(() => {
    tab = open_tab("/")
    join_by_form(tab, "Quinn")
    tab.click("Ask")
    tab.type("Question", "How many steps?")
    tab.type("Answer", "-3")
    tab.click("Seal the answer")
    expect tab.is_visible("Enter a whole number from 0 to 999,999,999,999.")

    tab.type("Answer", "84")
    tab.click("Seal the answer")
    expect tab.texts(css("h1")) == ["How many steps?"]
    expect not tab.is_visible("The wind is 84.")
    tab.click("Show")
    expect tab.is_visible("The wind is 84.")
  })
}

test "a game isn't listed for a stranger, and a visitor can't ask" {
  play(() => {
    _ = joined("Quinn").send(Server.games.ask("How many steps?", 84))
    expect joined("Mal").send(Server.games.mine()).is_empty()
    expect anonymous().send(Server.games.ask("How many?", 1)) fails e and e.kind is :signed_out
  })
}

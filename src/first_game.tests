// The game that README.md walks a newcomer through, press by press.
import test_tabs { BrowserTab, css, open_tab }
import server/scenarios { becomes_true }
import ./account { join_by_form }
import ./main { play }
import ./screen_helpers { muted, wait_to_press }

fn new_account(name: Str) -> BrowserTab {
  tab = muted(open_tab("/", browser: name))
  join_by_form(tab, name)
  tab
}

fn comes_to_show(tab: BrowserTab, text: Str) -> Bool {
  becomes_true(5s, () => tab.is_visible(text))
}

fn hang(tab: BrowserTab, round: Int, number: Int) {
  expect comes_to_show(tab, "Hang chime {round} of 3")
  wait_to_press()
  tab.type("Hang it at", "{number}")
  tab.click("Hang the chime")
}

test "the first game in README.md goes as it says" with scenarios, test_tabs {
  play(() => {
    (quinn, ann, bo) = (new_account("Quinn"), new_account("Ann"), new_account("Bo"))
    quinn.click("Ask a question")
    quinn.type("Question", "How many steps are there in my building?")
    quinn.type("Answer", "84")
    quinn.click("Seal the answer")
    for tab in [ann, bo] {
      tab.type(css("[placeholder=\"A friend's code\"]"), quinn.texts(css(".join-code"))[0])
      tab.click("Find the game")
      wait_to_press()
      tab.click("Join the game")
    }

    expect comes_to_show(quinn, "Start with 2 players")
    wait_to_press()
    quinn.click("Start with 2 players")
    hang(ann, 1, 50)
    hang(bo, 1, 120)
    expect comes_to_show(quinn, "Round 1: the wind rang for Ann.")
    hang(ann, 2, 100)
    hang(bo, 2, 70)
    expect comes_to_show(quinn, "Round 2: the wind rang for Bo.")

    expect comes_to_show(ann, "The wind is from 50 to 99.")
    wait_to_press()
    ann.click("Look at Bo's chime 2")
    ann.click("Spend my look")
    expect ann.is_visible("The wind is from 70 to 99.")
    hang(ann, 3, 85)
    hang(bo, 3, 80)
    expect comes_to_show(quinn, "Round 3: the wind rang for Bo.")

    for (tab, guess) in [(ann, "78"), (bo, "95")] {
      expect comes_to_show(tab, "The storm is here")
      wait_to_press()
      tab.type("Your final guess", guess)
      tab.click("Lock it in")
    }

    for tab in [quinn, ann, bo] {
      expect comes_to_show(tab, "Ann wins, off by 6.") and tab.texts(css(".answer")) == ["84"]
      expect tab.is_visible("Every chime") and tab.is_visible("Ask the next question")
    }
  })
}

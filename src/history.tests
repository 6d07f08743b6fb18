import test_tabs { css }
import server/scenarios { TestClient, wait }
import ../share/game { Number }
import ./games
import ./helpers { after_rounds, finished, play_out, seat, start_game }
import ./main { play }
import ./screen_helpers { muted }

with scenarios

// An hour later, plays a whole game whose answer is 12.
fn play_later(quizmaster: TestClient, question: Str, guessers: [(TestClient, Number)]) {
  wait(1h)
  id = quizmaster.send(Server.games.ask(none, question, 12))
  seat(quizmaster, id, guessers.map(it => it.0))
  start_game(quizmaster, id)
  play_out(id, guessers)
}

test "the history adds up someone's games, and leads back to each" with test_tabs {
  play(() => {
    party = finished([90, 80, 95])
    (ann, bo, cy) = (party.ann, party.bo, party.cy)
    play_later(ann, "Mugs?", [(bo, 12), (cy, 13)])
    play_later(bo, "Hats?", [(ann, 11), (cy, 13)])
    play_later(bo, "Keys?", [(ann, 12), (cy, 13)])
    play_later(cy, "Pens?", [(ann, 14), (bo, 20)])

    tab = muted(ann.open_tab("/history"))
    expect tab.texts(css(".stats dt")) == ["Played", "Won", "Exactly right", "Asked"]
    expect tab.texts(css(".stats dd")) == ["4", "3", "1", "1"]
    expect tab.texts(css("td:nth-last-child(5)")) == ["Cy", "Bo", "Bo", "Ann", "Quinn"]
    expect tab.texts(css("td:nth-last-child(3)")) == ["12", "12", "12", "12", "84"]
    expect tab.texts(css("td:nth-last-child(2)")) == ["14", "12", "11", "–", "90"]
    expect tab.texts(css("td:last-child")) == ["1st", "1st", "1st", "–", "2nd"]
    tab.click("Hats?")
    expect tab.is_visible("Ann and Cy share the win, off by 1.")
  })
}

test "a game isn't in the history until guessing ends" with test_tabs {
  play(() => {
    tab = after_rounds(3).quinn.open_tab("/history")
    expect tab.is_visible("Each game that you finish will be kept here, with its chart.")
  })
}

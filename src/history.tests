import test_tabs { css }
import server/scenarios { TestClient, wait }
import ../share/game { Number }
import ../share/stage { rounds }
import ./board
import ./games
import ./helpers { after_rounds, finished, muted, start_game }
import ./lobby
import ./main { play }
import ./moves

with scenarios

// Plays a whole game whose answer is 12.
fn play_game(quizmaster: TestClient, question: Str, guessers: [(TestClient, Number)]) {
  wait(1h)
  id = quizmaster.send(Server.games.ask(none, question, 12))
  code = copy quizmaster.send(Server.board.show(id)).code
  for (player, _) in guessers { _ = player.send(Server.lobby.join(code)) }
  start_game(quizmaster, id)
  for round in rounds {
    for (player, _) in guessers { player.send(Server.moves.hang(id, round, 10)) }
  }

  for (player, guess) in guessers { player.send(Server.moves.guess(id, guess)) }
}

test "the history adds up someone's games, and leads back to each" with test_tabs {
  play(() => {
    party = finished([90, 80, 95])
    (ann, bo, cy) = (party.ann, party.bo, party.cy)
    play_game(ann, "Mugs?", [(bo, 12), (cy, 13)])
    play_game(bo, "Hats?", [(ann, 11), (cy, 13)])
    play_game(bo, "Keys?", [(ann, 12), (cy, 13)])
    play_game(cy, "Pens?", [(ann, 14), (bo, 20)])

    tab = muted(ann.open_tab("/history"))
    expect tab.texts(css(".stats dt")) == ["Played", "Won", "Exactly right", "Asked"]
    expect tab.texts(css(".stats dd")) == ["4", "3", "1", "1"]
    expect tab.texts(css("td:nth-last-child(5)")) == ["Cy", "Bo", "Bo", "Ann", "Quinn"]
    expect tab.texts(css("td:nth-last-child(3)")) == ["12", "12", "12", "12", "84"]
    expect tab.texts(css("td:nth-last-child(2)")) == ["14", "12", "11", "–", "90"]
    expect tab.texts(css("td:last-child")) == ["1st", "1st", "1st", "–", "2nd"]
    tab.click("Hats?")
    expect tab.is_visible("Ann and Cy share the win, off by 1.")
  })
}

test "a game isn't in the history until guessing ends" with test_tabs {
  play(() => {
    tab = after_rounds(3).quinn.open_tab("/history")
    expect tab.is_visible("Each game that you finish will be kept here, with its chart.")
  })
}

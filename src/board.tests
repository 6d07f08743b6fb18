// What each person sees and hears of a game.
import test_tabs { css }
import server/scenarios
import ./helpers { after_rounds }
import ./main { play }
import ./moves

with scenarios

test "a chime rings at the answer and below it, and everyone hears the same" {
  play(() => {
    party = after_rounds(3)
    for person in party.players() + [party.quinn] {
      heard = party.seen_by(person).players.map(player => player.chimes.map(it => it.status))
      expect heard == [[:rang, :silent, :rang], [:silent, :rang, :silent], [:rang, :rang, :rang]]
    }
  })
}

test "a player sees their own numbers, and the quizmaster sees none" {
  play(() => {
    party = after_rounds(3)
    expect party.numbers_seen_by(party.bo) == [120, 70, 85]
    expect party.numbers_seen_by(party.quinn).is_empty()
  })
}

test "nobody hears a chime until the last one of its round is hung" {
  play(() => {
    party = after_rounds(0)
    party.ann.send(Server.moves.hang(party.id, 1, 0))
    party.bo.send(Server.moves.hang(party.id, 1, 999_999_999_999))
    expect party.seen_by(party.ann).players.map(it => it.chimes[0].status)
      == [:waiting, :waiting, :not_hung]
    party.cy.send(Server.moves.hang(party.id, 1, 0))
    expect party.seen_by(party.ann).players.map(it => it.chimes[0].status)
      == [:rang, :silent, :rang]
  })
}

test "the guesses, the numbers and the answer stay secret until the last guess" {
  play(() => {
    party = after_rounds(3)
    party.guess([90, 80])
    expect party.seen_by(party.bo).players.map(it => it.guess) == [none, 80, none]
    expect party.seen_by(party.quinn).players.all(it => it.guess is none)
    expect party.seen_by(party.bo).answer is none and party.numbers_seen_by(party.bo).size == 3

    party.cy.send(Server.moves.guess(party.id, 95))
    for person in party.players() + [party.quinn] {
      board = party.seen_by(person)
      expect board.answer == 84 and board.players.filter_map(it => it.guess) == [90, 80, 95]
      expect party.numbers_seen_by(person) == [50, 100, 83, 120, 70, 85, 30, 60, 84]
    }
  })
}

test "the porch shows whose chimes rang, and what a player can tell from theirs" with test_tabs {
  play(() => {
    party = after_rounds(2)
    ann = party.open(party.ann)
    expect ann.texts(css(".seat-0 .tag"))
      == ["Round 1 Rang 50", "Round 2 Silent 100", "Round 3 Not hung"]
    expect ann.texts(css(".seat-1 .outcome"))
      == ["Round 1 Silent", "Round 2 Rang", "Round 3 Not hung"]
    expect ann.texts(css("[aria-current=step]")) == ["Round 3"]
    expect ann.is_visible("The wind is from 50 to 99.")
  })
}

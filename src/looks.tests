// A player's one look at a rival's chime.
import tasks
import test_tabs { BrowserTab, css }
import server/scenarios { becomes_true }
import ./account { joined }
import ./helpers { after_rounds, finished, gathered, seat, start_game }
import ./main { play }
import ./moves
import ./turns

with scenarios

test "a look shows one number, to the one who looked, for the rest of the game" {
  play(() => {
    party = after_rounds(2)
    party.ann.send(Server.moves.look(party.id, party.id_of("Bo"), 2))
    party.play_round(3)
    expect party.numbers_seen_by(party.ann) == [50, 100, 83, 70]
    expect party.numbers_seen_by(party.bo) == [120, 70, 85]
    expect party.numbers_seen_by(party.cy) == [30, 60, 84]
    expect party.numbers_seen_by(party.quinn).is_empty()
  })
}

test "a look is for a player, at a rival's chime, and a refused one isn't spent" {
  play(() => {
    party = after_rounds(1)
    (id, bo_id, ann) = (party.id, party.id_of("Bo"), party.ann)
    at_bo = Server.moves.look(id, bo_id, 1)
    expect party.quinn.send(at_bo) fails e and e.message == "The quizmaster doesn't play."
    expect party.bo.send(at_bo) fails e and e.message == "That's your own chime."
    expect ann.send(Server.moves.look(id, bo_id, 2)) fails e
      and e.message == "There's no chime there."
    ann.send(at_bo)
    expect ann.send(Server.moves.look(id, party.id_of("Cy"), 1)) fails e
      and e.message == "You've already spent your look."
  })
}

test "a look that was never spent can't be used after the reveal" {
  play(() => {
    party = finished([90, 80, 95])
    expect party.ann.send(Server.moves.look(party.id, party.id_of("Bo"), 1)) fails e
      and e.message == "You can only look while the game is being played."
  })
}

test "two looks that are sent at once show only one number" {
  play(() => {
    party = after_rounds(1)
    looks = ["Bo", "Cy"].map(name => Server.moves.look(party.id, party.id_of(name), 1))
    simulate(only: [], () => {
      _ = tasks.map_index(looks.size, i => party.ann.post_call(looks[i]))
      expect party.numbers_seen_by(party.ann).size == 2
    })
  })
}

test "a player thinks twice, looks, and knows more than before" with test_tabs {
  play(() => {
    party = after_rounds(2)
    (ann, cy) = (party.open(party.ann), party.open(party.cy))
    expect ann.count(css(".tag button")) == 4
    ann.click("Look at Cy's chime 1")
    ann.click("Cancel")
    ann.click("Look at Bo's chime 2")
    ann.click("Spend my look")
    expect ann.texts(css(".seat-1 .tag"))[1] == "Round 2 Rang 70"
    expect ann.is_visible("The wind is from 70 to 99.") and ann.count(css(".tag button")) == 0

    expect becomes_true(3s, () => cy.is_visible("Ann looked at Bo's chime 2."))
    expect cy.texts(css(".tag strong")) == ["30", "60"]
  })
}

// Whether all of it is on a screen of 800 pixels, clear of the bars at the top and the bottom.
fn is_in_view(tab: BrowserTab, target: Str) -> Bool {
  box = tab.bounding_box(target)
  bars = tab.bounding_boxes(css(".shell > header, .shell nav"))
  0.0 <= box.y and box.y + box.height <= 800.0 and not bars.any(bar => bar.overlaps(box))
}

test "on a phone, one press brings the Look buttons into view, and spends nothing" with test_tabs {
  set_time_limit(120s)

  // With ten players the porch has four rows, and only the last player has hung a chime.
  more = each(0, 7)
  play(() => {
    party = gathered()
    friends = List.filled_by(more, i => joined("friend{i}"))
    seat(party.quinn, party.id, friends)
    start_game(party.quinn, party.id)
    if friends.last() is some(last) {
      last.send(Server.moves.hang(party.id, 1, 50))
      party.quinn.send(Server.turns.end_early(party.id, :round(1)))
    } else {
      party.play_round(1)
    }

    tab = party.open(party.ann)
    tab.resize(390, 800)
    owners: List<Text> = if more == 0 { ["Bo", "Cy"] } else { ["friend6"] }
    buttons = owners.map(name => Text("Look at {name}'s chime 1"))
    expect not buttons.any(button => is_in_view(tab, button))
    tab.click("You still have your one look.")
    expect buttons.all(button => is_in_view(tab, button))
    expect party.seen_by(party.ann).players[0].look is none and tab.count(css("dialog")) == 0
  })
}

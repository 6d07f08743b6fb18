import tasks
import test_tabs { BrowserTab, css }
import server/scenarios { becomes_true, wait }
import ./account { joined, joined_as }
import ./helpers { after_rounds, finished, gathered, start_game }
import ./lobby
import ./main { play }
import ./moves
import ./games
import ./turns

with scenarios

// ## Looks

test "a look shows one number, to the one who looked, for the rest of the game" {
  play(() => {
    party = after_rounds(2)
    party.ann.send(Server.moves.look(party.id, party.id_of("Bo"), 2))
    party.play_round(3)
    expect party.numbers_seen_by(party.ann) == [50, 100, 83, 70]
    expect party.numbers_seen_by(party.bo) == [120, 70, 85]
    expect party.numbers_seen_by(party.cy) == [30, 60, 84]
    expect party.numbers_seen_by(party.quinn).is_empty()
  })
}

test "a look is for a player, at a rival's chime, and a refused one isn't spent" {
  play(() => {
    party = after_rounds(1)
    (id, bo_id, ann) = (party.id, party.id_of("Bo"), party.ann)
    at_bo = Server.moves.look(id, bo_id, 1)
    expect party.quinn.send(at_bo) fails e and e.message == "The quizmaster doesn't play."
    expect party.bo.send(at_bo) fails e and e.message == "That's your own chime."
    expect ann.send(Server.moves.look(id, bo_id, 2)) fails e
      and e.message == "There's no chime there."
    ann.send(at_bo)
    expect ann.send(Server.moves.look(id, party.id_of("Cy"), 1)) fails e
      and e.message == "You've already spent your look."
  })
}

test "two looks that are sent at once show only one number" {
  play(() => {
    party = after_rounds(1)
    looks = ["Bo", "Cy"].map(name => Server.moves.look(party.id, party.id_of(name), 1))
    simulate(only: [], () => {
      _ = tasks.map_index(looks.size, i => party.ann.post_call(looks[i]))
      expect party.numbers_seen_by(party.ann).size == 2
    })
  })
}

test "a player thinks twice, looks, and knows more than before" with test_tabs {
  play(() => {
    party = after_rounds(2)
    (ann, cy) = (party.open(party.ann), party.open(party.cy))
    expect ann.count(css(".tag button")) == 4
    ann.click("Look at Cy's chime 1")
    ann.click("Cancel")
    ann.click("Look at Bo's chime 2")
    ann.click("Spend my look")
    expect ann.texts(css(".seat-1 .tag"))[1] == "Round 2 Rang 70"
    expect ann.is_visible("The wind is from 70 to 99.") and ann.count(css(".tag button")) == 0

    expect becomes_true(3s, () => cy.is_visible("Ann looked at Bo's chime 2."))
    expect cy.texts(css(".tag strong")) == ["30", "60"]
  })
}

// Whether all of it is on a screen of 800 pixels, clear of the bars at the top and the bottom.
fn is_in_view(tab: BrowserTab, target: Str) -> Bool {
  box = tab.bounding_box(target)
  bars = tab.bounding_boxes(css(".shell > header, .shell nav"))
  0.0 <= box.y and box.y + box.height <= 800.0 and not bars.any(bar => bar.overlaps(box))
}

test "on a phone, one press brings the Look buttons into view, and spends nothing" with test_tabs {
  set_time_limit(120s)

  // With ten players the porch has four rows, and only the last player has hung a chime.
  more = each(0, 7)
  play(() => {
    party = gathered()
    friends = List.filled_by(more, i => joined("friend{i}"))
    for friend in friends { _ = friend.send(Server.lobby.join(party.code)) }
    start_game(party.quinn, party.id)
    if friends.last() is some(last) {
      last.send(Server.moves.hang(party.id, 1, 50))
      party.quinn.send(Server.turns.end_early(party.id, :round(1)))
    } else {
      party.play_round(1)
    }

    tab = party.open(party.ann)
    tab.resize(390, 800)
    owners: List<Text> = if more == 0 { ["Bo", "Cy"] } else { ["friend6"] }
    buttons = owners.map(name => Text("Look at {name}'s chime 1"))
    expect not buttons.any(button => is_in_view(tab, button))
    tab.click("You still have your one look.")
    expect buttons.all(button => is_in_view(tab, button))
    expect party.seen_by(party.ann).players[0].look is none and tab.count(css("dialog")) == 0
  })
}

// ## Names

test "namesakes are numbered in the order that they joined, after the quizmaster" {
  play(() => {
    (party, di) = (gathered(["Quinn", "Sam", "sam", "Quinn"]), joined_as("Di", "Sam"))
    _ = di.send(Server.lobby.join(party.code))
    for person in party.players() + [party.quinn, di] {
      board = party.seen_by(person)
      expect board.quizmaster == "Quinn"
      expect board.players.map(it => it.name) == ["Sam", "sam (2)", "Quinn (2)", "Sam (3)"]
    }

    expect di.send(Server.account.my_name()) == "Sam"
    party.ann.send(Server.lobby.remove(party.id, party.id_of("Sam")))
    expect party.seen_by(di).players.map(it => it.name) == ["sam", "Quinn (2)", "Sam (2)"]
  })
}

test "a number that's part of someone's own name is skipped" {
  play(() => {
    party = gathered(["Quinn", "Sam", "Sam (2)", "Sam"])
    expect party.seen_by(party.bo).players.map(it => it.name) == ["Sam", "Sam (2)", "Sam (3)"]
  })
}

test "the looks and the results say which Sam" with test_tabs {
  play(() => {
    party = gathered(["Sam", "Sam", "Sam", "Sam"])
    start_game(party.quinn, party.id)
    for round in rounds { party.play_round(round) }
    party.ann.send(Server.moves.look(party.id, party.seen_by(party.ann).players[2].id, 1))
    party.guess([90, 80])
    tab = party.open(party.ann)
    expect tab.is_visible("Sam asks") and tab.is_visible("Waiting for Sam (4).")
    expect tab.is_visible("Sam (2) looked at Sam (4)'s chime 1.")

    party.cy.send(Server.moves.guess(party.id, 95))
    expect becomes_true(3s, () => tab.is_visible("Sam (3) wins, off by 4."))
    expect tab.texts(css(".ranked .name")) == ["Sam (3)", "Sam (2)", "Sam (4)"]
    expect tab.texts(css(".lane h3")) == ["Sam (2)", "Sam (3)", "Sam (4)"]
  })
}

fn next_line(tab: BrowserTab) -> List<Text> {
  wait(3s)
  tab.texts(css("aside .eyebrow"))
}

test "the next asker has the name that they have in this game, or else the next number"
    with test_tabs {
  play(() => {
    (party, di) = (gathered(["Quinn", "Sam", "Sam", "Cy"]), joined_as("Di", "Sam"))
    start_game(party.quinn, party.id)
    for round in rounds { party.play_round(round) }
    party.guess([84, 80, 90])
    tabs = (party.players() + [party.quinn]).map(person => party.open(person))
    second_id = party.bo.send(Server.games.ask(party.id, "How many mugs?", 12))
    for tab in tabs { expect next_line(tab) == ["Next, Sam (2) asks"] }

    second = party.bo.send(Server.board.show(second_id))
    expect second.quizmaster == "Sam"
      and di.send(Server.lobby.invitation(second.code)).host == "Sam"
    _ = di.send(Server.lobby.join(second.code))
    party.bo.send(Server.turns.call_off(second_id))
    _ = di.send(Server.games.ask(second_id, "How many hats?", 3))
    for tab in tabs { expect next_line(tab) == ["Next, Sam (3) asks"] }

    // In the game that was called off, he was the second Sam.
    expect next_line(party.bo.open_tab("/games/{second_id}")) == ["Next, Sam (2) asks"]
  })
}

test "an invitation is named for a game only if its reader is in that game, and it follows it" {
  play(() => {
    party = finished([90, 80, 95])
    next_id = party.bo.send(Server.games.ask(party.id, "How many mugs?", 12))
    code = copy party.bo.send(Server.board.show(next_id)).code
    expect party.cy.send(Server.lobby.invitation(code, party.id)).host == "Bo"
    expect joined("Mal").send(Server.lobby.invitation(code, party.id)) fails e
      and e.message == "You aren't in this game."
    expect party.bo.send(Server.lobby.invitation(party.code, next_id)) fails e
      and e.message == "That isn't this game's next question."
  })
}

test "namesakes who are barred are told apart too, and change nobody else's name" {
  play(() => {
    party = gathered(["Quinn", "Sam", "Sam", "Sam"])
    for player in party.seen_by(party.quinn).players[..2] {
      party.quinn.send(Server.lobby.remove(party.id, player.id))
    }

    expect party.seen_by(party.quinn).barred.map(it => it.name) == ["Sam (2)", "Sam (3)"]
    for person in [party.quinn, party.cy] { expect party.seen_by(person).players[0].name == "Sam" }
  })
}

// ## Gusts

// The names under the chimes that swing in the next six seconds, in order.
fn watch_chimes(tab: BrowserTab) -> List<Text> {
  var seen = List<Text>()
  for _ in 0..24 {
    for seat, name in ["Ann", "Bo", "Cy"] {
      if tab.count(css(".seat-{seat} .ringing")) > 0 and not seen.has(name) { seen.push(name) }
    }

    wait(250ms)
  }

  seen
}

test "a round's end swings the chimes that rang, and can be heard again" with test_tabs {
  play(() => {
    party = after_rounds(1)
    tab = party.open(party.quinn)
    expect tab.is_visible("Round 1: the wind rang for Ann and Cy.")
    expect watch_chimes(tab).is_empty()

    party.play_round(2)
    expect watch_chimes(tab) == ["Bo", "Cy"]
    expect tab.is_visible("Round 2: the wind rang for Bo and Cy.")
    tab.click("Hear it again")
    expect watch_chimes(tab) == ["Bo", "Cy"]
  })
}

test "a gust plays with the sound on, which stays on after a reload" with test_tabs {
  set_time_limit(120s)
  play(() => {
    party = after_rounds(1)
    tab = party.open(party.ann)
    tab.click("Turn the sound on")
    tab.reload()
    tab.click("Hear Bo's note")
    tab.click("Hear it again")
    expect watch_chimes(tab) == ["Ann", "Cy"]
    expect tab.is_enabled("Turn the sound off") and tab.browser_messages().is_empty()
    tab.click("Turn the sound off")
    expect tab.is_enabled("Turn the sound on")
  })
}

fn can_play_sound(tab: BrowserTab) -> Bool { tab.count(css("[data-sound=awake]")) == 1 }

test "someone who comes back to a game from the first screen can hear it" with test_tabs {
  set_time_limit(120s)
  play(() => {
    tab = after_rounds(1).quinn.open_tab("/")
    expect not can_play_sound(tab)
    tab.click(css(".games a"))
    expect can_play_sound(tab)
  })
}

test "any click or key, on any screen, lets the sound play" with test_tabs {
  set_time_limit(5m)
  (screen, is_key) = (each(0..5), each(false, true))
  play(() => {
    party = gathered()
    address = ["/", "/ask", "/history", "/join/{party.code}", "/games/{party.id}"][screen]
    tab = party.ann.open_tab(address)
    if is_key { tab.press("a") } else { tab.click(css("h1")) }
    expect can_play_sound(tab)
  })
}

// ## The chart

test "the chart has every chime and guess, in its owner's lane" with test_tabs {
  play(() => {
    party = finished([90, 80, 95])
    tab = party.open(party.cy)
    expect tab.texts(css(".lane h3")) == ["Ann", "Bo", "Cy"]
    expect tab.texts(css(".lane.seat-1 b")) == ["120", "70", "85", "80"]
    expect tab.texts(css(".mark.rang b")) == ["50", "83", "70", "30", "60", "84"]
    expect tab.texts(css(".mark.silent b")) == ["100", "120", "85"]
    expect tab.texts(css(".mark.guess b")) == ["90", "80", "95"]
    expect tab.is_visible("The wind, 84")
  })
}

// How many pixels above the wind's line each mark is drawn.
fn heights(tab: BrowserTab) -> List<F64> {
  line = tab.bounding_boxes(css(".wind"))[0].y
  tab.bounding_boxes(css(".mark .dot")).map(box => line - (box.y + box.height / 2.0))
}

test "each mark is drawn at its number's distance from the wind" with test_tabs {
  set_time_limit(120s)
  play(() => {
    party = finished([90, 80, 95])
    tab = party.open(party.cy)
    drawn = heights(tab)
    distances = [-34.0, 16.0, -1.0, 6.0, 36.0, -14.0, 1.0, -4.0, -54.0, -24.0, 0.0, 11.0]
    pixels_per_step = drawn[4] / 36.0
    expect pixels_per_step > 2.0
    for i, distance in distances { expect (drawn[i] - distance * pixels_per_step).abs() < 1.0 }

    // Bo's 85 then stands well clear of the wind.
    tab.set_reduced_motion(true)
    tab.click("Zoom in on the wind")
    expect heights(tab)[6] > 20.0
  })
}

test "a long name and the largest number fit on a phone" with test_tabs {
  set_time_limit(120s)
  play(() => {
    (party, di) = (gathered(), joined("Dionysia".repeat(5)))
    _ = di.send(Server.lobby.join(party.code))
    start_game(party.quinn, party.id)
    for round in rounds {
      party.play_round(round)
      di.send(Server.moves.hang(party.id, round, 999_999_999_999))
    }

    tab = party.open(di)
    tab.resize(360, 740)
    expect not tab.overflows_horizontally(css("html"))
    expect not tab.overflows_horizontally(css(".porch"))

    party.guess([90, 80, 95])
    tab.type("Your final guess", "84")
    tab.click("Lock it in")
    expect not tab.overflows_horizontally(css("html"))
    expect tab.bounding_box(css("table")).width < 320.0
  })
}

test "two friends with one first name can be told apart on a phone" with test_tabs {
  set_time_limit(120s)
  play(() => {
    party = gathered(["Quinn", "Alexandra Johnson", "Alexandra Jackson", "Cy"])
    tab = party.open(party.quinn)
    tab.resize(390, 800)
    expect not tab.overflows_horizontally(css(".player h3"))
  })
}

// Whether all that people have written can be read, with no mouse and no scrolling sideways.
fn shows_words_whole(tab: BrowserTab) -> Bool {
  not tab.overflows_horizontally(css("html"))
    and not tab.overflows_horizontally(css("main :is(h1, h2, h3, p, a, strong, td, .name, .card)"))
}

test "no screen cuts off a name or a question, up to the longest" with test_tabs {
  set_time_limit(5m)
  (name, question) = each(
    (
      "Christopher Featherstonehaugh",
      "How many views has https://example.com/a_film_of_my_cat_on_the_sofa?",
    ),
    ("W".repeat(100), "W".repeat(200)),
  )
  width = each(360, 1000)
  play(() => {
    (party, di) = (gathered([name, name, "Bo", name], question), joined_as("Di", name))
    _ = di.send(Server.lobby.join(party.code))
    party.quinn.send(Server.lobby.remove(party.id, party.seen_by(di).players[3].id))
    quinn = party.open(party.quinn)
    quinn.resize(width, 800)
    expect quinn.texts(css(".barred .name")) == ["{name} (4)"] and shows_words_whole(quinn)

    tab = party.open(party.bo)
    tab.resize(width, 800)
    expect shows_words_whole(tab)

    start_game(party.quinn, party.id)
    for round in rounds { party.play_round(round) }
    party.ann.send(Server.moves.look(party.id, party.seen_by(party.ann).players[2].id, 1))
    party.guess([84, 80])
    tab.reload()
    expect shows_words_whole(tab)

    party.cy.send(Server.moves.guess(party.id, 999_999_999_999))
    _ = party.ann.send(Server.games.ask(party.id, question, 12))
    for address in ["/games/{party.id}", "/join/{party.code}", "/", "/history"] {
      tab.visit(address)
      expect shows_words_whole(tab)
    }
  })
}

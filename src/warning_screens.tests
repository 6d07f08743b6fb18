import test_tabs { BrowserTab, css }
import server/scenarios { becomes_true, wait }
import ./helpers { Party, after_rounds, gathered, start_game }
import ./lobby
import ./main { play }
import ./match_helpers { started_match }
import ./moves
import ./screen_helpers { muted, wait_to_press }
import ./turns

with scenarios

// The answer is 84, and just Ann and Bo play. Each pair is their chimes in a round.
fn duel(chimes: [(Int, Int)]) -> Party {
  party = gathered()
  party.cy.send(Server.lobby.remove(party.id, party.id_of("Cy")))
  start_game(party.quinn, party.id)
  for i, (anns, bos) in chimes {
    party.ann.send(Server.moves.hang(party.id, i + 1, anns))
    party.bo.send(Server.moves.hang(party.id, i + 1, bos))
  }

  party
}

fn hang(tab: BrowserTab, typed: Str) -> Text? { send(tab, "Hang it at", "Hang the chime", typed) }

fn guess(tab: BrowserTab, typed: Str) -> Text? {
  send(tab, "Your final guess", "Lock it in", typed)
}

// Returns the warning, if there is one.
fn send(tab: BrowserTab, field: Str, button: Str, typed: Str) -> Text? {
  wait_to_press()
  tab.type(field, typed)
  tab.click(button)
  tab.texts(css("dialog h2")).first()
}

test "a wasted chime isn't hung, nobody else is told, and its number stays to be changed"
    with test_tabs {
  play(() => {
    party = duel([])
    (quinn, ann, bo) = (party.open(party.quinn), party.open(party.ann), party.open(party.bo))
    expect hang(ann, "50") is none and hang(bo, "20") is none
    wait(10s)
    before = [quinn, bo].map(tab => tab.screen())

    expect hang(ann, "50") == "Your chime 1 rang at 50."
    expect ann.is_visible("A chime at 50 would tell you nothing new.")
    wait(10s)
    expect [quinn, bo].map(tab => tab.screen()) == before
    expect quinn.is_visible("Waiting for Ann and Bo.")
    ann.click("Change it")
    expect ann.value("Hang it at") == "50" and party.numbers_seen_by(party.ann) == [50]

    expect hang(ann, "100") is none and hang(bo, "500") is none
    expect party.numbers_seen_by(party.ann) == [50, 100]
    expect party.numbers_seen_by(party.bo) == [20, 500]
  })
}

test "each new number is checked, and the last is the one that's sent anyway" with test_tabs {
  play(() => {
    party = duel([(50, 20), (100, 500)])
    ann = party.open(party.ann)
    expect hang(ann, "10") == "Your chime 1 rang at 50."
    ann.click("Change it")
    expect hang(ann, "100") == "Your chime 2 stayed silent at 100."
    ann.click("Change it")
    expect hang(ann, "840") == "Your chime 2 stayed silent at 100."
    ann.click("Send it anyway")
    expect party.numbers_seen_by(party.ann) == [50, 100, 840] and ann.is_visible("Waiting for Bo.")
  })
}

test "a chime that would tell its owner something goes through in one press" with test_tabs {
  number = each(51, 99)
  play(() => {
    party = duel([(50, 20), (100, 500)])
    expect hang(party.open(party.ann), "{number}") is none
    expect party.numbers_seen_by(party.ann) == [50, 100, number]
  })
}

test "a warning names the rival's chime that was looked at" with test_tabs {
  play(() => {
    party = duel([(50, 20), (100, 500)])
    party.ann.send(Server.moves.hang(party.id, 3, 840))
    bo = party.open(party.bo)
    bo.click("Look at Ann's chime 1")
    bo.click("Spend my look")
    expect hang(bo, "40") == "Ann's chime 1 rang at 50."
    bo.click("Send it anyway")
    expect party.seen_by(party.quinn).stage is :guessing
    expect party.numbers_seen_by(party.bo) == [50, 20, 500, 40]
  })
}

test "a hopeless guess is asked about, and any other goes through in one press" with test_tabs {
  number = each(50, 84, 99)
  play(() => {
    party = duel([(50, 20), (100, 500), (840, 40)])
    ann = party.open(party.ann)
    expect guess(ann, "49") == "Your chime 1 rang at 50."
    expect ann.is_visible("The answer can't be 49.")
    ann.click("Change it")
    for typed in ["840", "100"] {
      expect guess(ann, typed) == "Your chime 2 stayed silent at 100."
      ann.click("Change it")
      expect ann.value("Your final guess") == typed
    }

    expect guess(ann, "{number}") is none
    expect party.seen_by(party.ann).players[0].guess == number
  })
}

// ## Secrets

test "no warning comes from a rival's chime that wasn't looked at" with test_tabs {
  // Ann's chimes settle both numbers, and Bo's own settle neither.
  number = each(40, 200)
  play(() => {
    party = duel([(50, 20), (100, 500)])
    bo = party.open(party.bo)
    expect hang(bo, "{number}") is none
    party.ann.send(Server.moves.hang(party.id, 3, 84))
    expect becomes_true(3s, () => bo.is_visible("The storm is here"))
    expect guess(bo, "60") is none and party.seen_by(party.bo).players[1].guess == 60
  })
}

test "no warning comes from a chime that was looked at but hasn't been heard" with test_tabs {
  anns = each(50, 100)
  play(() => {
    party = duel([])
    party.ann.send(Server.moves.hang(party.id, 1, anns))
    party.bo.send(Server.moves.look(party.id, party.id_of("Ann"), 1))
    expect hang(party.open(party.bo), "{anns}") is none
    expect party.numbers_seen_by(party.bo) == [anns, anns]
  })
}

// ## A warning that's answered late, or twice

test "a warning closes when its round ends, and hangs no chime in the next" with test_tabs {
  play(() => {
    party = duel([(50, 20)])
    party.bo.send(Server.moves.hang(party.id, 2, 500))
    ann = party.open(party.ann)
    expect hang(ann, "30") == "Your chime 1 rang at 50."
    party.quinn.send(Server.turns.end_early(party.id, :round(2)))
    expect becomes_true(3s, () => ann.count(css("dialog")) == 0)
    expect ann.has_text(css("body"), "This page changed before you could answer")
    hangs_only_the_third_chime(party, ann)
  })
}

test "a warning that's answered before the page hears of its round's end hangs no chime"
    with test_tabs {
  answer = each("Change it", "Send it anyway")
  play(() => {
    party = duel([(50, 20)])
    party.bo.send(Server.moves.hang(party.id, 2, 500))
    ann = party.open(party.ann)
    expect hang(ann, "30") == "Your chime 1 rang at 50."
    ann.set_network(:offline)
    party.quinn.send(Server.turns.end_early(party.id, :round(2)))
    ann.click(answer)
    ann.set_network(:ok)
    wait(10s)
    expect ann.has_text(css("body"), "That round ended before your chime was hung.")
      == (answer == "Send it anyway")
    hangs_only_the_third_chime(party, ann)
  })
}

fn hangs_only_the_third_chime(party: Party, ann: BrowserTab) {
  wait(45s)
  expect party.numbers_seen_by(party.ann) == [50]
  expect ann.is_visible("Hang chime 3 of 3") and ann.value("Hang it at") == ""
  expect hang(ann, "70") is none
  expect party.seen_by(party.ann).players[0].chimes.map(it => it.number) == [50, none, 70]
}

test "a warning from the last round makes no guess, and a hopeless one can be sent anyway"
    with test_tabs {
  play(() => {
    party = after_rounds(2)
    party.bo.send(Server.moves.hang(party.id, 3, 80))
    ann = party.open(party.ann)
    expect hang(ann, "30") == "Your chime 1 rang at 50."
    party.quinn.send(Server.turns.end_early(party.id, :round(3)))
    expect becomes_true(3s, () => ann.count(css("dialog")) == 0)
    expect party.numbers_seen_by(party.ann) == [50, 100]
    expect party.seen_by(party.ann).players[0].guess is none and ann.value("Your final guess") == ""

    expect guess(ann, "30") == "Your chime 1 rang at 50."
    ann.click("Send it anyway")
    expect ann.is_visible("Your final guess is 30.")
  })
}

test "a chime that's sent anyway from two tabs at once is hung once" with test_tabs {
  play(() => {
    party = duel([(50, 20)])
    party.bo.send(Server.moves.hang(party.id, 2, 500))
    (first, second) = (party.open(party.ann), party.open(party.ann))
    for tab in [first, second] { expect hang(tab, "30") == "Your chime 1 rang at 50." }
    first.set_network(:offline)
    for tab in [first, second] { tab.click("Send it anyway") }
    first.set_network(:ok)
    wait(45s)
    expect party.numbers_seen_by(party.ann) == [50, 30]
  })
}

test "a round's last chime is sent anyway just once, whatever the network does" with test_tabs {
  play(() => {
    party = duel([(50, 20)])
    party.bo.send(Server.moves.hang(party.id, 2, 500))
    ann = party.open(party.ann)
    expect hang(ann, "30") == "Your chime 1 rang at 50."
    ann.set_network(each(:ok, :lost_request(1), :lost_reply(1), :repeat(5s)))
    ann.double_click("Send it anyway")
    wait(45s)
    expect party.numbers_seen_by(party.ann) == [50, 30]
    expect ann.is_visible("Hang chime 3 of 3") and ann.value("Hang it at") == ""
  })
}

// ## The keyboard, a phone and a match

test "a second press of Enter doesn't send a slip anyway" with test_tabs {
  play(() => {
    party = duel([(50, 20), (100, 500)])
    ann = party.open(party.ann)
    ann.type("Hang it at", "840")
    ann.press("enter")
    expect ann.is_visible("Your chime 2 stayed silent at 100.")
    wait_to_press()
    ann.press(each("enter", "escape"))
    expect party.numbers_seen_by(party.ann) == [50, 100] and ann.count(css("dialog")) == 0
    expect ann.value("Hang it at") == "840" and ann.is_focused("Hang it at")
  })
}

test "a warning with a long name and the largest number fits on a phone" with test_tabs {
  set_time_limit(120s)
  name = "W".repeat(100)
  play(() => {
    party = after_rounds(0, ["Quinn", name, name, "Cy"])
    party.bo.send(Server.moves.hang(party.id, 1, 999_999_999_998))
    party.ann.send(Server.moves.look(party.id, party.id_of("{name} (2)"), 1))
    party.quinn.send(Server.turns.end_early(party.id, :round(1)))
    ann = party.open(party.ann)
    ann.resize(390, 800)
    expect hang(ann, "999999999999") == "{name} (2)'s chime 1 stayed silent at 999,999,999,998."
    expect not ann.overflows_horizontally(css("dialog, dialog :is(h2, p)"))
  })
}

test "a match's game warns too, by its own chimes alone" with test_tabs {
  play(() => {
    evening = started_match()
    _ = evening.play_quinns_game()  // in which Bo's chimes rang at 50
    id = evening.ask(evening.ann, 10)
    bo = muted(evening.bo.open_tab("/games/{id}"))
    for player in [evening.quinn, evening.cy] { player.send(Server.moves.hang(id, 1, 5)) }
    expect hang(bo, "30") is none
    expect hang(bo, "40") == "Your chime 1 stayed silent at 30."
    bo.click("Send it anyway")
    expect bo.is_visible("Waiting for Quinn and Cy.")
  })
}

// A name never changes the order in which anything around it is drawn.
import test_tabs { BrowserTab, css }
import unicode
import server/scenarios { wait }
import ../share/stage { rounds }
import ./account { joined_as, signed_in }
import ./games
import ./helpers { gathered, start_game }
import ./lobby
import ./main { play }
import ./match_helpers { gathered_match, start_match }
import ./match_turns
import ./moves
import ./namesakes { ShownNames }
import ./state { Game, State }
import ./turns

with scenarios

test "a name's invisible ending doesn't reverse a warning or a look" with test_tabs {
  ending = each("\u{202e}", "\u{2069}\u{202e}", "\u{2067}")
  play(() => {
    party = gathered(["Quinn", "Ann", "Eve{ending}", "Cy"])
    start_game(party.quinn, party.id)
    for seat, number in [50, 61, 30] {
      party.players()[seat].send(Server.moves.hang(party.id, 1, number))
    }

    party.ann.send(Server.moves.look(party.id, party.seen_by(party.ann).players[1].id, 1))
    ann = party.open(party.ann)
    expect ann.texts(css(".looks li")) == ["Ann looked at Eve's chime 1."]
    ann.type("Hang it at", "55")
    ann.click("Hang the chime")
    expect ann.texts(css("dialog h2")) == ["Eve's chime 1 rang at 61."]
  })
}

// Whether each figure is to the right of the last, with room for a name between them.
fn points_follow_names(tab: BrowserTab) -> Bool {
  boxes = tab.bounding_boxes(css(".scores strong"))
  boxes.size == 4 and [1, 2, 3].all(i => boxes[i].x - boxes[i - 1].x > 30.0)
}

test "a game's points are drawn in joining order, each to the right of its name" with test_tabs {
  set_time_limit(120s)
  (first, second) = each(("דנה", "יעל"), ("ليلى", "٤٢٣"), ("Ann\u{202e}", "Bo"))
  play(() => {
    evening = gathered_match(1, ["Quinn", first, second, "Cy"])
    start_match(evening.quinn, evening.id)
    _ = evening.play_quinns_game()
    tab = evening.open(evening.cy)
    expect tab.texts(css(".scores strong")) == ["3", "2", "1", "3"]
    expect points_follow_names(tab)
  })
}

// ## Any name, on every screen

// Right-to-left letters, digits and marks, and then every embedding and override.
const turning = "דم٤ﬡﻻ𐤀𞤀\u{61c}\u{200f}\u{202a}\u{202b}\u{202c}\u{202d}\u{202e}"
const isolate_starts = "\u{2066}\u{2067}\u{2068}"
const isolate_end = '\u{2069}'
const paragraph_ends = "\n\r\u{1c}\u{1d}\u{1e}\u{85}\u{2029}"

// Every name has this in it, and no ASCII that can be seen. So any such ASCII is the app's.
const middle = "ñ"

data DrawnName { before: [u8; 2], after: [u8; 3] }

fn DrawnName.text(self) -> Text { "{spell(@before)}{middle}{spell(@after)}" }

fn spell(picks: [u8]) -> Text {
  choices = "{turning}{isolate_starts}{isolate_end}{paragraph_ends} ²¡（".chars.list()
  picks.map(pick => Text("{choices[Int(pick) % choices.size]}")).join("")
}

// By Unicode's rules (UAX #9), text is drawn as it's stored if whatever could turn it is inside an
// isolate. An isolate ends with its paragraph, and mustn't take in any of the app's own words.
fn stays_in_order(text: Str) -> Bool {
  var depth = 0
  for c in text.chars {
    if isolate_starts.contains("{c}") {
      depth += 1
    } else if c == isolate_end {
      depth = max(depth - 1, 0)
    } else if paragraph_ends.contains("{c}") {
      depth = 0
    } else if if depth == 0 { turning.contains("{c}") } else { c is '!'..='~' } {
      return false
    }
  }

  depth == 0
}

fn letters_of(text: Str) -> List<Char> { text.chars.list().filter(unicode.is_letter) }

// This is much quicker than the scenes below, so it tries many more names.
test "a name keeps its letters, and turns nothing that follows it" (names: [DrawnName; 2]) {
  var db = State {}
  ids: List<Text> = ["0", "1", "2", "3"]
  for i, id in ids { db.names.put(id, names[i % 2].text()) }
  at = Moment.epoch()
  game = Game {
    code: none,
    quizmaster_id: "0",
    question: "?",
    asked_at: at,
    stage_began: at,
    player_ids: ids[1..],
  }

  shown = ShownNames.in_game(db, game, [])
  for i, id in ids {
    for name in [shown.name_of(id), account.name_of(db, id)] {
      expect stays_in_order("{name} 1") and letters_of(name) == letters_of(names[i % 2].text())
    }
  }
}

fn check_screen(tab: BrowserTab, address: Str) {
  tab.visit(address)
  text = tab.texts(css("main")).join(" ")
  expect text.contains(middle) and stays_in_order(text)
}

fn check_dialog(tab: BrowserTab, button: Str) {
  wait(1s)  // The page drops a press on a button that has only just moved.
  tab.click(button)
  expect tab.texts(css("dialog h2")) is [text] and text.contains(middle) and stays_in_order(text)
  tab.press("escape")
}

// Each pair is used twice, so that some names have a number after them.
const awkward_pairs: List<(Text, Text)> = [
  ("דנה ñ", "ñم٤"),
  ("ñ\u{2069}\u{202e}", "ñ\u{2067}"),
  ("ד\u{85}ñד", "\u{202b}דñ\u{2069}ד"),
]

test "no name turns the text around it, in a game" with test_tabs {
  set_time_limit(120s)
  (one, other) = each(awkward_pairs)
  play(() => {
    (party, di) = (gathered([one, other, other, one]), joined_as("Di", one))
    (id, address) = (party.id, Text("/games/{party.id}"))
    _ = di.send(Server.lobby.join(party.code))
    ids = party.seen_by(di).players.map(it => it.id)
    party.quinn.send(Server.lobby.remove(id, ids[3]))
    (quinn, ann) = (party.open(party.quinn), party.open(party.ann))
    check_screen(quinn, address)
    for screen in [address, "/", "/join/{party.code}"] { check_screen(ann, screen) }

    start_game(party.quinn, id)
    for round in rounds { party.play_round(round) }
    check_screen(ann, address)
    check_dialog(ann, css(".seat-1 .tag:first-child button"))
    party.ann.send(Server.moves.look(id, ids[2], 3))
    check_screen(ann, address)
    ann.type("Your final guess", "83")
    check_dialog(ann, "Lock it in")

    party.guess([80])
    check_screen(quinn, address)
    check_dialog(quinn, "Go on without them")
    party.quinn.send(Server.turns.end_early(id, :guessing))
    _ = party.bo.send(Server.games.ask(id, "How many mugs?", 12))
    for screen in [address, "/history"] { check_screen(ann, screen) }
    check_screen(signed_in("admin").open_tab("/"), "/people")
  })
}

test "no name turns the text around it, in a match" with test_tabs {
  set_time_limit(120s)
  (one, other) = each(awkward_pairs)
  play(() => {
    evening = gathered_match(1, [one, other, other, one])
    address: Text = "/matches/{evening.id}"
    (quinn, cy) = (evening.open(evening.quinn), evening.open(evening.cy))
    for screen in [address, "/", "/join/{evening.code}"] { check_screen(cy, screen) }

    start_match(evening.quinn, evening.id)
    id = evening.play_quinns_game()
    check_screen(cy, "/games/{id}")
    check_screen(quinn, address)
    check_dialog(quinn, "Skip")
    check_dialog(quinn, css(".leaving button:nth-child(3)"))
    evening.quinn.send(Server.match_turns.end(evening.id))
    for screen in [address, "/games/{id}", "/history"] { check_screen(cy, screen) }
  })
}

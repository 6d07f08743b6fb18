// How people's names are shown.
import test_tabs { BrowserTab, css }
import unicode
import server/scenarios { becomes_true, wait }
import ./account { joined, joined_as, signed_in }
import ./board
import ./games
import ./helpers { after_rounds, finished, gathered, play_out, seat, seated }
import ./history
import ./lobby
import ./main { play }
import ./match_helpers { gathered_match, start_match, started_match }
import ./match_turns
import ./moves
import ./screen_helpers { muted, wait_to_press }
import ./turns

with scenarios

// ## Telling namesakes apart

fn numbered(names: [Str]) -> List<Text> {
  ids = List.filled_by(names.size, i => Text("{i}"))
  var db = State {}
  for i, name in names { db.names.put(ids[i], name) }
  shown_names = ShownNames {}.including(db, ids)
  ids.map(id => shown_names.name_of(id))
}

expect numbered(["Sam", "Sam", "Sam (2)"]) == ["Sam", "Sam (2)", "Sam (2) (2)"]
expect numbered(["Sam (3)", "Sam", "Sam", "Sam"]) == ["Sam (3)", "Sam", "Sam (2)", "Sam (4)"]
expect numbered([" Sam", "SAM  ", "Sam"]) == [" Sam", "SAM (2)", "Sam (3)"]
expect numbered(["Émile", "émile", "Jo Ann", "JoAnn"]) == ["Émile", "émile", "Jo Ann", "JoAnn"]

// Controls aren't shown, so they don't tell two people apart. A number stays outside an isolate.
expect numbered(["Eve", "Eve \u{202e}", "\u{2067}eve"]) == ["Eve", "Eve (2)", "eve (3)"]

expect numbered(["דנה", " דנה", "דנה (2)"])
  == ["\u{2068}דנה\u{2069}", "\u{2068}דנה\u{2069} (2)", "\u{2068}דנה (2)\u{2069} (2)"]

const alike: List<Text> = ["Sam", "sam", " SAM ", "Sam (2)", "sam (3) ", "Sam (2) (2)", "Samuel"]

test "each gets their own name, or else the lowest number that's free" (picks: [u8; 11]) {
  names = picks.map(pick => alike[Int(pick) % alike.size][..])
  all_shown = numbered(names)
  for i, name in names {
    choices = [Text(name)] + List.filled_by(11, n => Text("{name.trim()} ({n + 2})"))
    first = choices.first_where(choice => {
      not all_shown[..i].any(earlier => earlier.trim().equals_no_case_ascii(choice.trim()))
    })

    expect first == all_shown[i]
  }
}

test "namesakes are numbered in the order that they joined, after the quizmaster" {
  play(() => {
    (party, di) = (gathered(["Quinn", "Sam", "sam", "Quinn"]), joined_as("Di", "Sam"))
    seat(party.quinn, party.id, [di])
    for person in party.players() + [party.quinn, di] {
      board = party.seen_by(person)
      expect board.quizmaster == "Quinn"
      expect board.players.map(it => it.name) == ["Sam", "sam (2)", "Quinn (2)", "Sam (3)"]
    }

    expect di.send(Server.account.my_name()) == "Sam"
    party.ann.send(Server.lobby.remove(party.id, party.id_of("Sam")))
    expect party.seen_by(di).players.map(it => it.name) == ["sam", "Quinn (2)", "Sam (2)"]
  })
}

test "a number that's part of someone's own name is skipped" {
  play(() => {
    party = gathered(["Quinn", "Sam", "Sam (2)", "Sam"])
    expect party.seen_by(party.bo).players.map(it => it.name) == ["Sam", "Sam (2)", "Sam (3)"]
  })
}

test "namesakes who are barred are told apart too, and change nobody else's name" {
  play(() => {
    party = gathered(["Quinn", "Sam", "Sam", "Sam"])
    for player in party.seen_by(party.quinn).players[..2] {
      party.quinn.send(Server.lobby.remove(party.id, player.id))
    }

    expect party.seen_by(party.quinn).barred.map(it => it.name) == ["Sam (2)", "Sam (3)"]
    for person in [party.quinn, party.cy] { expect party.seen_by(person).players[0].name == "Sam" }
  })
}

test "the looks and the results say which Sam" with test_tabs {
  play(() => {
    party = after_rounds(3, ["Sam", "Sam", "Sam", "Sam"])
    party.ann.send(Server.moves.look(party.id, party.seen_by(party.ann).players[2].id, 1))
    party.guess([90, 80])
    tab = party.open(party.ann)
    expect tab.is_visible("Sam asks") and tab.is_visible("Waiting for Sam (4).")
    expect tab.is_visible("Sam (2) looked at Sam (4)'s chime 1.")

    party.cy.send(Server.moves.guess(party.id, 95))
    expect becomes_true(3s, () => tab.is_visible("Sam (3) wins, off by 4."))
    expect tab.texts(css(".ranked .name")) == ["Sam (3)", "Sam (2)", "Sam (4)"]
    expect tab.texts(css(".lane h3")) == ["Sam (2)", "Sam (3)", "Sam (4)"]
  })
}

test "the second Sam keeps his number in every game, including the one that he asks" {
  play(() => {
    evening = started_match(names: ["Sam", "Sam", "Bo", "Cy"])
    (first, second) = (evening.quinn, evening.ann)
    expect evening.names() == ["Sam", "Sam (2)", "Bo", "Cy"]
    id = evening.ask(first, 84)
    expect seated(first, id) == ["Sam (2)", "Bo", "Cy"]
    play_out(id, [(second, 80), (evening.bo, 90), (evening.cy, 84)])

    next_id = evening.ask(second, 10)
    expect first.send(Server.board.show(next_id)).quizmaster == "Sam (2)"
    expect seated(first, next_id) == ["Sam", "Bo", "Cy"]
    expect first.send(Server.games.mine()).map(it => it.quizmaster) == ["Sam (2)", "Sam"]
    play_out(next_id, [(first, 8), (evening.bo, 12), (evening.cy, 20)])
    expect first.send(Server.history.mine()).map(it => it.quizmaster) == ["Sam (2)", "Sam"]
  })
}

test "the second Sam keeps his number when he becomes the host" with test_tabs {
  play(() => {
    evening = started_match(names: ["Sam", "Sam", "Sam", "Cy"])
    evening.drop(evening.quinn, "Sam")
    expect evening.cy.open_tab("/").has_text(css(".matches small"), "Hosted by Sam (2),")
    expect evening.open(evening.cy).is_visible("Sam (2) hosts")

    stranger = joined("Di").open_tab("/join/{evening.code}")
    expect stranger.is_visible("Sam (2) hosts")
    expect stranger.has_text(css(".hero"), "4 members have joined.")
    expect stranger.is_visible("It's too late to join this match.")
  })
}

fn next_line(tab: BrowserTab) -> List<Text> {
  wait(3s)
  tab.texts(css("aside .eyebrow"))
}

test "the next asker has the name that they have in this game, or else the next number"
    with test_tabs {
  play(() => {
    (party, di) = (finished([84, 80, 90], ["Quinn", "Sam", "Sam", "Cy"]), joined_as("Di", "Sam"))
    tabs = (party.players() + [party.quinn]).map(person => party.open(person))
    second_id = party.bo.send(Server.games.ask(party.id, "How many mugs?", 12))
    for tab in tabs { expect next_line(tab) == ["Next, Sam (2) asks"] }

    second = party.bo.send(Server.board.show(second_id))
    expect second.quizmaster == "Sam"
      and di.send(Server.lobby.invitation(second.code)).host == "Sam"
    seat(party.bo, second_id, [di])
    party.bo.send(Server.turns.call_off(second_id))
    _ = di.send(Server.games.ask(second_id, "How many hats?", 3))
    for tab in tabs { expect next_line(tab) == ["Next, Sam (3) asks"] }

    // In the game that was called off, he was the second Sam.
    expect next_line(party.bo.open_tab("/games/{second_id}")) == ["Next, Sam (2) asks"]
  })
}

// ## A name never changes the order of the text around it

test "a name's invisible ending doesn't reverse a warning or a look" with test_tabs {
  ending = each("\u{202e}", "\u{2069}\u{202e}", "\u{2067}")
  play(() => {
    party = after_rounds(0, ["Quinn", "Ann", "Eve{ending}", "Cy"])
    for i, number in [50, 61, 30] {
      party.players()[i].send(Server.moves.hang(party.id, 1, number))
    }

    party.ann.send(Server.moves.look(party.id, party.seen_by(party.ann).players[1].id, 1))
    ann = party.open(party.ann)
    expect ann.texts(css(".looks li")) == ["Ann looked at Eve's chime 1."]
    ann.type("Hang it at", "55")
    ann.click("Hang the chime")
    expect ann.texts(css("dialog h2")) == ["Eve's chime 1 rang at 61."]
  })
}

// Whether each figure is to the right of the last, with room for a name between them.
fn points_follow_names(tab: BrowserTab) -> Bool {
  boxes = tab.bounding_boxes(css(".scores strong"))
  boxes.size == 4 and [1, 2, 3].all(i => boxes[i].x - boxes[i - 1].x > 30.0)
}

test "a game's points are drawn in joining order, each to the right of its name" with test_tabs {
  set_time_limit(120s)
  (first, second) = each(("דנה", "יעל"), ("ليلى", "٤٢٣"), ("Ann\u{202e}", "Bo"))
  play(() => {
    evening = started_match(1, ["Quinn", first, second, "Cy"])
    _ = evening.play_quinns_game()
    tab = evening.open(evening.cy)
    expect tab.texts(css(".scores strong")) == ["3", "2", "1", "3"]
    expect points_follow_names(tab)
  })
}

// Right-to-left letters, digits and marks, and then every embedding and override.
const turning = "דم٤ﬡﻻ𐤀𞤀\u{61c}\u{200f}\u{202a}\u{202b}\u{202c}\u{202d}\u{202e}"
const isolate_starts = "\u{2066}\u{2067}\u{2068}"
const isolate_end = '\u{2069}'
const paragraph_ends = "\n\r\u{1c}\u{1d}\u{1e}\u{85}\u{2029}"

// Every name has this in it, and no ASCII that can be seen. So any such ASCII is the app's.
const middle = "ñ"

data DrawnName { before: [u8; 2], after: [u8; 3] }

fn DrawnName.text(self) -> Text { "{spell(@before)}{middle}{spell(@after)}" }

fn spell(picks: [u8]) -> Text {
  choices = "{turning}{isolate_starts}{isolate_end}{paragraph_ends} ²¡（".chars.list()
  picks.map(pick => Text("{choices[Int(pick) % choices.size]}")).join("")
}

// By Unicode's rules (UAX #9), text is drawn as it's stored if whatever could turn it is inside an
// isolate. An isolate ends with its paragraph, and mustn't take in any of the app's own words.
fn stays_in_order(text: Str) -> Bool {
  var depth = 0
  for c in text.chars {
    if isolate_starts.contains("{c}") {
      depth += 1
    } else if c == isolate_end {
      depth = max(depth - 1, 0)
    } else if paragraph_ends.contains("{c}") {
      depth = 0
    } else if if depth == 0 { turning.contains("{c}") } else { c is '!'..='~' } {
      return false
    }
  }

  depth == 0
}

fn letters_of(text: Str) -> List<Char> { text.chars.list().filter(unicode.is_letter) }

// This is much quicker than the scenes below, so it tries many more names.
test "a name keeps its letters, and turns nothing that follows it" (names: [DrawnName; 2]) {
  var db = State {}
  ids: List<Text> = ["0", "1", "2", "3"]
  for i, id in ids { db.names.put(id, names[i % 2].text()) }
  at = Moment.epoch()
  game = Game {
    code: none,
    quizmaster_id: "0",
    question: "?",
    asked_at: at,
    stage_began: at,
    player_ids: ids[1..],
  }

  shown = ShownNames.in_game(db, game)
  for i, id in ids {
    for name in [shown.name_of(id), unnumbered_name(db, id)] {
      expect stays_in_order("{name} 1") and letters_of(name) == letters_of(names[i % 2].text())
    }
  }
}

fn check_screen(tab: BrowserTab, address: Str) {
  tab.visit(address)
  text = tab.texts(css("main")).join(" ")
  expect text.contains(middle) and stays_in_order(text)
}

fn check_dialog(tab: BrowserTab, button: Str) {
  wait_to_press()
  tab.click(button)
  expect tab.texts(css("dialog h2")) is [text] and text.contains(middle) and stays_in_order(text)
  tab.press("escape")
}

// Each pair is used twice, so that some names have a number after them.
const awkward_pairs: List<(Text, Text)> = [
  ("דנה ñ", "ñم٤"),
  ("ñ\u{2069}\u{202e}", "ñ\u{2067}"),
  ("ד\u{85}ñד", "\u{202b}דñ\u{2069}ד"),
]

test "no name turns the text around it, in a game" with test_tabs {
  set_time_limit(120s)
  (one, other) = each(awkward_pairs)
  play(() => {
    (party, di) = (gathered([one, other, other, one]), joined_as("Di", one))
    (id, address) = (party.id, Text("/games/{party.id}"))
    seat(party.quinn, party.id, [di])
    ids = party.seen_by(di).players.map(it => it.id)
    party.quinn.send(Server.lobby.remove(id, ids[3]))
    (quinn, ann) = (party.open(party.quinn), party.open(party.ann))
    check_screen(quinn, address)
    for screen in [address, "/", "/join/{party.code}"] { check_screen(ann, screen) }

    party.start_and_play(3)
    check_screen(ann, address)
    check_dialog(ann, css(".seat-1 .tag:first-child button"))
    party.ann.send(Server.moves.look(id, ids[2], 3))
    check_screen(ann, address)
    ann.type("Your final guess", "83")
    check_dialog(ann, "Lock it in")

    party.guess([80])
    check_screen(quinn, address)
    check_dialog(quinn, "Go on without them")
    party.quinn.send(Server.turns.end_early(id, :guessing))
    _ = party.bo.send(Server.games.ask(id, "How many mugs?", 12))
    for screen in [address, "/history"] { check_screen(ann, screen) }
    check_screen(signed_in("admin").open_tab("/"), "/people")
  })
}

test "no name turns the text around it, in a match" with test_tabs {
  set_time_limit(120s)
  (one, other) = each(awkward_pairs)
  play(() => {
    evening = gathered_match(1, [one, other, other, one])
    address: Text = "/matches/{evening.id}"
    (quinn, cy) = (evening.open(evening.quinn), evening.open(evening.cy))
    for screen in [address, "/", "/join/{evening.code}"] { check_screen(cy, screen) }

    start_match(evening.quinn, evening.id)
    id = evening.play_quinns_game()
    check_screen(cy, "/games/{id}")
    check_screen(quinn, address)
    check_dialog(quinn, "Skip")
    check_dialog(quinn, css(".leaving button:nth-child(3)"))
    evening.quinn.send(Server.match_turns.end(evening.id))
    for screen in [address, "/games/{id}", "/history"] { check_screen(cy, screen) }
  })
}

// ## No name can copy the mark on a reader's own entry

// Whether just the rival's entry reads as the rival's name does.
fn has_one_rival(tab: BrowserTab, entries: Str) -> Bool {
  tab.texts(css(entries)).count(it => it == "Ann (you)") == 1
}

test "a rival called Ann (you) isn't shown as Ann is" with test_tabs {
  play(() => {
    evening = gathered_match(1, ["Quinn", "Ann (you)", "Ann", "Cy"])
    (rival, ann) = (evening.ann, evening.bo)
    tab = evening.open(ann)
    expect has_one_rival(tab, ".members .name")

    start_match(evening.quinn, evening.id)
    id = evening.ask(evening.quinn, 84)
    expect has_one_rival(muted(ann.open_tab("/games/{id}")), ".player h3")

    play_out(id, [(rival, 84), (ann, 85), (evening.cy, 90)])
    expect becomes_true(3s, () => tab.texts(css(".standings .total")) == ["3", "3", "2", "1"])
    expect tab.texts(css(".standings .member"))[1] == "1st Ann (you)"
    expect has_one_rival(tab, ".standings .name")
    expect tab.texts(css(".standings .member:has(svg)")) == ["3rd Ann You"]
  })
}

// A name is only ever text, so a picture is something that it can't copy. The reader is first in
// each list.
fn marks_only_the_first(tab: BrowserTab, rows: Str, entry: Str = "") -> Bool {
  tab.count(css("{rows} {entry} svg")) == 1
    and tab.count(css("{rows}:first-child {entry} svg")) == 1
}

// The button to drop a rival called "out" reads just as the host's own does.
const copies: List<Text> = ["Ann (you)", "Ann You", "Ann 👤 You", "Ann <svg></svg>", "out"]

test "in every list, the reader's entry has a mark that no other has" with test_tabs {
  copied = each(copies)
  play(() => {
    evening = gathered_match(1, ["Ann", copied, copied, "You"])
    reader = evening.quinn
    tab = evening.open(reader)
    expect marks_only_the_first(tab, ".members > li")

    start_match(reader, evening.id)
    tab.reload()
    expect marks_only_the_first(tab, ".standings tbody > tr")
    expect marks_only_the_first(tab, ".leaving button")

    evening.skip(reader)
    id = evening.ask(evening.ann, 84)
    tab.visit("/games/{id}")
    expect marks_only_the_first(tab, ".player", "h3")

    play_out(id, [(reader, 84), (evening.bo, 80), (evening.cy, 90)])
    expect becomes_true(5s, () => marks_only_the_first(tab, ".standings tbody > tr"))
  })
}

// A name never changes the order in which anything around it is drawn.
import test_tabs { BrowserTab, css }
import server/scenarios
import ./helpers { gathered, muted, start_game }
import ./main { play }
import ./match_helpers { gathered_match, play_out, start_match }
import ./moves

with scenarios

test "a name's invisible ending doesn't reverse a warning or a look" with test_tabs {
  ending = each("\u{202e}", "\u{2069}\u{202e}", "\u{2067}")
  play(() => {
    party = gathered(["Quinn", "Ann", "Eve{ending}", "Cy"])
    start_game(party.quinn, party.id)
    for seat, number in [50, 61, 30] {
      party.players()[seat].send(Server.moves.hang(party.id, 1, number))
    }

    party.ann.send(Server.moves.look(party.id, party.seen_by(party.ann).players[1].id, 1))
    ann = party.open(party.ann)
    expect ann.texts(css(".looks li")) == ["Ann looked at Eve's chime 1."]
    ann.type("Hang it at", "55")
    ann.click("Hang the chime")
    expect ann.texts(css("dialog h2")) == ["Eve's chime 1 rang at 61."]
  })
}

// Whether each figure is to the right of the last, with room for a name between them.
fn points_follow_names(tab: BrowserTab) -> Bool {
  boxes = tab.bounding_boxes(css(".scores strong"))
  boxes.size == 4 and [1, 2, 3].all(i => boxes[i].x - boxes[i - 1].x > 30.0)
}

test "a game's points are drawn in joining order, each to the right of its name" with test_tabs {
  set_time_limit(120s)
  (first, second) = each(("דנה", "יעל"), ("ليلى", "٤٢٣"), ("Ann\u{202e}", "Bo"))
  play(() => {
    evening = gathered_match(1, ["Quinn", first, second, "Cy"])
    start_match(evening.quinn, evening.id)
    _ = evening.play_quinns_game()
    tab = evening.open(evening.cy)
    expect tab.texts(css(".scores strong")) == ["3", "2", "1", "3"]
    expect points_follow_names(tab)
  })
}

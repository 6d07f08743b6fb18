// Long names, questions and numbers can be read whole, on a phone or a wider screen.
import test_tabs { css }
import server/scenarios { becomes_true }
import ../share/stage { rounds }
import ./account { joined, joined_as }
import ./games
import ./helpers { gathered, play_out, seat, start_game }
import ./lobby
import ./main { play }
import ./match_helpers { enroll, gathered_match, start_match }
import ./moves
import ./screen_helpers { fits_the_screen }

with scenarios

test "a long name and the largest number fit on a phone" with test_tabs {
  set_time_limit(120s)
  play(() => {
    (party, di) = (gathered(), joined("Dionysia".repeat(5)))
    seat(party.quinn, party.id, [di])
    start_game(party.quinn, party.id)
    for round in rounds {
      party.play_round(round)
      di.send(Server.moves.hang(party.id, round, 999_999_999_999))
    }

    tab = party.open(di)
    tab.resize(360, 740)
    expect not tab.overflows_horizontally(css("html"))
    expect not tab.overflows_horizontally(css(".porch"))

    party.guess([90, 80, 95])
    tab.type("Your final guess", "84")
    tab.click("Lock it in")
    expect not tab.overflows_horizontally(css("html"))
    expect tab.bounding_box(css("table")).width < 320.0
  })
}

test "two friends with one first name can be told apart on a phone" with test_tabs {
  set_time_limit(120s)
  play(() => {
    party = gathered(["Quinn", "Alexandra Johnson", "Alexandra Jackson", "Cy"])
    tab = party.open(party.quinn)
    tab.resize(390, 800)
    expect not tab.overflows_horizontally(css(".player h3"))
  })
}

test "no screen cuts off a name or a question, up to the longest" with test_tabs {
  set_time_limit(5m)
  (name, question) = each(
    (
      "Christopher Featherstonehaugh",
      "How many views has https://example.com/a_film_of_my_cat_on_the_sofa?",
    ),
    ("W".repeat(100), "W".repeat(200)),
  )
  width = each(360, 1000)
  play(() => {
    (party, di) = (gathered([name, name, "Bo", name], question), joined_as("Di", name))
    seat(party.quinn, party.id, [di])
    party.quinn.send(Server.lobby.remove(party.id, party.seen_by(di).players[3].id))
    quinn = party.open(party.quinn)
    quinn.resize(width, 800)
    expect quinn.texts(css(".barred .name")) == ["{name} (4)"] and fits_the_screen(quinn)

    tab = party.open(party.bo)
    tab.resize(width, 800)
    expect fits_the_screen(tab)

    party.start_and_play(3)
    party.ann.send(Server.moves.look(party.id, party.seen_by(party.ann).players[2].id, 1))
    party.guess([84, 80])
    tab.reload()
    expect fits_the_screen(tab)

    party.cy.send(Server.moves.guess(party.id, 999_999_999_999))
    _ = party.ann.send(Server.games.ask(party.id, question, 12))
    for address in ["/games/{party.id}", "/join/{party.code}", "/"] {
      tab.visit(address)
      expect fits_the_screen(tab)
    }

    // The history's rows are cards on a phone. On a wider screen, each is one line.
    tab.visit("/history")
    expect fits_the_screen(tab, table_may_scroll: width == 1000)
  })
}

test "eleven members' standings can be read on a phone, after three questions each" with test_tabs {
  set_time_limit(5m)
  name = each("Christopher Featherstonehaugh", "W".repeat(100))
  play(() => {
    evening = gathered_match(3, [name, name, "Bo", name])
    friends = List.filled_by(7, i => joined_as("friend{i}", name))
    enroll(evening.quinn, evening.id, friends)
    tab = evening.open(evening.quinn)
    tab.resize(390, 800)
    expect fits_the_screen(tab)

    tab.visit("/history")
    start_match(evening.quinn, evening.id)
    var last_id = ""
    for turn in 0..33 {
      var others = evening.everyone() + friends
      last_id = evening.ask(others.remove(turn % 11), 0, "W".repeat(200))
      play_out(last_id, List.filled_by(10, i => (others[i], i)))
      if turn == 1 {
        tab.visit("/matches/{evening.id}")
        expect fits_the_screen(tab)
        tab.visit("/history")
      }
    }

    // Member n scores 10 for asking, 11 - n in each earlier member's game, and 10 - n in the rest.
    for address in ["/matches/{evening.id}", "/games/{last_id}"] {
      tab.visit(address)
      expect becomes_true(3s, () => tab.count(css(".standings .total")) == 11)
      expect tab.texts(css(".standings .total"))
        == ["330", "303", "276", "249", "222", "195", "168", "141", "114", "87", "60"]
      expect fits_the_screen(tab)
    }

    expect tab.texts(css(".points")) == List.filled_by(10, i => Text("{10 - i}"))

    tab.visit("/history")
    expect not tab.overflows_horizontally(css("html"))
    expect not tab.overflows_horizontally(css(".past-matches td"))
  })
}

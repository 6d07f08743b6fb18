// A finished game's results, in a match or out of one.
import test_tabs { BrowserTab, css }
import server/scenarios { becomes_true }
import ../share/game { Number }
import ./games
import ./helpers { after_rounds, finished, play_out, seat, start_game }
import ./main { play }
import ./match_helpers { gathered_match, start_match, started_match }
import ./screen_helpers { fits_the_screen, muted }

with scenarios

fn results(tab: BrowserTab) -> Text { tab.texts(css(".outcome td")).join(", ") }

test "the last guess brings everyone the answer and the results" with test_tabs {
  play(() => {
    party = after_rounds(3)
    party.guess([90, 80])
    (bo, cy) = (party.open(party.bo), party.open(party.cy))
    expect bo.is_visible("Your final guess is 80.") and bo.is_visible("Waiting for Cy.")
    cy.type("Your final guess", "1200")
    cy.click("Lock it in")
    expect becomes_true(3s, () => bo.is_visible("Bo wins, off by 4."))
    expect cy.texts(css(".answer")) == ["84"]
    expect cy.texts(css("td")).join(" ")
      == "1st Bo 80 4 under 2nd Ann 90 6 over 3rd Cy 1,200 1,116 over"
  })
}

test "two exact guesses share the win" with test_tabs {
  play(() => {
    party = finished([84, 83, 84])
    tab = party.open(party.quinn)
    expect tab.is_visible("Ann and Cy share the win, exactly right.")
    expect tab.texts(css("td")).join(" ") == "1st Ann 84 Exact 1st Cy 84 Exact 3rd Bo 83 1 under"
  })
}

test "the results of a game that's not in a match have no points" with test_tabs {
  play(() => {
    party = finished([80, 90, 84])
    tab = party.open(party.bo)
    expect tab.texts(css("th")) == ["Player", "Guess", "Off by"]
    expect not tab.screen().lower_ascii().contains("point") and tab.count(css(".points")) == 0
  })
}

test "a game's results have each guess's points, and keep them after later games" with test_tabs {
  play(() => {
    evening = started_match()
    tab = muted(evening.bo.open_tab("/games/{evening.play_quinns_game()}"))
    expected = "1st Cy, 84 Exact, 3, 2nd Ann, 80 4 under, 2, 3rd Bo, 90 6 over, 1"
    expect tab.texts(css(".outcome th")) == ["Player", "Guess", "Points"]
    expect results(tab) == expected

    (tied, missed) = (evening.play_anns_game(), evening.play_bos_game())
    tab.reload()
    expect results(tab) == expected
    tab.visit("/games/{tied}")
    expect results(tab) == "1st Quinn, 8 2 under, 3, 1st Bo, 12 2 over, 3, 3rd Cy, 20 10 over, 1"
    tab.visit("/games/{missed}")
    expect results(tab) == "1st Ann, 499 1 under, 2, 2nd Quinn, 100 400 under, 1"
  })
}

// ## On a narrow screen

test "a game's points can be read on a phone, beside any name and guess" with test_tabs {
  set_time_limit(120s)
  (name, far) = each(("Bo", 90), ("Alexandra", 999_999_999), ("W".repeat(100), 999_999_999_999))
  play(() => {
    evening = started_match(1, ["Quinn", "Ann", name, "Cy"])
    id = evening.ask(evening.quinn, 84)
    play_out(id, [(evening.ann, 80), (evening.bo, far), (evening.cy, 84)])
    tab = muted(evening.ann.open_tab("/games/{id}"))
    tab.resize(390, 800)
    expect tab.texts(css(".points")) == ["3", "2", "1"] and fits_the_screen(tab)

    // A table that's too wide scrolls inside its card, without widening the page.
    expect not tab.overflows_horizontally(css(".outcome .card div"))
  })
}

test "outside a match, a far guess and its miss can be read on a phone" with test_tabs {
  set_time_limit(120s)
  (name, far) = (each("Bo", "W".repeat(100)), each(8_000_000, 999_999_999_999))
  play(() => {
    party = finished([80, far, 90], ["Quinn", "Ann", name, "Cy"])
    tab = party.open(party.ann)
    tab.resize(390, 800)
    expect results(tab).replace(", ", " ")
      == "1st Ann 80 4 under 2nd Cy 90 6 over 3rd {name} {far.with_commas()} {(far - 84).with_commas()} over"
    expect not tab.screen().lower_ascii().contains("point")
    expect fits_the_screen(tab) and not tab.overflows_horizontally(css(".outcome .card div"))
  })
}

test "no result is cut off, in a match or out of one, for any length of number or width of screen"
    with test_tabs {
  set_time_limit(5m)
  (is_in_match, digits) = (each(false, true), each(2, 6, 9, 12))
  answer: Number = Int(10).pow(digits) - 1
  play(() => {
    evening = gathered_match(1, ["Quinn", "Ann", "W".repeat(100), "Cy"])
    id = if is_in_match {
      start_match(evening.quinn, evening.id)
      evening.ask(evening.quinn, answer)
    } else {
      game_id = evening.quinn.send(Server.games.ask(none, "How many?", answer))
      seat(evening.quinn, game_id, evening.everyone())
      start_game(evening.quinn, game_id)
      game_id
    }

    // One has the longest guess, and another the longest miss.
    play_out(id, [(evening.ann, answer), (evening.bo, 0), (evening.cy, answer - 1)])
    tab = muted(evening.ann.open_tab("/games/{id}"))
    for width in [360, 390, 480, 540, 600, 900, 1024, 1100, 1280] {
      tab.resize(width, 800)
      expect results(tab).replace(", ", " ").contains("W 0 {answer.with_commas()} under")
      expect not tab.overflows_horizontally(css("html, .outcome .card :is(div, td, th)"))
    }
  })
}

test "a miss is shown once, in its own column only outside a match and where there's room"
    with test_tabs {
  set_time_limit(120s)
  is_in_match = each(false, true)
  play(() => {
    tab = if is_in_match {
      evening = started_match()
      muted(evening.bo.open_tab("/games/{evening.play_quinns_game()}"))
    } else {
      party = finished([80, 90, 84])
      party.open(party.bo)
    }

    for width in [390, 1280] {
      tab.resize(width, 800)
      (last_heading, last_row) = match (is_in_match, width) {
        (true, _) => ("Points", "3rd Bo, 90 6 over, 1")
        (false, 390) => ("Guess", "3rd Bo, 90 6 over")
        (false, _) => ("Off by", "3rd Bo, 90, 6 over")
      }

      expect tab.texts(css(".outcome th")).last() == last_heading
      expect results(tab).ends_with(last_row)
    }
  })
}

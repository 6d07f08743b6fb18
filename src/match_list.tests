import test_tabs { css }
import server/scenarios { kill, start }
import ./account { joined }
import ./helpers { play_out }
import ./history
import ./main { play }
import ./match_helpers { gathered_match, start_match, started_match }
import ./match_turns
import ./screen_helpers { muted }
import ./turns

with scenarios

test "the first screen lists a match while it's under way, and says whose turn it is to ask"
    with test_tabs {
  play(() => {
    evening = gathered_match()
    badges = css(".matches .badge")
    expect evening.quinn.open_tab("/").texts(badges) == ["Gathering"]
    expect joined("Mal").send(Server.match_list.under_way()).is_empty()

    start_match(evening.quinn, evening.id)
    _ = evening.play_quinns_game()
    evening.drop(evening.cy, "Cy")
    expect evening.bo.open_tab("/").texts(badges) == ["Under way"]
    expect evening.cy.open_tab("/").texts(badges) == ["Under way", "You left"]
    ann = muted(evening.ann.open_tab("/"))
    expect ann.texts(badges) == ["Under way", "Your turn to ask"]
    ann.click(css(".matches a"))
    expect ann.is_visible("Ask your question")

    id = evening.ask(evening.ann, 10)
    expect evening.ann.open_tab("/").texts(badges) == ["Under way"]
    evening.ann.send(Server.turns.call_off(id))
    evening.quinn.send(Server.match_turns.end(evening.id))
    expect not evening.ann.open_tab("/").is_visible("Your matches")
  })
}

test "after a restart, each member's history has the match, their place and its games"
    with test_tabs {
  play(() => {
    evening = started_match()
    _ = (evening.play_quinns_game(), evening.play_anns_game())
    evening.bo.send(Server.turns.call_off(evening.ask(evening.bo, 50)))
    _ = evening.play_bos_game()
    expect evening.cy.send(Server.match_list.past()).is_empty()
    evening.skip(evening.cy)
    kill()
    start([])
    for i, (total, place) in [("7", "1st"), ("7", "1st"), ("6", "3rd"), ("4", "4th")] {
      tab = muted(evening.everyone()[i].open_tab("/history"))
      expect tab.texts(css(".past-matches td:nth-last-child(4)")) == ["Quinn and Ann"]
      expect tab.texts(css(".past-matches td:nth-last-child(2)")) == [total]
      expect tab.texts(css(".past-matches td:last-child")) == [place]
      expect tab.texts(css("a[href^='/games/']")).sorted()
        == ["How many mugs?", "How many pages?", "How many steps?"]
      tab.click("A match of 1 question each")
      expect tab.is_visible("Quinn and Ann share the win, on 7 points.")
    }
  })
}

test "the history has a match that someone left before any game, and none without a winner" {
  has_game = each(false, true)
  play(() => {
    evening = started_match()
    evening.drop(evening.cy, "Cy")
    if has_game {
      play_out(evening.ask(evening.quinn, 84), [(evening.ann, 80), (evening.bo, 90)])
    }

    evening.quinn.send(Server.match_turns.end(evening.id))
    expect evening.cy.send(Server.history.mine()).is_empty()
    expect evening.cy.send(Server.match_list.past()).map(it => it.place)
      == if has_game { [4] } else { [] }
  })
}

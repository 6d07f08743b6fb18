// The gust that ends a round, and the sound that it makes.
import test_tabs { BrowserTab, css }
import server/scenarios { wait }
import ./helpers { after_rounds, gathered }
import ./main { play }

with scenarios

// The names under the chimes that swing in the next six seconds, in order.
fn watch_chimes(tab: BrowserTab) -> List<Text> {
  var seen = List<Text>()
  for _ in 0..24 {
    for seat, name in ["Ann", "Bo", "Cy"] {
      if tab.count(css(".seat-{seat} .ringing")) > 0 and not seen.has(name) { seen.push(name) }
    }

    wait(250ms)
  }

  seen
}

test "a round's end swings the chimes that rang, and can be heard again" with test_tabs {
  play(() => {
    party = after_rounds(1)
    tab = party.open(party.quinn)
    expect tab.is_visible("Round 1: the wind rang for Ann and Cy.")
    expect watch_chimes(tab).is_empty()

    party.play_round(2)
    expect watch_chimes(tab) == ["Bo", "Cy"]
    expect tab.is_visible("Round 2: the wind rang for Bo and Cy.")
    tab.click("Hear it again")
    expect watch_chimes(tab) == ["Bo", "Cy"]
  })
}

test "a gust plays with the sound on, which stays on after a reload" with test_tabs {
  set_time_limit(120s)
  play(() => {
    party = after_rounds(1)
    tab = party.open(party.ann)
    tab.click("Turn the sound on")
    tab.reload()
    tab.click("Hear Bo's note")
    tab.click("Hear it again")
    expect watch_chimes(tab) == ["Ann", "Cy"]
    expect tab.is_enabled("Turn the sound off") and tab.browser_messages().is_empty()
    tab.click("Turn the sound off")
    expect tab.is_enabled("Turn the sound on")
  })
}

fn can_play_sound(tab: BrowserTab) -> Bool { tab.count(css("[data-sound=awake]")) == 1 }

test "someone who comes back to a game from the first screen can hear it" with test_tabs {
  set_time_limit(120s)
  play(() => {
    tab = after_rounds(1).quinn.open_tab("/")
    expect not can_play_sound(tab)
    tab.click(css(".games a"))
    expect can_play_sound(tab)
  })
}

test "any click or key, on any screen, lets the sound play" with test_tabs {
  set_time_limit(5m)
  (screen, is_key) = (each(0..5), each(false, true))
  play(() => {
    party = gathered()
    address = ["/", "/ask", "/history", "/join/{party.code}", "/games/{party.id}"][screen]
    tab = party.ann.open_tab(address)
    if is_key { tab.press("a") } else { tab.click(css("h1")) }
    expect can_play_sound(tab)
  })
}

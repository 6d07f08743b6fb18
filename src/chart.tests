// The chart of a finished game.
import test_tabs { BrowserTab, css }
import server/scenarios
import ./helpers { finished }
import ./main { play }

with scenarios

test "the chart has every chime and guess, in its owner's lane" with test_tabs {
  play(() => {
    party = finished([90, 80, 95])
    tab = party.open(party.cy)
    expect tab.texts(css(".lane h3")) == ["Ann", "Bo", "Cy"]
    expect tab.texts(css(".lane.seat-1 b")) == ["120", "70", "85", "80"]
    expect tab.texts(css(".mark.rang b")) == ["50", "83", "70", "30", "60", "84"]
    expect tab.texts(css(".mark.silent b")) == ["100", "120", "85"]
    expect tab.texts(css(".mark.guess b")) == ["90", "80", "95"]
    expect tab.is_visible("The wind, 84")
  })
}

// How many pixels above the wind's line each mark is drawn.
fn heights(tab: BrowserTab) -> List<F64> {
  line = tab.bounding_boxes(css(".wind"))[0].y
  tab.bounding_boxes(css(".mark .dot")).map(box => line - (box.y + box.height / 2.0))
}

test "each mark is drawn at its number's distance from the wind" with test_tabs {
  set_time_limit(120s)
  play(() => {
    party = finished([90, 80, 95])
    tab = party.open(party.cy)
    drawn = heights(tab)
    distances = [-34.0, 16.0, -1.0, 6.0, 36.0, -14.0, 1.0, -4.0, -54.0, -24.0, 0.0, 11.0]
    pixels_per_step = drawn[4] / 36.0
    expect pixels_per_step > 2.0
    for i, distance in distances { expect (drawn[i] - distance * pixels_per_step).abs() < 1.0 }

    // Bo's 85 then stands well clear of the wind.
    tab.set_reduced_motion(true)
    tab.click("Zoom in on the wind")
    expect heights(tab)[6] > 20.0
  })
}

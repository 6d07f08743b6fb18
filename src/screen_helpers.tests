// Working and measuring any screen.
import test_tabs { BrowserTab, css }
import server/scenarios { wait }

// A test that presses anything with the sound on needs Chromium, which is slower.
pub fn muted(tab: BrowserTab) -> BrowserTab {
  tab.store(:device, "muted", "true")
  tab
}

// The page drops a press on a button that has only just moved, appeared or been pressed.
pub fn wait_to_press() { wait(1s) }

// Whether all that people have written can be read, with no mouse and no scrolling sideways. If a
// table may scroll in its own box, its cells still have to be whole.
pub fn fits_the_screen(tab: BrowserTab, table_may_scroll: Bool = false) -> Bool {
  width = tab.bounding_box(css("html")).width
  boxes = tab.bounding_boxes(css("main :is(.name, .badge, .total, button, a, strong)"))
  not tab.overflows_horizontally(css("html"))
    and not tab.overflows_horizontally(css("main :is(h1, h2, h3, p, a, strong, td, .name, .card)"))
    and (table_may_scroll or boxes.all(box => box.x >= 0.0 and box.x + box.width <= width))
}

// The mark on a reader's own entry, which no name can copy.
import test_tabs { BrowserTab, css }
import server/scenarios { becomes_true }
import ./helpers { muted }
import ./main { play }
import ./match_helpers { gathered_match, play_out, start_match }

with scenarios

// Whether just the rival's entry reads as the rival's name does.
fn has_one_rival(tab: BrowserTab, entries: Str) -> Bool {
  tab.texts(css(entries)).count(it => it == "Ann (you)") == 1
}

test "a rival called Ann (you) isn't shown as Ann is" with test_tabs {
  play(() => {
    evening = gathered_match(1, ["Quinn", "Ann (you)", "Ann", "Cy"])
    (rival, ann) = (evening.ann, evening.bo)
    tab = evening.open(ann)
    expect has_one_rival(tab, ".members .name")

    start_match(evening.quinn, evening.id)
    id = evening.ask(evening.quinn, 84)
    expect has_one_rival(muted(ann.open_tab("/games/{id}")), ".player h3")

    play_out(id, [(rival, 84), (ann, 85), (evening.cy, 90)])
    expect becomes_true(3s, () => tab.texts(css(".standings .total")) == ["3", "3", "2", "1"])
    expect tab.texts(css(".standings .member"))[1] == "1st Ann (you)"
    expect has_one_rival(tab, ".standings .name")
    expect tab.texts(css(".standings .member:has(svg)")) == ["3rd Ann You"]
  })
}

// ## Any name, in every list

// A name is only ever text, so a picture is something that it can't copy. The reader is first in
// each list.
fn marks_only_the_first(tab: BrowserTab, rows: Str, entry: Str = "") -> Bool {
  tab.count(css("{rows} {entry} svg")) == 1
    and tab.count(css("{rows}:first-child {entry} svg")) == 1
}

// The button to drop a rival called "out" reads just as the host's own does.
const copies: List<Text> = ["Ann (you)", "Ann You", "Ann 👤 You", "Ann <svg></svg>", "out"]

test "in every list, the reader's entry has a mark that no other has" with test_tabs {
  copied = each(copies)
  play(() => {
    evening = gathered_match(1, ["Ann", copied, copied, "You"])
    reader = evening.quinn
    tab = evening.open(reader)
    expect marks_only_the_first(tab, ".members > li")

    start_match(reader, evening.id)
    tab.reload()
    expect marks_only_the_first(tab, ".standings tbody > tr")
    expect marks_only_the_first(tab, ".leaving button")

    evening.skip(reader)
    id = evening.ask(evening.ann, 84)
    tab.visit("/games/{id}")
    expect marks_only_the_first(tab, ".player", "h3")

    play_out(id, [(reader, 84), (evening.bo, 80), (evening.cy, 90)])
    expect becomes_true(5s, () => marks_only_the_first(tab, ".standings tbody > tr"))
  })
}

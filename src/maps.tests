// What the maps look like. These need a layout, so they run in a real browser.
import test_tabs { BrowserTab, css }
import server/scenarios
import ./links { Group }
import ./main { play }
import ./people { leader }
import ./quantities { add_quantity }
import ./sample
import ./papers

// `map` selects one map.
fn expect_nothing_hides_a_mark(tab: BrowserTab, map: Str) {
  frame = tab.bounding_box(css(map))
  marks = tab.bounding_boxes(css("{map} .edge rect"))
  papers = tab.bounding_boxes(css("{map} .node > *"))
  for i, mark in marks {
    expect not (marks[..i] + papers).any(it => it.overlaps(mark))
    expect frame.x <= mark.x and mark.x + mark.width <= frame.x + frame.width
    expect frame.y <= mark.y and mark.y + mark.height <= frame.y + frame.height
  }
}

test "four papers that are all linked show their six marks" with scenarios, test_tabs {
  set_time_limit(2m)
  play(() => {
    lea = leader()
    lea.send(Server.sample.load())
    papers = Map.of(lea.send(Server.papers.list()), it => (Text(it.citation.name), it.id))
    group = Group { ann: lea, quantity: add_quantity(lea, "Sign"), papers }
    group.record(["MTW = -1 Wald", "MTW = -1 Weinberg", "MTW = -1 Carroll"])
    group.record(["Wald = 1 Weinberg", "Wald = 1 Carroll", "Weinberg = 1 Carroll"])
    tab = lea.open_tab("/quantities/{group.quantity}")
    tab.resize(each(1280, 390), 900)
    expect tab.texts(css(".map .edge")) == ["−1", "−1", "−1", "1", "1", "1"]
    expect_nothing_hides_a_mark(tab, ".map")
    tab.click(css(".map [aria-label$='MTW = −1 × Weinberg'] text"))
    expect tab.texts(css("h1")) == ["Link 2 Accepted"]
  })
}

test "a long name covers no mark, on a quantity's map or a loop's" with scenarios, test_tabs {
  set_time_limit(2m)
  play(() => {
    group = Group.named(["A", "B", "C", "Mukhanov, Feldman & Brandenberger"])
    group.record(["A = 1 B", "B = 1 C", "C = 1 D", "A = -1/2 D", "D = 2 A"])
    tab = group.ann.open_tab("/quantities/{group.quantity}")
    tab.resize(each(1280, 390), 900)
    expect tab.texts(css(".map .edge")) == ["1", "1", "1", "−1/2", "2"]
    expect_nothing_hides_a_mark(tab, ".map")

    tab.visit("/clashes")
    expect tab.texts(css(".map .edge")) == ["1", "1", "1", "−1/2", "1", "1", "1", "2"]
    for n in 1..=2 {
      expect_nothing_hides_a_mark(tab, "article:nth-of-type({n}) .map")
    }
  })
}

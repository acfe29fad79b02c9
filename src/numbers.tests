// How numbers are laid out. These need a layout, so they run in a real browser.
import test_tabs { BrowserTab, css }
import server/scenarios
import ./links { Group, formulas }
import ./main { play }

// Each whole number, and each half of a fraction, has to be on one line and in the window.
fn expect_whole_numbers(tab: BrowserTab, width: Int) {
  selector = css(".factor > :not(.stacked), .stacked > :not(.sr-only)")
  boxes = tab.bounding_boxes(selector)
  for i, digits in tab.texts(selector) {
    box = boxes[i]
    if digits.size > 12 { continue }

    // A digit is nearly half as wide as its line is high. Two lines would quarter that.
    expect box.width > 0.3 * F64(digits.size) * box.height
    expect 0.0 <= box.x and box.x + box.width <= F64(width)
  }
}

test "a factor between long names stays on one line" with scenarios, test_tabs {
  set_time_limit(2m)
  width = each(1280, 390)
  play(() => {
    group = Group.named([
      "Mukhanov, Feldman & Brandenberger",
      "Bardeen, Steinhardt & Turner",
      "Kodama & Sasaki",
    ])
    group.record(["A = -120 B", "A = 1000 B", "A = -1/100000000000 C"])
    address = "/quantities/{group.quantity}"
    tab = group.ann.open_tab(address)
    tab.resize(width, 900)
    expect formulas(tab, ".links .factor") == ["−1/100000000000", "1000", "−120"]
    expect_whole_numbers(tab, width)
    for other in ["{address}/links/1", "{address}/links/2", "{address}/links/3", "/clashes"] {
      tab.visit(other)
      expect_whole_numbers(tab, width)
    }
  })
}

// How numbers are laid out. These need a layout, so they run in a real browser.
import test_tabs { BrowserTab, css }
import server/scenarios
import ./group { Group, new_formula }
import ./main { play }
import ./formulas
import ./screens { open_in, printed }

// Each whole number, and each half of a fraction, has to be on one line and in the window.
fn expect_whole_numbers(tab: BrowserTab, width: Int) {
  selector = css(".factor > :not(.stacked), .stacked > :not(.sr-only)")
  boxes = tab.bounding_boxes(selector)
  for i, digits in tab.texts(selector) {
    box = boxes[i]
    if digits.size > 12 { continue }

    // A digit is nearly half as wide as its line is high. Two lines would quarter that.
    expect box.width > 0.3 * F64(digits.size) * box.height
    expect 0.0 <= box.x and box.x + box.width <= F64(width)
  }
}

test "a factor between long names stays on one line" with scenarios, test_tabs {
  set_time_limit(2m)
  width = each(1280, 390)
  play(() => {
    group = Group(names: [
      "Mukhanov, Feldman & Brandenberger",
      "Bardeen, Steinhardt & Turner",
      "Kodama & Sasaki",
    ])
    group.record(["A = -120 B", "A = 1000 B", "A = -1/100000000000 C"])
    address = "/quantities/{group.quantity}"
    tab = group.ann.open_tab(address)
    tab.resize(width, 900)
    expect printed(tab, ".links .factor") == ["−1/100000000000", "1000", "−120"]
    expect_whole_numbers(tab, width)
    for other in ["{address}/links/1", "{address}/links/2", "{address}/links/3", "/clashes"] {
      tab.visit(other)
      expect_whole_numbers(tab, width)
    }
  })
}

test "a formula that wraps keeps each number with its sign, also in its fixed TeX"
    with scenarios, test_tabs {
  set_time_limit(2m)
  play(() => {
    group = Group.for_formulas()
    group.record_for("g", "A = 999999999998 B")
    fixed = `\pi~abcdefghijklmnopq-123456789012rstuvwxyz987654321098`
    id = group.add_formula("Long", "A", "-999999999999 {fixed} R, -1 g^-9 = -1/999999999999 g")
    group.record_for("R", "A = -1 B")
    tab = open_in(group, id, "B")
    tab.resize(390, 900)
    expect_whole_numbers(tab, 390)
    expect tab.texts(css(".recorded .unbroken")) == ["-123456789012", "987654321098"]
    expect tab.bounding_boxes(css(".unbroken")).all(it => it.width > 3.6 * it.height)

    // The second term's denominator has 108 digits, so its sign could be left on a line above.
    sign_and_number = tab.bounding_boxes(css(".converted mark"))[1]
    number = tab.bounding_boxes(css(".converted mark .factor"))[1]
    expect number.x > sign_and_number.x + 10.0 and number.y < sign_and_number.y + 10.0
  })
}

table Name | spelling: Str {
  short    | "MTW"
  long     | "Mukhanov, Feldman & Brandenberger"
  unbroken | "SchwarzschildEinsteinHilbertBrandenbergerMukhanovFeldman"
}

type Digits = Int where 1 <= it <= 12
data Typed { is_negative: Bool, above: Digits, below: Digits? }

// Nothing cancels, so each half keeps its digits.
fn Typed.text(self) -> Text {
  below = @below.map(it => "/1{"0".repeat(it - 1)}") else ""
  "{if @is_negative { "-" } else { "" }}{"9".repeat(@above)}{below}"
}

type Width = Int where 390 <= it <= 1280

test "on every screen, numbers are whole and clear of the names, whatever the window and names" (
  names: [Name; 4],
  factors: [Typed; 4],
  width: Width,
) with scenarios, test_tabs {
  set_time_limit(3m)
  play(() => {
    group =
      Group(names: List.filled_by(3, i => "{names[i].spelling} {i}")).about_new(names[3].spelling)
    (a, b, c) = (factors[0].text(), factors[1].text(), factors[2].text())
    group.record(["A = {a} B", "B = {b} C", "A = {c} C", "A = 7 B"])
    (from, to, quantity) = (group.papers["A"], group.papers["C"], group.quantity)
    formula = new_formula("F", from, "{factors[3].text()} {quantity} = -7 {quantity}^-1", true)
    id = group.ann.send(Server.formulas.add(formula))
    tab = group.ann.open_tab("/")
    tab.resize(width, 900)
    for address in [
      "/",
      "/?from={from}&to={to}",
      "/quantities/{quantity}",
      "/quantities/{quantity}/links/1",
      "/clashes",
      "/formulas",
      "/formulas/{id}?to={to}",
    ] {
      tab.visit(address)
      expect_whole_numbers(tab, width)
      if tab.count(css(".term")) > 0 {
        terms = tab.bounding_boxes(css(".term > *"))
        expect not tab.bounding_boxes(css(".product > .factor"))
          .any(it => terms.any(term => term.overlaps(it)))
      }

      // A number that has to be scrolled to may be seen in part. On Formulas, only names do.
      expect not tab.overflows_horizontally(css("main, section .data-table"))
    }
  })
}

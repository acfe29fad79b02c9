// What the maps look like. These need a layout, so they run in a real browser.
import test_tabs { BoundingBox, BrowserTab, css }
import server/scenarios
import ./group { Group, add_quantity }
import ./main { play }
import ./people { leader }
import ./sample
import ./papers

// `map` selects one map.
fn expect_nothing_hides_a_mark(tab: BrowserTab, map: Str) {
  frame = tab.bounding_box(css(map))
  marks = tab.bounding_boxes(css("{map} .edge rect"))
  papers = tab.bounding_boxes(css("{map} .node > *"))
  for i, mark in marks {
    expect not (marks[..i] + papers).any(it => it.overlaps(mark))
    expect frame.x <= mark.x and mark.x + mark.width <= frame.x + frame.width
    expect frame.y <= mark.y and mark.y + mark.height <= frame.y + frame.height
  }
}

test "four papers that are all linked show their six marks" with scenarios, test_tabs {
  set_time_limit(2m)
  play(() => {
    lea = leader()
    lea.send(Server.sample.load())
    papers = Map.of(lea.send(Server.papers.list()), it => (Text(it.citation.name), it.id))
    group = Group { ann: lea, quantity: add_quantity(lea, "Sign"), papers }
    group.record(["MTW = -1 Wald", "MTW = -1 Weinberg", "MTW = -1 Carroll"])
    group.record(["Wald = 1 Weinberg", "Wald = 1 Carroll", "Weinberg = 1 Carroll"])
    tab = lea.open_tab("/quantities/{group.quantity}")
    tab.resize(each(1280, 390), 900)
    expect tab.texts(css(".map .edge")) == ["−1", "−1", "−1", "1", "1", "1"]
    expect_nothing_hides_a_mark(tab, ".map")
    tab.click(css(".map [aria-label$='MTW = −1 × Weinberg'] text"))
    expect tab.texts(css("h1")) == ["Link 2 Accepted"]
  })
}

test "a long name covers no mark, on a quantity's map or a loop's" with scenarios, test_tabs {
  set_time_limit(2m)
  play(() => {
    group = Group(names: ["A", "B", "C", "Mukhanov, Feldman & Brandenberger"])
    group.record(["A = 1 B", "B = 1 C", "C = 1 D", "A = -1/2 D", "D = 2 A"])
    tab = group.ann.open_tab("/quantities/{group.quantity}")
    tab.resize(each(1280, 390), 900)
    expect tab.texts(css(".map .edge")) == ["1", "1", "1", "−1/2", "2"]
    expect_nothing_hides_a_mark(tab, ".map")

    tab.visit("/clashes")
    expect tab.texts(css(".map .edge")) == ["1", "1", "1", "−1/2", "1", "1", "1", "2"]
    for n in 1..=2 {
      expect_nothing_hides_a_mark(tab, "article:nth-of-type({n}) .map")
    }
  })
}

// ## Any map

fn numbers(tab: BrowserTab, selector: Str, attributes: [Str]) -> List<F64> {
  attributes.flat_map(name => {
    text = tab.attribute(css(selector), name) else panic("{selector} has no {name}")
    text.words().list().filter_map(it => it.to_float())
  })
}

// Points all along a line, as boxes of its thickness, in the map's own coordinates.
fn points_on(tab: BrowserTab, line: Str) -> List<BoundingBox> {
  [x0, y0, x1, y1, x2, y2] =
    numbers(tab, "{line} path:first-child", ["d"]) else panic("not a curve")
  List.filled_by(201, i => {
    (t, u) = (F64(i) / 200.0, 1.0 - F64(i) / 200.0)
    x = u * u * x0 + 2.0 * u * t * x1 + t * t * x2
    y = u * u * y0 + 2.0 * u * t * y1 + t * t * y2
    BoundingBox { x: x - 1.0, y: y - 1.0, width: 2.0, height: 2.0 }
  })
}

// The selector of each line of the map in `holder`, in the order that they're drawn.
fn lines_in(tab: BrowserTab, holder: Str) -> List<Text> {
  List.filled_by(tab.count(css("{holder} .edge")), i => "{holder} .map > g:nth-of-type({i + 1})")
}

fn expect_readable(tab: BrowserTab, holder: Str) {
  lines = lines_in(tab, holder)
  points = lines.map(it => points_on(tab, it))
  var marked = 0
  for i, line in lines {
    if tab.count(css("{line} text")) == 0 { continue }
    marked += 1
    [x, y, width, height] =
      numbers(tab, "{line} rect", ["x", "y", "width", "height"]) else panic("not a box")
    for j, along in points {
      expect along.any(it => it.overlaps(BoundingBox { x, y, width, height })) == (i == j)
    }

    (text, box) = (tab.bounding_box(css("{line} text")), tab.bounding_box(css("{line} rect")))
    expect box.x <= text.x and text.x + text.width <= box.x + box.width
  }

  if marked > 0 { expect_nothing_hides_a_mark(tab, "{holder} .map") }
  expect tab.has_text(css(holder), "left out") == (marked < lines.size)
}

table Name | spelling: Str {
  short    | "MTW"
  long     | "Mukhanov, Feldman & Brandenberger"
  widest   | "WWWWWWWWWWWWWWWWWWWWWWWW"
  japanese | "小林・益川・南部"
}

table Ratio | typed: Str {
  one       | "1"
  minus_one | "-1"
  half      | "-1/2"
  longest   | "999999999999/7"
}

type PaperIndex = Int where 0 <= it <= 6
type DrawnLinks = List<(PaperIndex, Ratio, PaperIndex)> where it.size <= 14

test "on any map, a mark is whole and on its own line alone, or is said to be left out" (
  names: [Name; 7],
  links: DrawnLinks,
  is_phone: Bool,
) with scenarios, test_tabs {
  set_time_limit(3m)
  play(() => {
    group = Group(names: List.filled_by(7, i => "{i} {names[i].spelling}"))
    letters = group.papers.keys()
    group.record(["A = -1/2 B"])
    for (left, ratio, right) in links {
      if left != right {
        group.record(["{letters[left]} = {ratio.typed} {letters[right]}"])
      }
    }

    tab = group.ann.open_tab("/quantities/{group.quantity}")
    tab.resize(if is_phone { 390 } else { 1280 }, 900)
    expect_readable(tab, "section:has(.map)")
    tab.visit("/clashes")

    // The later cards aren't laid out until they come into view.
    for n in 1..=min(5, tab.count(css("article"))) {
      expect_readable(tab, "article:nth-of-type({n})")
    }
  })
}

test "a crowded map says that it leaves marks out, and those links' lines still open them"
    with scenarios, test_tabs {
  set_time_limit(3m)
  play(() => {
    group = Group(names: List.filled_by(8, i => "Paper {i}"))
    letters = group.papers.keys()
    for i, left in letters {
      for right in letters[..i] { group.record(["{left} = -120 {right}"]) }
    }

    tab = group.ann.open_tab("/quantities/{group.quantity}")
    expect_readable(tab, "section:has(.map)")
    expect tab.has_text(css("section:has(.map)"), "Some marks are left out")

    lines = lines_in(tab, "section:has(.map)")
    points = lines.map(it => points_on(tab, it))
    for i, line in lines {
      if tab.count(css("{line} text")) > 0 { continue }
      others = (points[..i] + points[i + 1..]).flat_map(it => copy it)
      spot = points[i][30..170].first_where(it => not others.any(other => other.overlaps(it)))
        else panic("a line is hidden by others")
      tab.point_at(css(".map"), spot.x + 1.0, spot.y + 1.0)
      tab.pointer_down()
      tab.pointer_up()
      expect tab.address().ends_with("/links/{i + 1}")
      tab.back()
    }
  })
}

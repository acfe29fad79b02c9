// Scenes that each go through several features at once. The first is README.md's example.
import test_tabs { BrowserTab, css }
import server/scenarios { checkpoint, set_peer, wait }
import ./group { Group, add_paper, add_quantity, retirement }
import ./main { play }
import ./people { leader, researcher }
import ./retirement_mail { only_mail }
import ./screens { open_convert, open_in, pick, printed, screen_of }

fn copied_lines(tab: BrowserTab) -> List<Text> {
  tab.click("Copy as LaTeX")
  (tab.copied() else "").lines().map(it => Text(it))
}

test "the sample converts from Birrell & Davies to Carroll" with scenarios, test_tabs {
  play(() => {
    tab = leader().open_tab("/")
    tab.click("Try it with a sample")
    tab.click("Load it")
    pick(tab, "From", "Birrell & Davies")
    pick(tab, "To", "Carroll")
    expect tab.texts(css("summary > :first-child")) == [
      "Metric Through Wald",
      "Ricci scalar Disputed Through Weinberg, MTW",
      "Riemann tensor Compared directly",
    ]

    expect printed(tab, "summary .factor") == ["−1", "1", "−1"]
    expect tab.texts(css(".unconnected a"))
      == ["Levi-Civita symbol", "Quartic coupling", "SU(3) generators"]
    expect copied_lines(tab)[..2] == ["% Disputed: Ricci scalar", `\begin{align*}`]
  })
}

test "a link and a formula each give their own reason for a lock, and for a refused removal"
    with scenarios, test_tabs {
  play(() => {
    (group, bo) = (Group(names: ["A", "B", "C"], symbols: "g T"), researcher("bo"))
    _ = bo.send(group.recording("A = 2 B"))
    _ = bo.send(group.adding_formula("Flat", "A", "1 g = 0"))
    _ = bo.send(group.adding_formula("Vacuum", "C", "1 T = 0"))
    linked = "Others have linked this, so only a leader can edit it."
    used = "Someone else's formula uses this, so only a leader can edit it."
    for (target, lock, refusal) in [
      ("A", linked, "A link mentions this paper, so it has to stay."),
      ("C", used, "A formula is from this paper, so it has to stay."),
      ("g", linked, "This quantity has links, so it has to stay."),
      ("T", used, "A formula uses this quantity, so it has to stay."),
    ] {
      expect group.ann.open_tab(screen_of(group, target)).texts(css("main > header > small"))
        == [lock]
      expect leader().open_tab(screen_of(group, target)).texts(css("main > header button"))
        == ["Edit"]
      expect leader().send(group.removing(target)) fails e and e.message == refusal
    }
  })
}

test "a retirement lets two links in, leaves one held and makes a formula fail, as was told"
    with scenarios, test_tabs {
  play(() => {
    group = Group(symbols: "x", links: ["A = 1 B", "A = 2 B", "A = 3 B", "B = 1/2 A"])
    _ = group.add_formula("Unit", "A", "1 x^2 = 1", is_ticked: true)
    office = leader().open_tab("/quantities/{group.quantity}/links/1")
    office.click(css("main > header button"))
    expect office.texts(css(".consequences li")) == [
      "Links 2, 4 will be accepted.",
      "Link 3 will still be held.",
      "1 pair of papers will convert by a different factor.",
      "The formula Unit will begin failing.",
    ]

    office.type("Why is it being retired?", "A slip.")
    office.click("Retire for good")
    tab = open_convert(group, "A", "B")
    expect printed(tab, "summary .equation") == ["x A = 2 × x B"]
    expect tab.texts(css("main .badge")) == ["Disputed"] and tab.texts(css("nav .badge")) == ["2"]
    tab.click(css("summary strong"))
    expect tab.texts(css(".alert a")) == ["held link 3", "Unit"]
    expect copied_lines(tab).filter(it => it.starts_with("%")) == ["% Disputed: Coupling"]
  })
}

test "a formula with fonts and an accent is converted and copied" with scenarios, test_tabs {
  play(() => {
    var group = Group()
    for (name, symbol, link) in [
      ("p", `\mathbf{p}`, "A = -1 B"),
      ("phi", `\bar\phi`, "A = 1/2 B"),
      ("H", `\cal H`, "A = 3 B"),
    ] {
      group.quantities[name] = add_quantity(group.ann, name, symbol: symbol)
      group.record_for(name, link)
    }

    tab = open_in(group, group.add_formula("Mixed", "A", "1 p^2, -4 phi^2 = 1 H p"), "B")
    expect printed(tab, ".converted span.coefficient") == [""]
    expect printed(tab, ".converted mark") == ["−", "−3"]
    expect copied_lines(tab)[1] == `  \mathbf{p}^{2} - (\bar\phi)^{2} = -3 {\cal H} \mathbf{p}`
  })
}

const mukhanov = "Mukhanov, Feldman & Brandenberger"
const kodama = "Kodama & Sasaki"

fn with_long_names() -> Group {
  Group(names: [mukhanov, kodama], links: ["A = -1/100000000000 B"])
}

test "a map shortens a long factor and name, but not for a screen reader"
    with scenarios, test_tabs {
  play(() => {
    group = with_long_names()
    tab = group.ann.open_tab(screen_of(group, "R"))
    expect tab.texts(css(".map .edge")) == ["−1/100000…"]
    expect tab.texts(css(".map .node")) == ["Mukhanov, Feldman & B…", kodama]
    expect tab.attribute(css(".map .edge"), "aria-label")
      == "Link 1, accepted: {mukhanov} = −1/100000000000 × {kodama}"
  })
}

test "a quantity is only given in terms of a paper that a link mentions" with scenarios, test_tabs {
  play(() => {
    group = with_long_names()
    tab = group.ann.open_tab("/papers/{add_paper(group.ann, "Wald")}")
    tab.click("Ricci scalar")
    expect tab.value("In terms of") == mukhanov
    for (typed, shown) in [("Wald", mukhanov), ("kod", kodama)] {
      tab.type("In terms of", typed)
      tab.press("tab")
      expect tab.value("In terms of") == shown
    }

    tab.reload()
    expect tab.value("In terms of") == kodama
    expect printed(tab, ".conventions tbody tr")[0] == "{kodama} R is the reference 0"
  })
}

test "a mail that had to wait has the names at the time of sending" with scenarios {
  play(() => {
    group = Group(links: ["A = 2 B"])
    set_peer("smtp", :down)
    leader().send(retirement(group.quantity, 1))
    wait(5s)
    _ = leader().send(group.renaming_paper("A", "Adams"))
    since = checkpoint()
    set_peer("smtp", :ok)
    wait(5m)
    expect only_mail(since, "ann").body.lines()[0] == "Adams = 2 × B"
  })
}

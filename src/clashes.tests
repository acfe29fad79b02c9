import test_tabs { css }
import server/scenarios { becomes_true }
import ./group { Group }
import ./main { play }
import ./people { leader }
import ./screens { open_convert, printed }

test "the leader is shown the whole loop, and what it multiplies to" with scenarios, test_tabs {
  play(() => {
    _ = Group.with_clash()
    tab = leader().open_tab("/clashes")
    expect printed(tab, ".verdict .equation") == ["R A = 2/5 × R D", "R A = −2/15 × R D"]
    expect printed(tab, ".round-trip") == ["−1/2 × 1/3 × 4/5 × 5/2 = −1/3 ≠ 1"]
    expect printed(tab, ".steps .equation")
      == ["R A = 2/5 × R D", "R A = −1/2 × R B", "R B = 1/3 × R C", "R C = 4/5 × R D"]
    expect tab.texts(css(".steps .byline"))
      == ["Link 4, by ann", "Link 1, by ann", "Link 2, by ann, read backward", "Link 3, by ann"]
    expect tab.texts(css(".map .edge")) == ["−1/2", "1/3", "4/5", "2/5"]
    expect tab.texts(css(".steps .note"))[0] == "Checked A = 2/5 D."
  })
}

test "new clashes reach the leader's open screen, oldest first" with scenarios, test_tabs {
  play(() => {
    (group, tab) = (Group(), leader().open_tab("/clashes"))
    expect tab.has_text(css(".empty"), "No link is held.") and tab.count(css("nav .badge")) == 0
    group.record(["A = 2 B", "B = 2 A", "B = 1/2 A"])
    group.about_new("Metric").record(["A = 1 B", "A = -1 B"])
    expect becomes_true(15s, () => tab.texts(css("nav .badge")) == ["2"])
    expect tab.texts(css("article h2")) == ["Ricci scalar", "Metric"]
  })
}

test "a conversion is flagged only if it uses a link in a broken loop" with scenarios, test_tabs {
  play(() => {
    group = Group.with_clash()
    (to, flags) = each(("A", 0), ("B", 1))
    tab = open_convert(group, "E", to)
    expect tab.count(css("summary .badge", text: "Disputed")) == flags
  })
}

// Two chains join A and C, and the held link contradicts both, though only one is shown with it.
test "a conversion is flagged whichever way round a held link's papers are chosen"
    with scenarios, test_tabs {
  play(() => {
    group = Group()
    group.record(["A = 1 B", "D = 1 C", "B = 1 C", "A = 1 D", "A = -1 C"])
    (from, to) = each(("A", "C"), ("C", "A"))
    tab = open_convert(group, from, to)
    expect tab.count(css("summary .badge", text: "Disputed")) == 1
  })
}

test "each link in a loop shows that loop on its own screen" with scenarios, test_tabs {
  play(() => {
    group = Group.with_clash()
    (number, loops) = each((4, 1), (2, 1), (5, 0))
    tab = group.ann.open_tab("/quantities/{group.quantity}/links/{number}")
    expect tab.count(css(".round-trip")) == loops
  })
}

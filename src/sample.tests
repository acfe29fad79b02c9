import test_tabs { css }
import server/scenarios { wait }
import ./links { Group, formulas }
import ./main { play }
import ./people { leader, researcher }

test "a leader loads the sample, which has one clash" with scenarios, test_tabs {
  play(() => {
    tab = leader().open_tab("/")
    tab.click("Try it with a sample")
    tab.click("Load it")
    expect tab.count(css(".recent li")) == 6 and not tab.is_visible("Try it with a sample")
    tab.visit("/clashes")
    expect formulas(tab, ".round-trip") == ["−1 × −1 × 1 × 1 × −1 = −1 ≠ 1"]
    tab.visit("/?from=linde&to=srednicki")
    expect formulas(tab, "summary .equation") == ["λ Linde = 1/6 × λ Srednicki"]
  })
}

test "only a leader loads the sample, and only into an empty reference" with scenarios, test_tabs {
  play(() => {
    bo = researcher("bo")
    expect not bo.open_tab("/").is_visible("Try it with a sample")
    expect bo.send(Server.sample.load()) fails e and e.kind is :forbidden
    _ = Group()
    expect leader().send(Server.sample.load()) fails e and e.message.contains("no papers")
  })
}

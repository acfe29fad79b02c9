import test_tabs { css }
import server/scenarios { anonymous }
import ./account { joined }
import ./group { Group }
import ./main { play }
import ./people { leader, researcher }
import ./screens { printed }

test "a leader loads the sample, which has one clash" with scenarios, test_tabs {
  play(() => {
    tab = leader().open_tab("/")
    tab.click("Try it with a sample")
    tab.click("Load it")
    expect tab.count(css(".recent li")) == 6 and not tab.is_visible("Try it with a sample")
    tab.visit("/clashes")
    expect printed(tab, ".round-trip") == ["−1 × −1 × 1 × 1 × −1 = −1 ≠ 1"]
    tab.visit("/?from=linde&to=srednicki")
    expect printed(tab, "summary .equation") == ["λ Linde = 1/6 × λ Srednicki"]
  })
}

test "only a leader loads the sample, and only into an empty reference" with scenarios, test_tabs {
  play(() => {
    bo = researcher("bo")
    expect not bo.open_tab("/").is_visible("Try it with a sample")
    expect bo.send(Server.sample.load()) fails e and e.kind is :forbidden
    expect joined("mal").send(Server.sample.load()) fails e and e.kind is :forbidden
    expect anonymous().send(Server.sample.load()) fails e and e.kind is :signed_out
    _ = Group()
    expect leader().send(Server.sample.load()) fails e
      and e.kind is :invalid
      and e.message.contains("no papers")
  })
}

// This one needs a layout, so it runs in a real browser.
test "the sample's maps are drawn, and every screen fits a phone" with scenarios, test_tabs {
  set_time_limit(2m)
  play(() => {
    leader().send(Server.sample.load())
    tab = leader().open_tab("/clashes")
    expect tab.bounding_box(css(".map .held rect")).width > 10.0
    tab.resize(390, 800)
    for address in [
      "/?from=birrell&to=mtw", "/clashes", "/quantities/ricci", "/quantities/ricci/links/6",
      "/papers", "/record",
    ] {
      tab.visit(address)
      expect not tab.overflows_horizontally(css("html, td"))
    }
  })
}

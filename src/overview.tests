import test_tabs { css }
import server/scenarios
import ./group { Group }
import ./main { play }
import ./screens { printed }

test "the first screen has the newest links of every quantity" with scenarios, test_tabs {
  play(() => {
    group = Group()
    expect group.ann.open_tab("/").is_visible("There are no links yet")
    metric = group.about_new("Metric")
    group.record(["A = 2 B"])
    metric.record(["A = 3 B"])
    group.record(["A = 4 B"])
    tab = group.ann.open_tab("/")
    expect printed(tab, ".recent .factor") == ["4", "3", "2"]
    expect tab.texts(css(".recent strong")) == ["Ricci scalar", "Metric", "Ricci scalar"]
    expect tab.texts(css(".recent .badge")) == ["Held", "Accepted", "Accepted"]
  })
}

import test_tabs { css }
import server/scenarios { TestClient }
import ./main { play }
import ./people { researcher }
import ./words { ShortName }

pub fn citation_of(name: ShortName) -> Citation {
  Citation { name, title: "", authors: "", year: none, url: none }
}

// Returns the new paper's id.
pub fn add_paper(member: TestClient, name: ShortName) -> Text {
  member.send(Server.papers.add(citation_of(name)))
}

test "a researcher adds a paper, and it's listed in order of name" with scenarios, test_tabs {
  play(() => {
    ann = researcher("ann")
    tab = ann.open_tab("/papers")
    expect tab.has_text(css("main"), "No papers yet")
    _ = add_paper(ann, "Wald")
    tab.click("Add a paper")
    tab.type("Short name", "MTW")
    tab.type("Title", "Gravitation")
    tab.type("Year", "73")
    tab.click("Save")
    expect tab.is_visible("Enter a year with four digits, such as 1973.")
    tab.type("Year", "1973")
    tab.click("Save")
    expect tab.texts(css("tbody .row-link")) == ["MTW", "Wald"]
    expect tab.has_text(css("tbody"), "Gravitation") and tab.has_text(css("tbody"), "1973")
  })
}

test "two papers can't share a name, whatever its case or spacing" with scenarios {
  play(() => {
    ann = researcher("ann")
    _ = add_paper(ann, "Birrell Davies")
    expect add_paper(ann, " birrell  DAVIES") fails e
      and e.message == "Another paper already has that short name."
  })
}

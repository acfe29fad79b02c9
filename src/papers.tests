import test_tabs { css }
import server/scenarios { TestClient }
import ./group { Group, add_paper, add_quantity, retirement }
import ./main { play }
import ./people { leader, researcher }
import ./screens { printed }

test "a researcher adds a paper, and it's listed in order of name" with scenarios, test_tabs {
  play(() => {
    ann = researcher("ann")
    tab = ann.open_tab("/papers")
    expect tab.has_text(css("main"), "No papers yet")
    _ = add_paper(ann, "Wald")
    tab.click("Add a paper")
    tab.type("Short name", "MTW")
    tab.type("Title", "Gravitation")
    tab.type("Year", "73")
    tab.click("Save")
    expect tab.is_visible("Enter a year with four digits, such as 1973.")
    tab.type("Year", "1973")
    tab.click("Save")
    expect tab.texts(css("tbody .row-link")) == ["MTW", "Wald"]
    expect tab.has_text(css("tbody"), "Gravitation") and tab.has_text(css("tbody"), "1973")
  })
}

test "two papers can't share a name, whatever its case or spacing" with scenarios {
  play(() => {
    ann = researcher("ann")
    _ = add_paper(ann, "Birrell Davies")

    // A name that's copied from a PDF may have a no-break space, or a thin one.
    name = each(" birrell  DAVIES", "Birrell\u{a0}Davies", "Birrell \u{2009}Davies")
    expect add_paper(ann, name) fails e
      and e.message == "Another paper already has that short name."
  })
}

test "a character that can't be seen doesn't make a name a new one" with scenarios {
  play(() => {
    ann = researcher("ann")
    _ = (add_paper(ann, "Weinberg"), add_quantity(ann, "Weinberg"))

    // Copying can bring along a soft hyphen, a zero-width space or a mark of the text's direction.
    name = each("Wein\u{ad}berg", "Weinberg \u{200b}", "\u{200e}Weinberg")
    expect add_paper(ann, name) fails e and e.field == "name"
    expect add_quantity(ann, name) fails e and e.field == "name"
  })
}

test "a paper's own symbol is used in its equations" with scenarios, test_tabs {
  play(() => {
    group = Group.with_clash()
    tab = researcher("bo").open_tab("/papers/{group.papers["A"]}")
    tab.click("Edit the notation for Ricci scalar")
    tab.type("Its symbol, in TeX", `\rho`)
    tab.type("Where it's defined", "Eq. (2.4)")
    tab.click("Save")

    // A's third link is held.
    expect tab.texts(css("tbody td"))[..4] == ["Ricci scalar", "ρ", "Eq. (2.4)", "2"]
    tab.visit("/quantities/{group.quantity}/links/5")
    expect printed(tab, ".equation") == ["R E = 7 × ρ A"]
  })
}

test "a notation doesn't overwrite one that was saved meanwhile" with scenarios {
  play(() => {
    group = Group()
    (first, second) = (Notation { symbol: "S" }, Notation { place: "p. 3" })
    (paper, quantity) = (group.papers["A"], group.quantity)
    _ = group.ann.send(Server.papers.set_notation(paper, quantity, Edit.of(Notation {}, first)))
    late = Server.papers.set_notation(paper, quantity, Edit.of(Notation {}, second))
    expect researcher("bo").send(late) fails e and e.code == "changed_elsewhere"
  })
}

test "whoever added a paper, or a leader, corrects it and removes it" with scenarios, test_tabs {
  play(() => {
    group = Group()
    editor = if each(true, false) { leader() } else { copy group.ann }
    tab = editor.open_tab("/papers/{group.papers["E"]}")
    tab.click("Edit")
    tab.type("Short name", "Ellis")
    tab.type("Web address", "https://arxiv.org/abs/hep-th/9711200")
    tab.click("Save")
    expect tab.texts(css("h1")) == ["Ellis"]
    expect tab.attribute("Open the paper", "href") == "https://arxiv.org/abs/hep-th/9711200"
    tab.click("Remove")
    tab.click("Remove it")
    expect tab.texts(css("tbody .row-link")) == ["A", "B", "C", "D"]
  })
}

test "another researcher can't edit or remove a paper" with scenarios, test_tabs {
  play(() => {
    (group, bo) = (Group(), researcher("bo"))
    tab = bo.open_tab("/papers/{group.papers["A"]}")
    expect not tab.is_visible(css("main > header button"))
    renaming = group.renaming_paper("A", "Z")
    expect bo.send(renaming) fails e and e.message.starts_with("Only whoever added this")
    expect bo.send(group.removing("A")) fails e and e.kind is :forbidden
  })
}

test "a paper stays once a link mentions it, even a retired one" with scenarios, test_tabs {
  play(() => {
    group = Group()
    group.record(["A = 2 B"])
    leader().send(retirement(group.quantity, 1))
    name = each("A", "B")
    expect not group.ann.open_tab("/papers/{group.papers[name]}").is_visible("Remove")
    expect group.ann.send(group.removing(name)) fails e and e.message.contains("has to stay")
  })
}

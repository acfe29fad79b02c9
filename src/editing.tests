// Editing a paper or a quantity that links or formulas mention.
import calls { Edit }
import test_tabs { css }
import server/scenarios { Reply, kill, start, wait }
import ./group { Group, citation_of, retirement }
import ./main { play }
import ./papers { Citation, Notation }
import ./people { leader, researcher }
import ./screens { printed, screen_of }
import ./formulas

pub const locked = "Others have linked this, so only a leader can edit it."

pub fn is_locked_out(reply: Reply) -> Bool { reply.status() == 403 and reply.contains(locked) }

test "once a colleague has linked something, only a leader edits it" with scenarios, test_tabs {
  play(() => {
    group = Group()
    _ = researcher("bo").send(group.recording("A = 2 B"))
    for target in ["A", "B", "R"] {
      expect is_locked_out(group.rename(group.ann, target, "Torsion"))
      hers = group.ann.open_tab(screen_of(group, target))
      expect hers.is_visible(locked) and not hers.is_visible(css("main > header button"))
    }

    dating = Edit.of(citation_of("B"), Citation { ..citation_of("B"), year: 1973 })
    expect is_locked_out(group.ann.post_call(Server.papers.update(group.papers["B"], dating)))
    expect group.rename(group.ann, "C", "Carroll").status() == 200
    noting = Edit.of(Notation {}, Notation { symbol: "g" })
    _ = group.ann.send(Server.papers.set_notation(group.papers["A"], group.quantity, noting))

    tab = leader().open_tab(screen_of(group, "A"))
    expect not tab.is_visible(locked)
    tab.click("Edit")
    tab.type("Short name", "A 1973")
    tab.click("Save")
    tab.visit("/quantities/{group.quantity}/links/1")
    expect printed(tab, ".equation") == ["g A 1973 = 2 × R B"]
  })
}

test "your own link locks nothing, but another's does, even held or retired" with scenarios {
  play(() => {
    (group, targets) = (Group(), ["A", "B", "R"])
    group.record(["A = 2 B"])
    for it in targets {
      expect group.rename(group.ann, it, "New {it}").status() == 200
    }

    _ = researcher("bo").send(group.recording("A = -2 B"))
    expect group.statuses() == "accepted held"
    for it in targets { expect is_locked_out(group.rename(group.ann, it, "Z")) }
    leader().send(retirement(group.quantity, 2))
    for it in targets { expect is_locked_out(group.rename(group.ann, it, "Z")) }
    kill()
    start([])
    for it in targets { expect is_locked_out(group.rename(group.ann, it, "Z")) }
  })
}

test "a leader's link locks just what it mentions, and only Ann is told" with scenarios, test_tabs {
  play(() => {
    group = Group(symbols: "R g")
    metric = group.about("g")
    group.record(["A = 2 B"])
    metric.record(["A = 2 B"])
    _ = leader().send(metric.recording("B = 3 C"))
    for it in ["B", "C", "g"] { expect is_locked_out(group.rename(group.ann, it, "Z")) }
    for it in ["A", "R"] { expect group.rename(group.ann, it, "Z").status() == 200 }
    bo = researcher("bo")
    for it in ["B", "g"] {
      expect not bo.open_tab(screen_of(group, it)).is_visible(locked)
    }
  })
}

test "a form that was open before the link is refused, with the reason" with scenarios, test_tabs {
  (target, field, heading) = each(("A", "Short name", "A"), ("R", "Name", "Ricci scalar R"))
  play(() => {
    (group, bo) = (Group(), researcher("bo"))
    tab = group.ann.open_tab(screen_of(group, target))
    expect not tab.is_visible(locked)
    tab.click("Edit")
    tab.type(field, "Z")
    _ = bo.send(group.recording("A = 2 B"))
    wait(each(0s, 15s))  // By the later time, the screen behind the form has heard of the link.
    tab.click("Save")
    expect tab.has_text(css("form"), locked)
    tab.reload()
    expect tab.texts(css("h1")) == [heading]
  })
}

pub const in_use = "Someone else's formula uses this, so only a leader can edit it."

test "a colleague's formula locks its paper and quantities until it's removed"
    with scenarios, test_tabs {
  play(() => {
    (group, bo) = (Group.for_formulas(), researcher("bo"))
    ann = group.ann
    _ = group.add_formula("Her own", "B", "1 x = 1 g")
    id = bo.send(group.adding_formula("Unit", "A", "1 g^2 = 1"))
    for target in ["A", "g"] {
      reply = group.rename(ann, target, "Z")
      expect reply.status() == 403 and reply.contains(in_use)
      hers = ann.open_tab(screen_of(group, target))
      expect hers.is_visible(in_use) and not hers.is_visible(css("main > header button"))
      expect group.rename(leader(), target, "Renamed").status() == 200
    }

    for it in ["B", "x"] { expect group.rename(ann, it, "Y").status() == 200 }

    bo.send(Server.formulas.remove(id))
    for it in ["A", "g"] { expect group.rename(ann, it, "Z").status() == 200 }
  })
}

test "a removal is stopped once if what it removes is changed while the person is asked"
    with scenarios, test_tabs {
  (target, list) = each(("A", "/papers"), ("R", "/quantities"))
  play(() => {
    group = Group()
    tab = group.ann.open_tab(screen_of(group, target))
    tab.click("Remove")
    expect group.rename(leader(), target, "Z").status() == 200
    wait(each(0s, 15s))
    tab.click("Remove it")
    expect tab.address() == screen_of(group, target) and tab.screen().contains("changed")
    tab.click("Remove")
    expect tab.is_visible("Remove Z?")
    tab.click("Remove it")
    expect tab.address() == list and not tab.is_visible("Z")
  })
}

// Editing a paper or a quantity that links or formulas mention.
import calls { Edit }
import test_tabs { css }
import server/scenarios { Reply, TestClient, kill, start, wait }
import ./group { Group, add_quantity, citation_of, retirement }
import ./main { play }
import ./papers { Citation, Notation }
import ./people { leader, researcher }
import ./quantities { Definition }
import ./screens { printed }
import ./words { ShortName }
import ./links
import ./formulas

pub const locked = "Others have linked this, so only a leader can edit it."

// `target` is one of the group's papers, or "quantity".
pub fn rename(editor: TestClient, group: Group, target: Str, name: ShortName) -> Reply {
  if group.papers.get(target) is some(id) {
    saved = editor.send(Server.papers.get(id)).paper.citation
    editor.post_call(Server.papers.update(id, Edit.of(saved, Citation { ..saved, name })))
  } else {
    saved = editor.send(Server.quantities.get(group.quantity, "")).definition
    change = Edit.of(saved, Definition { ..saved, name })
    editor.post_call(Server.quantities.update(group.quantity, change))
  }
}

fn screen_of(group: Group, target: Str) -> Text {
  if group.papers.get(target) is some(id) { "/papers/{id}" } else { "/quantities/{group.quantity}" }
}

pub fn is_locked_out(reply: Reply) -> Bool { reply.status() == 403 and reply.contains(locked) }

test "once a colleague has linked something, only a leader edits it" with scenarios, test_tabs {
  play(() => {
    group = Group()
    _ = researcher("bo").send(group.recording("A = 2 B"))
    for target in ["A", "B", "quantity"] {
      expect is_locked_out(rename(group.ann, group, target, "Torsion"))
      hers = group.ann.open_tab(screen_of(group, target))
      expect hers.is_visible(locked) and not hers.is_visible(css("main > header button"))
    }

    dating = Edit.of(citation_of("B"), Citation { ..citation_of("B"), year: 1973 })
    expect is_locked_out(group.ann.post_call(Server.papers.update(group.papers["B"], dating)))
    expect rename(group.ann, group, "C", "Carroll").status() == 200
    noting = Edit.of(Notation {}, Notation { symbol: "g" })
    _ = group.ann.send(Server.papers.set_notation(group.papers["A"], group.quantity, noting))

    tab = leader().open_tab(screen_of(group, "A"))
    expect not tab.is_visible(locked)
    tab.click("Edit")
    tab.type("Short name", "A 1973")
    tab.click("Save")
    tab.visit("/quantities/{group.quantity}/links/1")
    expect printed(tab, ".equation") == ["g A 1973 = 2 × R B"]
  })
}

test "your own link locks nothing, but another's does, even held or retired" with scenarios {
  play(() => {
    (group, targets) = (Group(), ["A", "B", "quantity"])
    group.record(["A = 2 B"])
    for it in targets {
      expect rename(group.ann, group, it, "New {it}").status() == 200
    }

    _ = researcher("bo").send(group.recording("A = -2 B"))
    expect group.statuses() == "accepted held"
    for it in targets { expect is_locked_out(rename(group.ann, group, it, "Z")) }
    leader().send(retirement(group.quantity, 2))
    for it in targets { expect is_locked_out(rename(group.ann, group, it, "Z")) }
    kill()
    start([])
    for it in targets { expect is_locked_out(rename(group.ann, group, it, "Z")) }
  })
}

test "a leader's link locks just what it mentions, and only Ann is told" with scenarios, test_tabs {
  play(() => {
    group = Group()
    metric = group.about_new("Metric")
    group.record(["A = 2 B"])
    metric.record(["A = 2 B"])
    _ = leader().send(metric.recording("B = 3 C"))
    for it in ["B", "C", "quantity"] { expect is_locked_out(rename(group.ann, metric, it, "Z")) }
    for it in ["A", "quantity"] { expect rename(group.ann, group, it, "Z").status() == 200 }
    bo = researcher("bo")
    for it in ["B", "quantity"] {
      expect not bo.open_tab(screen_of(metric, it)).is_visible(locked)
    }
  })
}

test "a form that was open before the link is refused, with the reason" with scenarios, test_tabs {
  (target, field, heading) = each(("A", "Short name", "A"), ("quantity", "Name", "Ricci scalar R"))
  play(() => {
    (group, bo) = (Group(), researcher("bo"))
    tab = group.ann.open_tab(screen_of(group, target))
    expect not tab.is_visible(locked)
    tab.click("Edit")
    tab.type(field, "Z")
    _ = bo.send(group.recording("A = 2 B"))
    wait(each(0s, 15s))  // By the later time, the screen behind the form has heard of the link.
    tab.click("Save")
    expect tab.has_text(css("form"), locked)
    tab.reload()
    expect tab.texts(css("h1")) == [heading]
  })
}

pub const in_use = "Someone else's formula uses this, so only a leader can edit it."

test "a colleague's formula locks its paper and quantities until it's removed"
    with scenarios, test_tabs {
  play(() => {
    (group, bo) = (Group.for_formulas(), researcher("bo"))
    (ann, metric) = (group.ann, group.about("g"))
    _ = group.add_formula("Her own", "B", "1 x = 1 g")
    id = bo.send(group.adding_formula("Unit", "A", "1 g^2 = 1"))
    for target in ["A", "quantity"] {
      reply = rename(ann, metric, target, "Z")
      expect reply.status() == 403 and reply.contains(in_use)
      hers = ann.open_tab(screen_of(metric, target))
      expect hers.is_visible(in_use) and not hers.is_visible(css("main > header button"))
      expect rename(leader(), metric, target, "Renamed").status() == 200
    }

    for it in ["B", "quantity"] {
      expect rename(ann, group.about("x"), it, "Y").status() == 200
    }

    bo.send(Server.formulas.remove(id))
    for it in ["A", "quantity"] { expect rename(ann, metric, it, "Z").status() == 200 }
  })
}

// The names that people go by.
import calls { Edit, ExportCall }
import test_tabs { css }
import server/scenarios { TestClient, kill, start }
import ./group { Group }
import ./main { play }
import ./people { id_of, invited, leader, researcher }
import ./roles { Role }
import ./words { UserName }
import ./account { joined }
import ./links

pub const taken = "Someone in the group already has that name."

pub fn renaming(person: TestClient, name: UserName) -> ExportCall<UserName> {
  Server.account.rename(Edit.of(person.send(Server.account.me()).name, name))
}

fn rename(person: TestClient, name: UserName) -> Text { person.send(renaming(person, name)) }

test "a researcher can't take a colleague's name, even once they've left" with scenarios {
  play(() => {
    (group, bo) = (Group(), researcher("bo"))
    _ = (rename(group.ann, "Ann"), bo.send(group.recording("A = 2 B")))
    if each(true, false) {
      leader().send(Server.people.set_disabled(id_of(leader(), "ann"), true))
    }

    for name in ["ann", " ANN ", "A\u{ad}nn"] {
      expect rename(bo, name) fails e and e.message == taken
    }

    expect bo.send(Server.links.get(group.quantity, 1)).link.author == "bo"
    for name in ["BO", "Ann Lee"] { expect rename(bo, name) == name }
  })
}

test "the form says that a name is taken" with scenarios, test_tabs {
  play(() => {
    (_, tab) = (researcher("ann"), researcher("bo").open_tab("/account"))
    tab.type("Your name, as it's shown on your links", "Ann")
    tab.click("Change name")
    expect tab.is_visible(taken) and tab.has_text(css("header .me"), "bo")
  })
}

// Whom People marks, by the part of their address before the @.
fn marked() -> List<Text> {
  rows = leader().open_tab("/people").texts(css("ul.list > li"))
  rows.filter_map(row => Text((try row.cut_text("Shared name").1).cut('@').0.trim())).sorted()
}

test "People marks namesakes, before and after one is let in" with scenarios, test_tabs {
  play(() => {
    (ann, _, cy) = (researcher("ann"), researcher("bo"), joined("cy"))
    expect rename(ann, "Ann") == "Ann" and marked().is_empty()
    expect rename(cy, "Ann") == "Ann" and marked() == ["ann", "cy"]
    leader().open_tab("/people").click("Let cy@example.com in")
    expect rename(cy, "ANN") == "ANN" and marked() == ["ann", "cy"]
    expect rename(cy, "Ann K") == "Ann K" and marked().is_empty()
    expect rename(cy, "Ann") fails e and e.message == taken
  })
}

test "a stranger can't reserve a name, but People marks both who have it"
    with scenarios, test_tabs {
  play(() => {
    (_, bo) = (joined("Robert"), researcher("bo"))
    expect rename(bo, "Robert") == "Robert" and marked() == ["Robert", "bo"]
    leader().send(Server.people.set_disabled(id_of(leader(), "bo"), true))
    leader().send(Server.people.invite("Ro\u{ad}bert ", "di@example.com", :researcher))
    expect marked() == ["Robert", "bo", "di"]
  })
}

test "a namesake can be invited or added as a leader, and the server still starts" with scenarios {
  play(() => {
    _ = researcher("ann")
    leader().send(Server.people.invite("ann", "other@example.com", :researcher))
    kill()
    start(["ADMIN_EMAIL=next@example.com"])
    expect leader().send(Server.people.list()).map(it => it.name)
      == ["Group leader", "ann", "ann", "Group leader"]
  })
}

test "a leader can't take a name by inviting themselves" with scenarios {
  play(() => {
    _ = researcher("ann")
    expect leader().send(Server.people.invite("ann", "admin@example.com", :leader)) fails _
    expect leader().send(Server.account.me()).name == "Group leader"
  })
}

// ## Against a model

// The model compares these cases, so it doesn't share the server's way of comparing text.
table Name | text: Str {
  jo_ann   | "Jo Ann"
  joann    | "Joann"
  emile    | "Émile"
}

type Spelling = plain | lower | spaced | invisible
data Typed { name: Name, spelling: Spelling }

fn Typed.text(self) -> UserName {
  match @spelling {
    :plain => @name.text
    :lower => @name.text.lower_ascii().replace("É", "é")
    :spaced => " {@name.text.replace(" ", "\u{a0} ")} "
    :invisible => "\u{200b}{@name.text}\u{ad}"
  }
}

data Account { typed: Typed, role: Role, is_only_invited: Bool, is_disabled: Bool }
type Accounts = List<Account> where it.size <= 3
type Renames = List<Typed> where 1 <= it.size <= 4

// Whoever is still waiting can choose any name, which is how namesakes get in.
fn let_in(handle: Str, typed: Typed, role: Role) -> TestClient {
  (person, id) = invited(handle, :waiting)
  _ = rename(person, typed.text())
  leader().send(Server.people.set_role(id, role))
  person
}

fn add_account(handle: Str, added: Account) {
  boss = leader()
  if added.is_only_invited {
    boss.send(Server.people.invite(added.typed.text(), "{handle}@example.com", added.role))
  } else {
    _ = let_in(handle, added.typed, added.role)
  }

  if added.is_disabled {
    boss.send(Server.people.set_disabled(id_of(boss, handle), true))
  }
}

test "a name is refused exactly if it would make two members namesakes" (
  others: Accounts,
  role: Role,
  first: Typed,
  renames: Renames,
) with scenarios {
  set_time_limit(2m)
  play(() => {
    for i, other in others { add_account("other{i}", other) }
    person = let_in("me", first, role)
    var current = first
    for wanted in renames {
      is_a_members = others.any(it => it.role is not :waiting and it.typed.name == wanted.name)
      if role is not :waiting and wanted.name != current.name and is_a_members {
        expect rename(person, wanted.text()) fails e and e.message == taken
      } else {
        expect rename(person, wanted.text()) == wanted.text()
        current = wanted
      }

      expect person.send(Server.account.me()).name == current.text()
    }
  })
}

// The names that people go by.
import calls { Edit, ExportCall }
import test_tabs { css }
import server/scenarios { TestClient }
import ./links { Group }
import ./main { play }
import ./people { id_of, leader, researcher }
import ./words { UserName }
import ./account

pub const taken = "Someone in the group already has that name."

pub fn renaming(person: TestClient, name: UserName) -> ExportCall<UserName> {
  Server.account.rename(Edit.of(person.send(Server.account.me()).name, name))
}

fn rename(person: TestClient, name: UserName) -> Text { person.send(renaming(person, name)) }

test "a researcher can't take a colleague's name, even once they've left" with scenarios {
  play(() => {
    (group, bo) = (Group(), researcher("bo"))
    _ = (rename(group.ann, "Ann"), bo.send(group.recording("A = 2 B")))
    if each(true, false) {
      leader().send(Server.people.set_disabled(id_of(leader(), "ann"), true))
    }

    for name in ["ann", " ANN ", "A\u{ad}nn"] {
      expect rename(bo, name) fails e and e.message == taken
    }

    expect bo.send(Server.links.get(group.quantity, 1)).link.author == "bo"
    for name in ["BO", "Ann Lee"] { expect rename(bo, name) == name }
  })
}

test "the form says that a name is taken" with scenarios, test_tabs {
  play(() => {
    (_, tab) = (researcher("ann"), researcher("bo").open_tab("/account"))
    tab.type("Your name, as it's shown on your links", "Ann")
    tab.click("Change name")
    expect tab.is_visible(taken) and tab.has_text(css("header .me"), "bo")
  })
}

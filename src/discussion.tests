import test_tabs { css }
import server/scenarios { becomes_true }
import ./group { Group }
import ./main { play }
import ./people { leader, researcher }

test "comments show under their own link, and are counted in the loop" with scenarios, test_tabs {
  play(() => {
    group = Group.with_clash()
    group.ann.send(Server.discussion.add(group.quantity, 2, "This one is solid."))
    tab = researcher("bo").open_tab("/quantities/{group.quantity}/links/4")
    expect tab.is_visible("Nobody has commented on this link.")
    tab.type("Your comment", "I get −2/15.")
    tab.click("Add comment")
    expect tab.value("Your comment") == ""
    group.ann.send(Server.discussion.add(group.quantity, 4, "You're right."))
    expect becomes_true(
      15s,
      () => tab.texts(css(".comment .note")) == ["I get −2/15.", "You're right."],
    )
    expect tab.texts(css(".comment strong")) == ["bo", "ann"]
    expect leader().open_tab("/clashes").texts(css(".steps .byline"))[..3] == [
      "Link 4, by ann, 2 comments",
      "Link 1, by ann",
      "Link 2, by ann, read backward, 1 comment",
    ]
  })
}

test "a comment needs a link" with scenarios {
  play(() => {
    group = Group.with_clash()
    expect group.ann.send(Server.discussion.add(group.quantity, 6, "Hello.")) fails e
      and e.message == "There's no such link."
  })
}

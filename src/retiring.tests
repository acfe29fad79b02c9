import calls { ExportCall }
import test_tabs { css }
import server/scenarios { TestClient, kill, start, wait }
import ./clashes { group_with_clash }
import ./main { play }
import ./people { leader }

// The call that retires a link, as a leader sees its quantity now.
pub fn retirement(quantity: Str, number: Int) -> ExportCall<()> {
  choice = leader().send(Server.retiring.consequences(quantity, number)).choice
  Server.retiring.retire(Seen.of(choice), "It was misread.")
}

test "the leader retires a link in the loop, and the held one takes over"
    with scenarios, test_tabs {
  play(() => {
    (group, tab) = (group_with_clash(), leader().open_tab("/clashes"))
    tab.click("Retire link 2")

    // A, B and E are on one side of link 2, and C and D on the other.
    expect tab.texts(css(".consequences li"))
      == ["Link 4 will be accepted.", "6 pairs of papers will convert by a different factor."]
    tab.type("Why is it being retired?", "C uses the other signature.")
    tab.click("Retire for good")
    expect tab.has_text(css(".empty"), "No link is held.")

    kill()
    start([])
    expect group.statuses() == "accepted retired accepted accepted accepted"
    expect group.factor("A", "D") == "2/5" and group.factor("C", "B") == "-1"
    tab.visit("/quantities/{group.quantity}/links/2")
    expect tab.has_text(css(".alert"), "Group leader retired this link")
    expect tab.is_visible("C uses the other signature.") and not tab.is_visible("Retire link 2")
    tab.visit("/quantities/{group.quantity}/links/4")
    expect tab.has_text(css(".alert"), "held until link 2 was retired")
    tab.visit("/quantities/{group.quantity}/links/3")
    expect tab.count(css(".alert")) == 0
  })
}

test "the leader is told when retiring changes nothing, or cuts papers off"
    with scenarios, test_tabs {
  play(() => {
    group = group_with_clash()
    (number, told) = each(
      (4, "Every factor stays as it is."),
      (5, "Link 4 will still be held. 4 pairs of papers will no longer convert."),
    )

    tab = leader().open_tab("/quantities/{group.quantity}/links/{number}")
    tab.click(css("main > header button"))
    expect tab.texts(css(".consequences li")).join(" ") == told
  })
}

test "a researcher can't retire a link, even their own" with scenarios, test_tabs {
  play(() => {
    group = group_with_clash()
    expect not group.ann.open_tab("/clashes").is_visible("Retire link 4")
    expect group.ann.send(retirement(group.quantity, 4)) fails e
      and e.message == "Only a leader can retire a link."
    expect group.statuses() == "accepted accepted accepted held accepted"
  })
}

test "a leader is stopped once if a link arrives while they decide" with scenarios, test_tabs {
  play(() => {
    (group, tab) = (group_with_clash(), leader().open_tab("/clashes"))
    tab.click("Retire link 4")
    tab.type("Why is it being retired?", "A slip.")
    group.record(["D = 5/2 A"])
    wait(each(0s, 15s))
    tab.click("Retire for good")
    expect tab.has_text(css("dialog"), "changed since") and not group.statuses().contains("retired")
    expect tab.has_text(css(".consequences"), "Link 6 will still be held.")
    tab.click("Retire for good")
    expect group.statuses() == "accepted accepted accepted retired accepted held"
  })
}

test "a link that's retired or missing can't be retired" with scenarios {
  play(() => {
    group = group_with_clash()
    retiring_it = retirement(group.quantity, 4)
    leader().send(retiring_it)
    expect leader().send(retiring_it) fails e and e.message == "That link has already been retired."
    expect retirement(group.quantity, each(0, 6, Int.min_value())) fails e and e.kind is :not_found
  })
}

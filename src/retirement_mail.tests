import calls { Edit }
import test_tabs { css, open_tab }
import server/scenarios {
  Checkpoint, OutgoingCall, PeerResponse, TestClient, checkpoint, day, power_loss, set_disk_fault,
  set_peer, start, wait,
}
import ./account { sign_in_by_form }
import ./discussion
import ./group { Group, retirement }
import ./main { play }
import ./names { renaming }
import ./people { id_of, invited, leader, researcher }
import ./retiring

fn comment(person: TestClient, group: Group, number: Int) {
  person.send(Server.discussion.add(group.quantity, number, "I get the same."))
}

// Waits for any mail that's on its way, and returns a name for each one, such as "ann ann bo".
pub fn mailed(since: Checkpoint) -> Text {
  wait(5s)
  since.outgoing_calls("MAIL")
    .map(it => Text(it.text.cut('@').0.replace("MAIL ", "")))
    .sorted()
    .join(" ")
}

// The mail that went to this person, when nobody else got any.
pub fn only_mail(since: Checkpoint, name: Str) -> OutgoingCall {
  expect mailed(since) == name
  since.outgoing_calls("MAIL")[0]
}

test "the author is told what was retired, by whom and why, and where to look"
    with scenarios, test_tabs {
  play(() => {
    (group, since) = (Group(symbols: "g", links: ["A = -2/4 B"]), checkpoint())
    leader().send(retirement(group.quantity, 1, reason: "The trace was taken twice."))
    hers = only_mail(since, "ann")
    path = "/quantities/{group.quantity}/links/1"
    expect hers.header("subject") == "Retired: Metric, link 1"
    expect hers.header("content-type").starts_with("text/plain")
    expect hers.body.lines() == [
      "A = -1/2 × B",
      "",
      "Group leader retired this link, which you recorded or commented on:",
      "https://app.example{path}",
      "",
      "Their reason:",
      "The trace was taken twice.",
    ]

    // She may well open it in a browser where she isn't signed in.
    tab = open_tab(path)
    sign_in_by_form(tab, "ann", "a-password")
    expect tab.texts(css("h1")) == ["Link 1 Retired"]
  })
}

test "everyone who had commented gets one mail, except the leader" with scenarios {
  play(() => {
    (group, bo, cy) = (Group(symbols: "g"), researcher("bo"), researcher("cy"))
    since = checkpoint()
    group.record(["A = 1 B", "A = 1 B"])
    for person in [bo, bo, group.ann, leader()] { comment(person, group, 1) }
    comment(cy, group, 2)
    expect mailed(since) == ""
    leader().send(retirement(group.quantity, 1))
    expect mailed(since) == "ann bo"
    comment(cy, group, 1)
    expect mailed(since) == "ann bo"
  })
}

test "a held link is mailed about when it's retired, but not when it's let in" with scenarios {
  play(() => {
    group = Group(symbols: "g", links: ["A = 1 B"])
    _ = researcher("bo").send(group.recording("B = -1 A"))
    _ = researcher("cy").send(group.recording("A = 2 B"))
    for (number, statuses, author, equation) in [
      (1, "retired accepted held", "ann", "A = 1 × B"),
      (3, "retired accepted retired", "cy", "A = 2 × B"),
      (2, "retired retired retired", "bo", "B = -1 × A"),
    ] {
      since = checkpoint()
      leader().send(retirement(group.quantity, number))
      theirs = only_mail(since, author)
      expect group.statuses() == statuses and theirs.body.lines().has(equation)
      expect theirs.header("subject") == "Retired: Metric, link {number}"
    }
  })
}

test "a leader is only mailed about their link if another leader retires it" with scenarios {
  play(() => {
    (group, lea) = (Group(symbols: "g"), invited("lea", :leader).0)
    _ = lea.send(renaming(lea, "Lea"))
    for _ in 0..2 { _ = leader().send(group.recording("A = 1 B")) }
    since = checkpoint()
    leader().send(retirement(group.quantity, 1))
    expect mailed(since) == ""
    lea.send(retirement(group.quantity, 2))
    expect only_mail(since, "admin").body.contains("\nLea retired")
  })
}

test "a refused retirement mails nobody, and one that's sent twice mails once"
    with scenarios, test_tabs {
  play(() => {
    (group, bo, cy) = (Group(symbols: "g", links: ["A = 1 B"]), researcher("bo"), researcher("cy"))
    since = checkpoint()
    expect bo.send(retirement(group.quantity, 1)) fails e and e.kind is :forbidden
    choice = leader().post_call(Server.retiring.consequences(group.quantity, 1)).json_at("choice")
    blank = `{"reason": " ", "seen": ` + choice + "}"
    expect leader().post("/_calls/retiring/retire", blank).contains("Write a few words")
    stale = retirement(group.quantity, 1)
    _ = cy.send(group.recording("A = 1 B"))
    expect leader().send(stale) fails e and e.code == "changed_elsewhere"
    expect mailed(since) == "" and group.statuses() == "accepted accepted"

    tab = leader().open_tab("/quantities/{group.quantity}/links/1")
    tab.click("Retire link 1")
    tab.type("Why is it being retired?", "A slip.")
    tab.set_network(:lost_reply(1))
    tab.click("Retire for good")
    wait(45s)
    expect tab.texts(css("h1")) == ["Link 1 Retired"] and mailed(since) == "ann"
  })
}

test "names and a long reason arrive as they were typed" with scenarios {
  play(() => {
    group = Group(symbols: "g", links: ["A = 999999999999/7 B"])
    for (letter, name) in [("A", "Birrell & Davies"), ("B", "Gödel")] {
      _ = leader().send(group.renaming_paper(letter, name))
    }

    _ = leader().send(group.renaming_quantity("g", "Coupling λ"))
    opening = "λ < 0 & φ⁴\n\n.\n..two dots, =3D and a space \n\tFrom here: "
    (reason, since) = (opening + "φ".repeat(4_000 - opening.char_count()), checkpoint())
    leader().send(retirement(group.quantity, 1, reason: reason))
    hers = only_mail(since, "ann")
    expect hers.header("subject") == "Retired: Coupling λ, link 1"
    expect hers.body.lines().has("Birrell & Davies = 142857142857 × Gödel")
    expect hers.body.replace("\r\n", "\n").ends_with("\n{reason}\n")
  })
}

test "a line break in a quantity's name neither stops the mail nor adds a header" with scenarios {
  play(() => {
    (group, since) = (Group(symbols: "g", links: ["A = 1 B"]), checkpoint())
    _ = leader().send(group.renaming_quantity("g", "g\nBcc: mal@example.com"))
    leader().send(retirement(group.quantity, 1))
    expect only_mail(since, "ann").header("subject") == "Retired: g Bcc: mal@example.com, link 1"
  })
}

// Disables them, or puts them back to waiting.
fn shut_out(name: Str, is_disabled: Bool) {
  id = id_of(leader(), name)
  leader().send(
    if is_disabled {
      Server.people.set_disabled(id, true)
    } else {
      Server.people.set_role(id, :waiting)
    }
  )
}

test "someone who can no longer read the reference isn't mailed any of it" with scenarios {
  play(() => {
    group = Group(symbols: "g", links: ["A = 1 B"])
    comment(researcher("bo"), group, 1)
    (gone, other) = each(("ann", "bo"), ("bo", "ann"))
    shut_out(gone, each(true, false))
    since = checkpoint()
    leader().send(retirement(group.quantity, 1))
    expect mailed(since) == other
  })
}

test "someone who was shut out at the retirement isn't mailed once they're let in again"
    with scenarios {
  is_disabled = each(true, false)
  play(() => {
    group = Group(symbols: "g", links: ["A = 1 B"])
    shut_out("ann", is_disabled)
    since = checkpoint()
    leader().send(retirement(group.quantity, 1))
    wait(5s)
    id = id_of(leader(), "ann")
    leader().send(
      if is_disabled {
        Server.people.set_disabled(id, false)
      } else {
        Server.people.set_role(id, :researcher)
      }
    )
    wait(day)
    expect mailed(since) == ""
  })
}

// ## When something goes wrong

test "a retirement doesn't wait for a mail server that's down, and its mail comes after a restart"
    with scenarios, test_tabs {
  set_time_limit(2m)
  (fault, outage) =
    each<(PeerResponse, Duration)>((:down, 10m), (:stall, 10m), (:drop, 10m), (:down, day * 4))
  play(() => {
    group = Group(symbols: "g", links: ["A = 1 B", "A = 2 B"])
    tab = leader().open_tab("/quantities/{group.quantity}/links/1")
    set_peer("smtp", fault)
    tab.click(css("main > header button"))
    tab.type("Why is it being retired?", "A slip.")
    tab.click("Retire for good")
    expect tab.texts(css("h1")) == ["Link 1 Retired"] and group.statuses() == "retired accepted"
    tab.close()

    power_loss()
    start([])
    wait(outage)
    since = checkpoint()
    set_peer("smtp", :ok)
    wait(5m)
    expect mailed(since) == "ann"
    start([])
    wait(5m)
    expect mailed(since) == "ann"
  })
}

test "who is mailed is settled at the retirement, but anyone who is then shut out gets nothing"
    with scenarios {
  play(() => {
    (group, bo, cy) = (Group(symbols: "g", links: ["A = 1 B"]), researcher("bo"), researcher("cy"))
    comment(bo, group, 1)
    since = checkpoint()
    set_peer("smtp", :down)
    leader().send(retirement(group.quantity, 1))
    wait(5s)
    comment(cy, group, 1)
    shut_out("bo", each(true, false))
    set_peer("smtp", :ok)
    wait(5m)
    expect mailed(since) == "ann"
  })
}

test "with wrong mail settings a link is still retired, and its mail waits for better ones"
    with scenarios {
  (wrong, right) =
    each(("MAIL_FROM=", "MAIL_FROM=app@example.com"), ("SITE_URL=", "SITE_URL=https://app.example"))

  play(() => {
    (group, since) = (Group(symbols: "g", links: ["A = 1 B", "A = 2 B"]), checkpoint())
    start([wrong])
    leader().send(retirement(group.quantity, 1))
    expect group.statuses() == "retired accepted" and mailed(since) == ""
    start([right])
    expect mailed(since) == "ann"
  })
}

test "where mail is printed in place of being sent, so is this" with scenarios {
  play(() => {
    (group, since) = (Group(symbols: "g", links: ["A = -2/4 B"]), checkpoint())
    start(["SMTP=log"])
    leader().send(retirement(group.quantity, 1, reason: "⁴".repeat(4_000)))
    expect mailed(since) == ""
    for text in ["ann@example.com", "Retired: Metric, link 1", "A = -1/2 × B"] {
      expect since.was_logged(text)
    }

    expect since.log_lines().sum(line => line.split_text("⁴").list().size - 1) == 4_000
  })
}

test "a retirement that the disk has no room for mails nobody" with scenarios {
  play(() => {
    (group, boss, since) = (Group(symbols: "g", links: ["A = 1 B"]), leader(), checkpoint())
    retiring_it = retirement(group.quantity, 1)
    set_disk_fault(:full)
    expect boss.post_call(retiring_it).status() == 507 and mailed(since) == ""
    set_disk_fault(:ok)
    expect mailed(since) == "" and group.statuses() == "accepted"
  })
}

test "whatever fails, people are mailed exactly if the retirement was saved" with scenarios {
  set_time_limit(5m)
  play(() => {
    // Each paper adds to the faults that there are to try.
    (group, boss) = (Group(names: ["A", "B"], symbols: "g", links: ["A = 1 B"]), leader())
    comment(researcher("bo"), group, 1)
    (retiring_it, since) = (retirement(group.quantity, 1), checkpoint())
    simulate(() => {
      _ = boss.post_call(retiring_it)
      wait(1s)
    })

    // A fault can make the relay get a mail again, but with the id by which a mailbox hides it.
    wait(15m, jumps: 30)
    ids = ["ann", "bo", "admin"].map(name => {
      Set.of(since.outgoing_calls("MAIL {name}@example.com").map(it => it.header("message-id")))
    })

    expect ids.map(it => it.size)
      == if group.statuses() == "retired" { [1, 1, 0] } else { [0, 0, 0] }
    expect ids[0].all(id => not ids[1].has(id))
  })
}

// The mail that tells people that a link they recorded or discussed has been retired.
import error
import json { Json }
import smtp
import server/backend { Tx }
import server/jobs
import server/mail
import ./account
import ./entry { Entry, Equation }
import ./mail_settings { Mailer }
import ./state { Member, State, database }

// One mail that's waiting to be sent. It has only ids, and each try reads the rest as its
// recipient, who may have left the group by then.
data Notice { recipient: Text, quantity: Text, index: Size }
Notice is Json { is_saved = true }

data Notices {}

Notices is jobs.Queue {
  name = "retirement notices"
  Value = Notice
}

// Call this in the change that retires the link, so that both are saved or neither is.
pub fn queue(db: State, edit tx: Tx, leader: Member, quantity: Str, index: Size) {
  for recipient in recipients(db, leader, quantity, index) {
    Notices {}.add(edit tx, recipient, Notice { recipient, quantity, index })
  }
}

fn recipients(db: State, leader: Member, quantity: Str, index: Size) -> Set<Text> {
  var found = Set.of(db.comments_on(leader, quantity, index).map(it => it.written_by))
  found.add(db.evidence_for(leader, quantity, index).recorded_by)
  _ = found.swap_remove(leader.id)
  found
}

// Sends the notices until the server stops. If the mail settings are wrong, which account_mail.stet
// logs, they wait for a start with better ones.
pub fn send_notices() {
  (mailer, site_url) = (mail_settings.mailer(), mail_settings.site_url()) catch _ { return }

  // Nothing in the app could send a mail again once it had been given up.
  options = jobs.Options { waits: jobs.doubling(1s, 1m), give_up: :not_ever }
  Notices {}.run_calls(database, :one_peer, job => send(mailer, site_url, job), options: options)
}

// If this fails, it's called again later.
fn send(mailer: Mailer, site_url: Href, job: jobs.Job<Notice>) {
  (reader, email) = state.member_to_mail(database.members(), job.value.recipient) else return
  address = smtp.Address.parse_international(email)
    else fail jobs.give_up(error.other("the account's name isn't an email address"))
  Letter { subject, text } = letter(database.state(), reader, site_url, job.value) catch _ {
    panic("an invariant says that a link's quantity and papers stay")
  }

  message = smtp.Mail {
    sender: smtp.Mailbox { name: "", address: mailer.sender },
    to: [smtp.Mailbox { name: "", address }],
    subject,
    text: mail_settings.fitted_to_relay(text),
  }

  // With the key, a mailbox can hide a second copy, as when the relay's answer was lost.
  jobs.require_sent(mail.try_send_smtp(mailer.relay, job.idempotency_key, message))
}

data Letter { subject: Text, text: Text }

fn letter(db: State, reader: Member, site_url: Href, notice: Notice) -> Letter {
  found = Entry(db, reader, notice.quantity)
  link = found.link(notice.index)
  Equation { left, factor, right } = link.equation
  retirement = db.retirement_of(reader, notice.quantity, notice.index)
    else panic("a notice is saved with its retirement")
  screen: Href = "{site_url}/quantities/{notice.quantity}/links/{link.number}"
  Letter {
    subject: "Retired: {found.definition.name}, link {link.number}",
    text: """
      {account.name_of(db, retirement.retired_by)} retired a link that you recorded or commented on:

      {left.paper} = {factor} × {right.paper}
      {screen}

      Their reason:
      {retirement.reason}

      """,
  }
}

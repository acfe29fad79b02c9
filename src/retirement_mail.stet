// The mail that tells people that a link they recorded or discussed has been retired.
import error
import json { Json }
import smtp
import server/backend { Tx }
import server/jobs
import server/mail
import ./account
import ./core/chains
import ./entry { Entry, Equation }
import ./mail_settings { Mailer }
import ./state { Member, State, database }

// One mail that's waiting to be sent. It has only ids, and each try reads the rest as its
// recipient, who may have left the group by then.
data Notice { recipient: Text, quantity: Text, index: Size }
Notice is Json { is_saved = true }

data Notices {}

Notices is jobs.Queue {
  name = "retirement notices"
  Value = Notice
}

// The user recorded the link or has commented on it, and isn't the leader who is retiring it.
spec fn is_owed_mail(db: State, user_id: Str, leader_id: Str, quantity: Str, index: Size) -> Bool {
  user_id != leader_id
    and (db.saved_evidence(quantity, index)?.recorded_by == user_id
      or db.has_comment_by(user_id, quantity, index))
}

// Call this in the change that retires the link, so that both are saved or neither is.
pub fn queue(db: State, edit tx: Tx, leader: Member, quantity: Str, index: Size) {
  claim before add_notice(_, notice) {
    notice.quantity == quantity
      and notice.index == index
      and is_owed_mail(db, notice.recipient, leader.id, quantity, index)
      and not add_notice(_, notice) called
  }

  claim every id: Text {
    if is_owed_mail(db, id, leader.id, quantity, index) {
      any add_notice(_, notice) returned _ { notice.recipient == id }
    }
  }

  for recipient in recipients(db, leader, quantity, index) {
    add_notice(edit tx, Notice { recipient, quantity, index })
  }
}

fn add_notice(edit tx: Tx, notice: Notice) { Notices {}.add(edit tx, notice.recipient, notice) }

fn recipients(db: State, leader: Member, quantity: Str, index: Size) -> Set<Text> {
  claim every id: Text {
    result.has(id) == is_owed_mail(db, id, leader.id, quantity, index)
  }

  var found = Set.of(db.comments_on(leader, quantity, index).map(it => it.written_by))
  found.add(db.evidence_for(leader, quantity, index).recorded_by)
  _ = found.swap_remove(leader.id)
  found
}

// Sends the notices until the server stops. If the mail settings are wrong, which account_mail.stet
// logs, they wait for a start with better ones.
pub fn send_notices() {
  (mailer, site_url) = (mail_settings.mailer(), mail_settings.site_url()) catch _ { return }

  // Nothing in the app could send a mail again once it had been given up.
  options = jobs.Options { waits: jobs.doubling(1s, 1m), give_up: :not_ever }
  Notices {}.run_calls(database, :one_peer, job => send(mailer, site_url, job), options: options)
}

// If this fails, it's called again later.
fn send(mailer: Mailer, site_url: Href, job: jobs.Job<Notice>) {
  claim before mail.try_send_smtp(_, _, message) {
    last state.member_to_mail(_, job.value.recipient) returned some((_, email))
      and message.to.size == 1
      and smtp.Address.parse_international(email) == message.to[0].address
      and message.cc.is_empty()
      and message.bcc.is_empty()
  }

  (reader, email) = state.member_to_mail(database.members(), job.value.recipient) else return
  address = smtp.Address.parse_international(email)
    else fail jobs.give_up(error.other("the account's name isn't an email address"))
  Letter { subject, text } = letter(database.state(), reader, site_url, job.value) catch _ {
    panic("an invariant says that a link's quantity and papers stay")
  }

  message = smtp.Mail {
    sender: smtp.Mailbox { name: "", address: mailer.sender },
    to: [smtp.Mailbox { name: "", address }],
    subject,
    text: mail_settings.fitted_to_relay(text),
  }

  // With the key, a mailbox can hide a second copy, as when the relay's answer was lost.
  jobs.require_sent(mail.try_send_smtp(mailer.relay, job.idempotency_key, message))
}

data Letter { subject: Text, text: Text }

fn letter(db: State, reader: Member, site_url: Href, notice: Notice) -> Letter {
  claim if db.is_valid() and notice.index < db.saved_links(notice.quantity).size { succeeds }
  claim if succeeds { result.tells_of(db, notice.quantity, notice.index) }

  found = Entry(db, reader, notice.quantity)
  link = found.link(notice.index)
  Equation { left, factor, right } = link.equation
  retirement = db.retirement_of(reader, notice.quantity, notice.index)
    else panic("a notice is saved with its retirement")
  screen: Href = "{site_url}/quantities/{notice.quantity}/links/{link.number}"
  Letter {
    subject: "Retired: {found.definition.name}, link {link.number}",
    text: """
      {left.paper} = {factor} × {right.paper}

      {account.name_of(db, retirement.retired_by)} retired this link, which you recorded or commented on:
      {screen}

      Their reason:
      {retirement.reason}

      """,
  }
}

// It names the saved link, begins with it the way round that it was recorded, and ends with the
// whole of the saved reason.
spec fn Letter.tells_of(self, db: State, quantity_id: Str, index: Size) -> Bool {
  link = db.saved_links(quantity_id).get(index) else return false
  chains.Comparison { left, right, factor } = link.comparison
  db.saved_quantity(quantity_id) is some(quantity)
    and @subject == "Retired: {quantity.definition.name}, link {index + 1}"
    and db.saved_paper(left) is some(first)
    and db.saved_paper(right) is some(second)
    and @text.starts_with("{first.citation.name} = {factor} × {second.citation.name}\n")
    and db.saved_retirement(quantity_id, index) is some(retirement)
    and @text.ends_with("{retirement.reason}\n")
}

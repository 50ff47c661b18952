// The queue of notices. It sends each one until the relay takes it, and then saves that the client
// was told.
import error
import json { Json }
import smtp
import server/jobs
import server/mail
import server/members { Member }
import server/saved_state { Tx }
import ./access
import ./delayed_notices
import ./mail_settings
import ./notice { Notice }
import ./notifications { yes_notice }
import ./roles { Role }
import ./state { database, State }

data Letter { recipient_id: Text, notice: Notice }

Letter is Json { is_saved = true }

data Outbox {}

Outbox is jobs.Queue {
  name = "notices"
  Value = Letter
}

// Nobody is told of what they did themselves.
pub fn tell(edit tx: Tx, recipient_id: Str, notice: Notice) {
  if recipient_id != tx.user_id {
    Outbox {}.add(edit tx, recipient_id, Letter { recipient_id, notice })
  }
}

// Sends the queued mail until the server stops. A clock may be running, and a relay's refusal may
// only be a sending limit or a full mailbox, so this never gives up.
pub fn send_all() {
  Outbox {}.run(database, :one_peer, send, record_sent, jobs.Options { give_up: :not_ever })
}

// Returns whether the relay took the notice as it was written. If this fails, it's called again
// later.
fn send(job: jobs.Job<Letter>) -> Bool {
  claim if succeeds and result { jobs.require_sent returned _ }

  // No mail says that silence will approve a version that's objected to, replaced or withdrawn.
  claim before send_mail(_, notice, _) {
    if notice.asks is :silence(version) {
      last access.post_for_mail(_, _, notice.id) returned some(row)
        and row.post.version == version
        and row.post.objections.is_empty()
        and row.post.stage is :open
        and row.post.wait is :silence(_)
    }
  }

  Letter { recipient_id, notice: written } = job.value
  to = readers_for(recipient_id).map(member => mailbox_of(member))
  if to.is_empty() { return false }

  notice = delayed_notices.as_it_goes(database.state(), recipient_id, written, Clock.now())
    else return false
  is_as_written = notice.asks == written.asks

  // A mailbox may hide a second mail with the same key, so a correction has none.
  send_mail(to, notice, if is_as_written { job.idempotency_key } else { "" })
  is_as_written
}

fn send_mail(take to: List<smtp.Mailbox>, notice: Notice, key: Str) {
  mailer = mail_settings.mailer()
  link: Href = "{mail_settings.site_url()}/{notice.section}/{notice.id}"
  message = smtp.Mail {
    sender: smtp.Mailbox { name: "", address: mailer.sender },
    to,
    subject: notice.subject,
    text: "{notice.text}\n\n{link}\n",
  }

  jobs.require_sent(mail.try_send_smtp(mailer.relay, key, message))
}

fn record_sent(edit db: State, edit tx: Tx, letter: Letter, was_sent: Bool) {
  claim if not was_sent { identical(db, old db) }

  if not was_sent { return }
  :silence(version) = letter.notice.asks else return
  row = access.post_for_mail(db, letter.recipient_id, letter.notice.id) else return
  if row.post.awaits_notice(version, tx.now) { db.mark_told(row) }

  // The time may have run out while the relay was taking the mail.
  if row.post.has_missed_notice(tx.now) { tell(edit tx, letter.recipient_id, yes_notice(row)) }
}

// Mail for someone who has left the agency goes to its admins, since it may be an objection.
fn readers_for(recipient_id: Str) -> List<Member> {
  member = database.members().get(recipient_id) else return []
  if not member.disabled { return [member] }
  if not roles.is_agency(member.role) { return [] }
  everyone = database.members().list().items
  everyone.filter(it => it.role >= Role.admin.rank() and not it.disabled and not it.invited)
}

fn mailbox_of(member: Member) -> smtp.Mailbox {
  address =
    smtp.Address.parse_international(member.name) else fail jobs.give_up(error.other("bad address"))
  smtp.Mailbox { name: "", address }
}

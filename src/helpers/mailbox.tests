// Reading the mail that the server has sent.
import server/scenarios { Checkpoint, OutgoingCall, becomes_true, wait }

// Gives queued mail a moment to go, and returns all that has gone since then, oldest first. With a
// name, it's just that person's.
pub fn mail_since(since: Checkpoint, to: Str? = none) -> List<OutgoingCall> {
  wait(5s)
  sent_so_far(since, to)
}

fn sent_so_far(since: Checkpoint, to: Str?) -> List<OutgoingCall> {
  name = to else return since.outgoing_calls("MAIL")
  since.outgoing_calls("MAIL {name.lower_ascii()}@example.com")
}

pub fn subjects(mails: [OutgoingCall]) -> List<Text> { mails.map(it => it.header("subject")) }

// Each mail as its reader's name and its subject, sorted, since the queue keeps no order.
pub fn summaries(mails: [OutgoingCall]) -> List<Text> {
  mails.map(it => "{it.header("to").cut('@').0.replace("<", "")}: {it.header("subject")}").sorted()
}

// The code for choosing a password, if this mail starts with a link that has one.
pub fn code_in(mail: OutgoingCall) -> Text? { Text(try mail.body.lines()[0].cut('#').1) }

// The code in the newest mail to them. This waits no longer than it has to, so that setting up a
// scene hardly moves its clock.
pub fn mailed_code(name: Str, since: Checkpoint) -> Text {
  expect becomes_true(20s, () => not sent_so_far(since, name).is_empty())
  mails = sent_so_far(since, name)
  code_in(mails[mails.size - 1]) else panic("their newest mail has no code")
}

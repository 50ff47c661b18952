// How long a post has to wait for its client.

pub type Days = Int where 1 <= it <= 90, "Choose from 1 to 90 days."

// With `silence`, saying nothing for that many days counts as approval.
pub type Wait = silence(Days) | needs_yes

// When a wait that began at `start` runs out, if it ever does.
pub fn Wait.end_from(self, start: Moment) -> Moment? {
  match self {
    :silence(days) => start + 24h * days
    :needs_yes => none
  }
}

// Waiting for a yes is the longest wait of all.
pub fn Wait.is_at_least(self, other: Wait) -> Bool {
  match (self, other) {
    (:needs_yes, _) => true
    (:silence(_), :needs_yes) => false
    (:silence(days), :silence(other_days)) => days >= other_days
  }
}

pub fn longer(first: Wait, second: Wait) -> Wait {
  if first.is_at_least(second) { first } else { second }
}

pub fn wait_text(period: Wait) -> Text {
  match period {
    :silence(days) => silence_text(days)
    :needs_yes => "Needs a yes"
  }
}

pub fn silence_text(days: Int) -> Text { "{days_text(days)} of silence" }

pub fn days_text(days: Int) -> Text { days.with_noun("day", "days") }

// The code and the rules both call `is_at_least`, so this checks it against the clock.
pub proof fn a_longer_wait_never_ends_sooner(long: Wait, short: Wait, start: Moment) {
  claim if long.is_at_least(short) and long.end_from(start) is some(late) {
    short.end_from(start) is some(early) and early <= late
  }
}

expect Wait.silence(3).end_from(Moment.epoch()) == Moment.epoch() + 72h
expect Wait.needs_yes.end_from(Moment.epoch()) is none
expect longer(:silence(2), :silence(5)) == :silence(5)
expect longer(:needs_yes, :silence(90)) == :needs_yes

// How a post's status is worded and drawn. style.css gives each phase its color.
import icons { Icon }
import time
import ../../share/wait { silence_text }
import ../../src/cards { Card, Grounds }
import ./clock

// A status without its details.
pub table Phase | label: Str {
  objected      | "Objection"
  needs_yes     | "Needs a yes"
  counting_down | "Counting down"
  cleared       | "Cleared"
  draft         | "Draft"
  published     | "Published"
  withdrawn     | "Withdrawn"
}

pub fn phase_of(card: Card) -> Phase {
  match card.status {
    :draft => :draft
    :needs_yes => :needs_yes
    :counting_down(_) => :counting_down
    :objected(_) => :objected
    :cleared(_) => :cleared
    :published(_, _) => :published
    :withdrawn(_) => :withdrawn
  }
}

pub fn is_open(card: Card) -> Bool { phase_of(card) is not :published | :withdrawn }

pub fn grounds_text(grounds: Grounds) -> Text {
  match grounds {
    :yes(by) => "Yes from {by.name}"
    :silence(days, _) => silence_text(days)
  }
}

pub fn cleared_since(grounds: Grounds) -> Moment {
  match grounds {
    :yes(by) => by.at
    :silence(_, ended) => ended
  }
}

// Why this post may miss its day, if it may.
pub fn lateness(card: Card, today: time.Date) -> Str? {
  if is_open(card) and card.content.day < today { return "Its planned day has passed" }
  if card.status is :counting_down(deadline) and clock.day_of(deadline) > card.content.day {
    return "Silence won't clear it by its planned day"
  }

  none
}

pub view PhaseBadge(phase: Phase) {
  <span class="badge phase {phase.name}"><PhaseIcon phase={phase}/>{phase.label}</span>
}

pub view PhaseIcon(phase: Phase) {
  match phase {
    :objected => <Icon name={icons.hand}/>
    :needs_yes => <Icon name={icons.signature}/>
    :counting_down => <Icon name={icons.hourglass}/>
    :cleared => <Icon name={icons.circle_check}/>
    :draft => <Icon name={icons.pencil}/>
    :published => <Icon name={icons.send}/>
    :withdrawn => <Icon name={icons.ban}/>
  }
}

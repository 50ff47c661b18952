// The posts on which it's the reader's turn, whichever month they're in.
import ../../src/cards { Card }
import ./approve_all { ApproveAllButton }
import ./clock
import ./labels { day_text, picture_note, time_left }
import ./status { PhaseIcon, grounds_text, phase_of }

data Group { key title: Text, cards: List<Card>, can_approve_all: Bool = false }

pub view Inbox(cards: List<Card>, is_agency: Bool, on.open: Card) {
  live groups = (if is_agency { for_agency(cards) } else { for_client(cards) }).filter(
    group => not group.cards.is_empty()
  )

  <aside class="inbox" aria-label="Your turn">
    <h2>"Your turn"</h2>
    if @groups.is_empty() { <p class="muted">"Nothing is waiting for you."</p> }
    for group in @groups {
      <header>
        <h3>"{group.title} ({group.cards.size})"</h3>
        if group.can_approve_all and group.cards.size >= 2 {
          <ApproveAllButton group={group.title} cards={group.cards}/>
        }
      </header>
      for card in group.cards {
        <button class="plain {phase_of(card).name}" on.click={on.open(card)}>
          <strong>{card.content.title}</strong>
          <small class="muted">
            if is_agency { "{card.client} · " } else { "{card.content.kind.label} · " }
            {day_text(card.content.day)}
            {picture_note(card.content)}
          </small>
          <small class="reason">
            <PhaseIcon phase={phase_of(card)}/><span>{reason(card, clock.now)}</span>
          </small>
        </button>
      }
    }
  </aside>
}

fn for_agency(cards: [Card]) -> List<Group> {
  [
    Group {
      title: "Objections to answer",
      cards: cards.filter(card => card.status is :objected(_) and not is_reworked(card)),
    },
    Group { title: "Ready to publish", cards: cards.filter(card => card.status is :cleared(_)) },
  ]
}

fn for_client(cards: [Card]) -> List<Group> {
  counting_down = cards.filter_map(card => if card.status is :counting_down(end) {
    some((end, copy card))
  } else {
    none
  })

  [
    Group {
      title: "Approved unless you object",
      cards: counting_down.sorted_by(it => it.0).map(it => copy it.1),
      can_approve_all: true,
    },
    Group { title: "Edited since your objection", cards: cards.filter(is_reworked) },
    Group {
      title: "Waiting for your yes",
      cards: cards.filter(card => card.status is :needs_yes),
      can_approve_all: true,
    },
  ]
}

// Whether the agency has answered every objection with an edit.
fn is_reworked(card: Card) -> Bool {
  card.status is :objected(objections) and objections.all(it => it.raised.at < card.written.at)
}

fn reason(card: Card, now: Moment) -> Text {
  match card.status {
    :counting_down(deadline) => time_left(deadline, now)
    :cleared(grounds) => grounds_text(grounds)
    :objected([.., latest]) => "“{latest.reason}”"
    else => phase_of(card).label
  }
}

// Approving a whole group of posts: the button, its question, and what came of it.
import icons { Icon }
import widgets/dialog
import widgets/toasts
import ../../src/answers { Obstacle }
import ../../src/cards { Card }
import ./gallery { Gallery }
import ./labels { day_text, moment_text }
import ./verdict { reason_text }

data LeftOut { key id: Text, title: Text, obstacle: Obstacle }
data Report { approved: Int, left_out: List<LeftOut> }

// These are a copy, so that what's confirmed is what was asked about, whatever has come since.
var asked: List<Card>? = none
var report: Report? = none

// This is outside any view, since the reply may come after the group or its screen has gone.
action approve(cards: List<Card>) {
  queue if running

  obstacles = await Server.answers.approve_all(cards.map(card => card.stamp))
  var left_out = List<LeftOut>()
  for i, card in cards {
    obstacle = obstacles[i] else continue
    left_out.push(LeftOut { id: card.id, title: card.content.title, obstacle })
  }

  if left_out.is_empty() {
    toasts.show("{approved_text(cards.size)}.", kind: :success)
  } else {
    @report = Report { approved: cards.size - left_out.size, left_out }
  }
}

fn approved_text(count: Int) -> Text { "{count.with_noun("post was", "posts were")} approved" }

pub view ApproveAllButton(group: Str, cards: List<Card>) {
  <button
    class="small"
    aria-label="Approve all: {group}"
    disabled={approve.running}
    on.click={@asked = cards}
  >
    <Icon name={icons.check_check}/>"Approve all"
  </button>
}

// Draw this once, in the layout.
pub view ApproveAllDialogs() {
  if @asked is some(cards) {
    <Question
      cards={cards}
      on.answer={
        if value { approve(cards) }
        @asked = none
      }
    />
  }
  if @report is some(outcome) { <Outcome outcome={outcome} on.close={@report = none}/> }
}

// "Your turn" has only titles, and nobody approves a version that wasn't on their screen.
view Question(cards: List<Card>, on.answer: Bool) {
  live title = "Approve {cards.size} posts?"
  live repeats = cards.count(is_repeat)
  live edits = cards.count(is_edited)

  <dialog.Dialog class="approve-all" aria-label={@title} on.close={on.answer(false)}>
    <h2>{@title}</h2>
    <p>
      "Each gets your yes as it reads below. You can still object until it's published."
      if @repeats > 0 {
        counted = @repeats.with_noun("post repeats one that was", "posts repeat ones that were")
        " " <strong>"{counted} objected to."</strong>
      }
      if @edits > 0 {
        " " <strong>"{@edits.with_noun("has", "have")} been edited."</strong>
      }
    </p>
    <ul tabindex="0" aria-label="Posts to approve">
      for card in in_reading_order(cards) { <Listed card={card}/> }
    </ul>
    <footer>
      <button autofocus on.click={on.answer(false)}>"Cancel"</button>
      <button class="primary" on.click={on.answer(true)}>"Approve {cards.size} posts"</button>
    </footer>
  </dialog.Dialog>
}

// A reviewer mustn't have to scroll to a repeat, which a colleague has turned down once, or to an
// edit, since they may have read an earlier version. So repeats come first. Among those, and among
// the rest, edits do, the latest on top.
fn in_reading_order(cards: [Card]) -> List<Card> {
  edited = cards.filter(is_edited).sorted_by(card => card.written.at).reversed()
  unedited = cards.filter(card => not is_edited(card))
  (edited + unedited).sorted_by(card => not is_repeat(card))  // The sort is stable.
}

fn is_edited(card: Card) -> Bool { card.stamp.version > 1 }

fn is_repeat(card: Card) -> Bool {
  card.why_yes is some(:repeats_objected_text | :repeats_objected_picture)
}

view Listed(card: Card) {
  live shown = card.content

  <li>
    <strong>{@shown.title}</strong>
    <small class="muted">
      "{@shown.kind.label} · {@shown.channel.label} · {day_text(@shown.day)}"
    </small>
    if is_edited(card) {
      <small class="warning">
        "Version {card.stamp.version}, edited {moment_text(card.written.at)}"
      </small>
    }
    if card.why_yes is some(reason) {
      <small class="warning">"It needs a yes, since {reason_text(reason)}."</small>
    }
    <Gallery pictures={@shown.pictures} is_small={true}/>
    <p class="typed">{@shown.body}</p>
  </li>
}

view Outcome(outcome: Report, on.close) {
  live title = approved_text(outcome.approved)

  <dialog.AlertDialog class="approve-all" aria-label={@title} on.close={on.close()}>
    <h2>{@title}</h2>
    <ul tabindex="0" aria-label="Posts that were left out">
      for post in outcome.left_out {
        <li>
          <span>
            <a href="/posts/{post.id}" on.click={on.close()}>"“{post.title}”"</a>
            " {obstacle_text(post.obstacle)}."
          </span>
        </li>
      }
    </ul>
    <footer><button autofocus on.click={on.close()}>"Close"</button></footer>
  </dialog.AlertDialog>
}

table obstacle_text(obstacle: Obstacle) -> Str {
  :published        => "wasn't approved, since it has already been published"
  :withdrawn        => "wasn't approved, since the agency has withdrawn it"
  :objected         => "wasn't approved, since there's now an objection to it"
  :edited           => "wasn't approved, since it was edited after you saw it. Please read it again"
  :already_approved => "was left out, since it already has a yes"
  :history_full     => "wasn't approved, since its history is full. The agency can send it again"
}

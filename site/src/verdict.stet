// The box that says where a post stands, why, and since when.
import icons { Icon }
import ../../src/cards { Card, ShownObjection }
import ../../src/post { Reason }
import ./clock
import ./labels { moment_text, time_left }
import ./status { PhaseIcon, cleared_since, grounds_text, lateness, phase_of }

pub view Verdict(card: Card, children: view()) {
  <section class="verdict {phase_of(card).name}" aria-label="Status">
    <h2><PhaseIcon phase={phase_of(card)}/>{phase_of(card).label}</h2>
    <Explanation card={card}/>
    if lateness(card, clock.today) is some(warning) {
      <p class="late"><Icon name={icons.triangle_alert}/>"{warning}."</p>
    }
    children()
  </section>
}

view Explanation(card: Card) {
  match card.status {
    :draft => <p>"This hasn't been sent yet."</p>
    :needs_yes => {
      <p>"This post waits for a yes from {card.client}, however long that takes."</p>
      if card.why_yes is some(reason) {
        <p>"Silence doesn't count, since {reason_text(reason)}."</p>
      }
    }
    :counting_down(deadline) => <Countdown card={card} deadline={deadline}/>
    :objected(objections) => {
      for objection in objections {
        <Quote objection={objection} version={card.stamp.version}/>
      }
      <p>"It can't be published until {card.client} approves it."</p>
    }
    :cleared(grounds) => {
      <p>
        "{grounds_text(grounds)}. Cleared since "
        <strong>{moment_text(cleared_since(grounds))}</strong> "."
      </p>
      <p>"{card.client} can still object until it's published."</p>
    }
    :published(marked, grounds) => {
      <p>"{marked.name} marked it published on {moment_text(marked.at)}."</p>
      <p>"{grounds_text(grounds)}. Cleared since {moment_text(cleared_since(grounds))}."</p>
    }
    :withdrawn(by) => <p>"{by.name} withdrew it on {moment_text(by.at)}."</p>
  }
}

pub table reason_text(reason: Reason) -> Str {
  :nobody_told              => "no reviewer was emailed a version of this post within 12 hours"
  :repeats_objected_text    => "this post has repeated the text of another that was objected to"
  :repeats_objected_picture => "this post has repeated a picture from another that was objected to"
}

view Countdown(card: Card, deadline: Moment) {
  <p>
    "Counts as approved from "
    <strong>{moment_text(deadline)}</strong>
    ", unless {card.client} objects."
  </p>
  <div class="countdown">
    <progress
      aria-label="Waiting period"
      max={(deadline - card.written.at).ms()}
      value={(clock.now - card.written.at).ms()}
    ></progress>
    <small>{time_left(deadline, clock.now)}</small>
  </div>
}

view Quote(objection: ShownObjection, version: Int) {
  <blockquote>
    <span class="typed">{objection.reason}</span>
    <small>
      "{objection.raised.name}, {moment_text(objection.raised.at)}"
      if objection.version < version { ". The post has been edited since they read it." }
    </small>
  </blockquote>
}

// A month's grid of days. On a phone it becomes a list of the days that have posts.
import icons { Icon }
import locale
import time { Date, YearMonth }
import ../../share/month_grid
import ../../share/picture { pictures_text }
import ../../src/cards { Card }
import ./clock
import ./labels { day_text, picture_note }
import ./status { Phase, PhaseIcon, phase_of }

// `corner` is drawn beside each day's number.
pub view Month(month: YearMonth, planned: List<Card>, corner: view(Date), on.open: Card) {
  (first, last) = month_grid.bounds(month)
  cards = planned.filter(card => first <= card.content.day <= last)
  has_several_clients = cards.any(card => card.client_id != cards[0].client_id)

  <div class="month">
    <div class="weekdays" aria-hidden="true">
      for weekday in 1..=7 { <span>{locale.weekday_name(weekday, short: true)}</span> }
    </div>
    <ol class="days">
      for day in first.through(last) key day.day_number() {
        <li
          aria-label={day_text(day)}
          aria-current={if day == clock.today { "date" }}
          class.outside={day.year_month() != month}
        >
          <div class="date">
            <span class="short">"{day.day}"</span>
            <span class="long">{day_text(day)}</span>
            <span class="corner">corner(day)</span>
          </div>
          for card in cards if card.content.day == day {
            <Entry card={card} names_client={has_several_clients} on.click={on.open(card)}/>
          }
        </li>
      }
    </ol>
    if cards.is_empty() { <p class="muted">"Nothing is planned for this month."</p> }
    <ul class="legend">
      for phase in Phase.all if cards.any(card => phase_of(card) == phase) {
        <li class={phase.name}><PhaseIcon phase={phase}/>{phase.label}</li>
      }
    </ul>
  </div>
}

view Entry(card: Card, names_client: Bool, ...button) {
  live phase = phase_of(card)

  <button
    class="plain entry {@phase.name}"
    aria-label="{card.content.title}: {@phase.label}{picture_note(card.content)}"
    data-tip="{card.content.title}: {@phase.label}"
    ...
  >
    <span class="title">{card.content.title}</span>
    <small>
      <PhaseIcon phase={@phase}/>
      <span>
        if names_client { {card.client} } else { {card.content.kind.label} }
      </span>
    </small>
    if not card.content.pictures.is_empty() {
      <small>
        <Icon name={icons.image}/><span>{pictures_text(card.content.pictures.size)}</span>
      </small>
    }
  </button>
}

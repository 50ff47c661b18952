// The words and pictures that several screens use for the same things.
import icons { Icon }
import locale
import time
import ../../share/content { Content, Kind }
import ../../share/picture { pictures_text }
import ../../share/wait { days_text }
import ./clock

pub fn day_text(day: time.Date) -> Text {
  date = locale.date(day, if day.year == clock.today.year { :month_and_day } else { :medium })
  "{locale.date(day, :short_weekday)}, {date}"
}

pub fn moment_text(at: Moment) -> Text { "{day_text(clock.day_of(at))}, {locale.moment_time(at)}" }

// The end of a line about a post, which says how many pictures it has, if it has any.
pub fn picture_note(content: Content) -> Text {
  if content.pictures.is_empty() { "" } else { " · {pictures_text(content.pictures.size)}" }
}

// This rounds down, so that nobody thinks they have longer than they do.
pub fn time_left(deadline: Moment, now: Moment) -> Text {
  hours = (deadline - now).ms() / 1h.ms()
  if hours < 1 { return "Under an hour left" }
  if hours < 48 {
    "{hours.with_noun("hour", "hours")} left"
  } else {
    "{days_text(hours / 24)} left"
  }
}

expect time_left(Moment.epoch() + 59m, Moment.epoch()) == "Under an hour left"
expect time_left(Moment.epoch() + 47h, Moment.epoch()) == "47 hours left"
expect time_left(Moment.epoch() + 71h, Moment.epoch()) == "2 days left"

pub view KindIcon(kind: Kind) {
  match kind {
    :tip => <Icon name={icons.lightbulb}/>
    :story => <Icon name={icons.book_open}/>
    :testimonial => <Icon name={icons.quote}/>
    :event => <Icon name={icons.ticket}/>
    :offer => <Icon name={icons.tag}/>
    :announcement => <Icon name={icons.megaphone}/>
  }
}

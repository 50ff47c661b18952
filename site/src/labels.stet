// The words and pictures that several screens use for the same things.
import icons { Icon }
import ../../share/content { Kind }
import ../../share/wait { Wait }

pub fn days_text(days: Int) -> Text { days.with_noun("day", "days") }

pub fn wait_text(period: Wait) -> Text {
  match period {
    :silence(days) => "{days_text(days)} of silence"
    :needs_yes => "Needs a yes"
  }
}

pub view KindIcon(kind: Kind) {
  match kind {
    :tip => <Icon name={icons.lightbulb}/>
    :story => <Icon name={icons.book_open}/>
    :testimonial => <Icon name={icons.quote}/>
    :event => <Icon name={icons.ticket}/>
    :offer => <Icon name={icons.tag}/>
    :announcement => <Icon name={icons.megaphone}/>
  }
}

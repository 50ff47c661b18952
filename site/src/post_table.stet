// A table of posts that says, for each, on what grounds it's cleared and from when.
import fields
import icons { Icon }
import locale
import time
import extra/data_table { DataTable, column }
import ../../share/wait { wait_text }
import ../../src/cards { Card }
import ./agency_actions { PublishButton }
import ./clock
import ./labels { picture_note }
import ./status { Phase, PhaseBadge, cleared_since, grounds_text, lateness, phase_of }

// `cleared_from` is in the future for a post that's counting down.
pub data Line {
  id: Text,
  title: Text,
  kind: Text,
  client: Text,
  day: time.Date,
  phase: Phase,
  grounds: Text,
  cleared_from: Moment?,
  published: Moment?,
}

pub Line is fields.Fields

fn Line.of(card: Card) -> Line {
  (grounds, cleared_from): (Text, Moment?) = match card.status {
    :cleared(found) | :published(_, found) => (grounds_text(found), cleared_since(found))
    :counting_down(deadline) => ("After {wait_text(card.wait)}", deadline)
    else => ("", none)
  }

  Line {
    id: card.id,
    title: card.content.title,
    kind: "{card.content.kind.label} · {card.content.channel.label}{picture_note(card.content)}",
    client: card.client,
    day: card.content.day,
    phase: phase_of(card),
    grounds,
    cleared_from,
    published: if card.status is :published(marked, _) { marked.at } else { none },
  }
}

fn columns_for(phases: [Phase], is_agency: Bool) -> List<data_table.Column> {
  options = phases.map(phase => data_table.FilterOption { value: phase.name, label: phase.label })
  var columns: List<data_table.Column> = [
    column("title", "Post", cell_class: "wrap", also_shows: ["kind"]),
    column("client", "Client", filter: is_agency, hidden: not is_agency),
    column("day", "Planned"),
    column("phase", "Status", options: options),
    column("grounds", "Grounds", cell_class: "wrap"),
    column("cleared_from", "Cleared from"),
  ]

  if phases.has(:published) {
    columns.push(column("published", "Published"))
  } else if is_agency {
    columns.push(data_table.actions_column("Publish", width: 150))
  }

  columns
}

// `phases` are those that the table can be filtered by.
pub view PostTable(cards: List<Card>, phases: List<Phase>, is_agency: Bool, empty: Str) {
  live by_id = Map.of(cards, card => (card.id, card))
  live table = data_table.table(cards.map(Line.of), line => line.id, columns_for(phases, is_agency))

  <DataTable table={@table} label="Posts" empty={empty}>
    view cell(line, field) {
      card = @by_id.get(line.id) else return
      match field {
        "title" => <TitleCell line={line}/>
        "day" => <DayCell card={card}/>
        "phase" => <PhaseBadge phase={line.phase}/>
        "cleared_from" => <MomentCell at={line.cleared_from}/>
        "published" => <MomentCell at={line.published}/>
        "actions" => if line.phase is :cleared { <PublishButton card={card} class="small"/> }
        else => "{@table.cell_text(line, field)}"
      }
    }
  </DataTable>
}

view TitleCell(line: Line) {
  section = if line.phase is :draft { "drafts" } else { "posts" }

  <div class="title">
    <a href="/{section}/{line.id}">{line.title}</a>
    <small class="muted">{line.kind}</small>
  </div>
}

view DayCell(card: Card) {
  day = locale.date(card.content.day)

  if lateness(card, clock.today) is some(warning) {
    <span class="late" data-tip={warning}>
      {day}<Icon name={icons.triangle_alert} role="img" aria-label={warning}/>
    </span>
  } else {
    {day}
  }
}

view MomentCell(at: Moment?) {
  if at is some(moment) { {locale.date_time(moment)} }
}

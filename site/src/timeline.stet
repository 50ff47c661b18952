// A post's history, newest first, with what each edit changed.
import locale
import extra/diff_view
import extra/prose_diff
import ../../share/content { Content }
import ../../share/picture { Picture, pictures_text }
import ../../share/wait { wait_text }
import ../../src/history { Cause }
import ../../src/posts { ShownEntry }
import ../../src/reviewers
import ./address { Address }
import ./gallery { Gallery }

// Comparing two long texts is slow, and the client's buttons wait for it.
const edits_shown_unasked = 5

pub view Timeline(client_id: Text, entries: List<ShownEntry>) {
  live people = Server.reviewers.list(client_id)

  <ol class="timeline">
    for i, entry in reverse entries key i {
      later_edits = entries[i + 1..].count(it => it.event is :edited(_, _))
      <li tabindex="-1">
        <p class="what">{summary(entry)}</p>
        <small class="muted">
          {locale.date_time(entry.by.at)}<Address by={entry.by} people={@people else []}/>
        </small>
        <Details
          entry={entry}
          previous={last_content(entries[..i])}
          is_recent={later_edits < edits_shown_unasked}
        />
      </li>
    }
  </ol>
}

fn summary(entry: ShownEntry) -> Text {
  name = entry.by.name
  match entry.event {
    :sent(_, period) => "{name} sent it for approval ({wait_text(period).lower_ascii()})"
    :edited(_, period) =>
      "{name} edited it, and the wait began again ({wait_text(period).lower_ascii()})"
    :approved(version) => "{name} approved version {version}"
    :objected(_, version) => "{name} objected to version {version}"
    :lengthened(period, cause) => "{name} {cause_text(cause)} ({wait_text(period).lower_ascii()})"
    :commented(_) => "{name} commented"
    :published => "{name} marked it published"
    :withdrawn => "{name} withdrew it"
  }
}

table cause_text(cause: Cause) -> Str {
  :rule_changed     => "made the rule for this kind stricter"
  :agency_asked     => "chose not to rely on silence"
  :no_reviewer_left => "disabled the last reviewer"
}

fn last_content(entries: [ShownEntry]) -> Content? {
  for entry in reverse entries {
    if entry.event is :sent(content, _) | :edited(content, _) { return content }
  }

  none
}

view Details(entry: ShownEntry, previous: Content?, is_recent: Bool) {
  var was_asked = false

  if entry.event is :objected(text, _) | :commented(text) { <p class="typed detail">{text}</p> }
  if entry.event is :edited(content, _) and previous is some(was) {
    if is_recent or @was_asked {
      <div class="detail">
        if as_text(was) == as_text(content) {
          <p class="what muted">"Only its pictures changed."</p>
        } else {
          <diff_view.Prose
            before={prose_diff.from_text(as_text(was))}
            after={prose_diff.from_text(as_text(content))}
          />
        }
        <PictureChanges before={was.pictures} after={content.pictures}/>
      </div>
    } else {
      <div><button class="small" on.click={@was_asked = true}>"Show what changed"</button></div>
    }
  }
}

view PictureChanges(before: List<Picture>, after: List<Picture>) {
  if before != after {
    <PictureSet label="Before" pictures={before}/>
    <PictureSet label="After" pictures={after}/>
  } else if not after.is_empty() {
    <p class="picture-set muted">"Its {pictures_text(after.size)} stayed the same."</p>
  }
}

view PictureSet(label: Str, pictures: List<Picture>) {
  <div class="picture-set" role="group" aria-label="Pictures {label.lower_ascii()}">
    <strong>"{label}: {pictures_text(pictures.size)}"</strong>
    <Gallery pictures={pictures} is_small={true}/>
  </div>
}

fn as_text(content: Content) -> Text {
  Content { title, body, kind, channel, day, pictures: _ } = content
  "{title}\n{kind.label} for {channel.label} on {locale.date(day)}\n{body}"
}

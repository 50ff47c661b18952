// The fields of a post, beside a preview and what will happen once it's sent.
import editing { Draft }
import ../../share/content { Channel, Content, Kind }
import ../../share/picture { Picture }
import ../../share/wait { Wait, wait_text }
import ./forecast { Forecast, Outlook }
import ./labels { KindIcon, day_text }
import ./layout { Field }
import ./picture_picker { PicturePicker }
import ./preview { Preview }

// `post_id` and `at_least` are the id and the wait of a post that has already been sent. No edit
// can shorten that wait. The children are the form's buttons.
pub view Composer(
  edit draft: Draft<Content>,
  client_id: Text,
  client: Str,
  post_id: Text = "",
  at_least: Wait? = none,
  children: view(),
) {
  var outlook = Outlook()
  live uploaded = uploaded_in(@draft)
  live waits = @outlook.waits(client_id, at_least)

  <div class="composer">
    <div class="stack fields">
      <Field label="Title" value={edit @draft.title} required autocomplete="off"/>
      <div>
        <label>"Text" <textarea value={edit @draft.body} required></textarea></label>
        <small class="muted">
          {@draft.body.text().char_count().with_noun("character", "characters")}
        </small>
      </div>
      <PicturePicker chosen={edit @draft.pictures}/>
      <KindPicker kind={edit @draft.kind} waits={@waits}/>
      <div class="pair">
        <label>
          "Channel"
          <select value={edit @draft.channel}>
            for channel in Channel.all { <option value={channel.name}>{channel.label}</option> }
          </select>
        </label>
        <Field label="Planned day" type="date" value={edit @draft.day} required/>
      </div>
    </div>
    <div class="stack outcome">
      <Preview
        client={client}
        caption={caption_of(@draft)}
        body={@draft.body.text()}
        pictures={@uploaded}
      />
      <Forecast
        outlook={edit @outlook}
        client_id={client_id}
        client={client}
        post_id={post_id}
        text={@draft.body.text()}
        pictures={@uploaded}
        period={if @draft.kind.value() is some(kind) { @waits.get(kind) } else { none }}
        day={@draft.day.value()}
      />
      children()
    </div>
  </div>
}

fn caption_of(draft: Draft<Content>) -> Text {
  channel = draft.channel.value()?.label else ""
  if draft.day.value() is some(day) { "{channel} · {day_text(day)}" } else { channel }
}

// The pictures that have arrived. A description that's too long is left out until it's shortened.
fn uploaded_in(draft: Draft<Content>) -> List<Picture> {
  draft.pictures.filter_map(picture => Picture {
    id: try picture.id.value(),
    description: picture.description.value() else "",
  })
}

view KindPicker(edit kind: Draft<Kind>, waits: Map<Kind, Wait>) {
  <fieldset name="kind">
    <legend>"Kind"</legend>
    <div class="kinds">
      for choice in Kind.all {
        <label>
          <input type="radio" aria-label={choice.label} value={choice.name} checked={edit @kind}/>
          <span><KindIcon kind={choice}/>{choice.label}</span>
          <small>
            if waits.get(choice) is some(period) { {wait_text(period)} }
          </small>
        </label>
      }
    </div>
  </fieldset>
}

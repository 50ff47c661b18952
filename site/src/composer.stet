// The fields of a post, beside a preview and what will happen once it's sent.
import editing { Draft }
import icons { Icon }
import tab
import time
import ../../share/content { Channel, Content, Kind }
import ../../share/picture { Picture }
import ../../share/wait { Wait, wait_text }
import ../../src/policies { ListedPolicy }
import ../../src/post { Reason }
import ../../src/writing { Repeat }
import ./clock
import ./labels { KindIcon, day_text, moment_text }
import ./layout { Field }
import ./picture_picker { PicturePicker }
import ./preview { Preview }

const refresh_time = 2s

// `post_id` and `at_least` are the id and the wait of a post that has already been sent. No edit
// can shorten that wait. The children are the form's buttons.
pub view Composer(
  edit draft: Draft<Content>,
  client_id: Text,
  client: Str,
  post_id: Text = "",
  at_least: Wait? = none,
  children: view(),
) {
  var rules_by_client = Map<Text, List<ListedPolicy>>()
  var repeat: Repeat? = none
  var has_check_failed = false

  live uploaded = uploaded_in(@draft)
  live rules = @rules_by_client.get(client_id) else []
  live shortest: Wait? = if @repeat?.reason is none { at_least } else { :needs_yes }
  live waits = Map.of(@rules, rule => (rule.kind, wait.longer(rule.wait, @shortest else rule.wait)))

  // These two aren't live queries, since Stet won't send this form while one of those is loading.
  // They only feed the forecast, and the server decides for itself as it saves.
  task follow_rules {
    run while tab.visible
    restart on client_id

    loop {
      // The last answer stays, and the other task says that the server can't be reached.
      {
        @rules_by_client[client_id] = await Server.policies.list(client_id)
      } catch _ {}

      await sleep(refresh_time)
    }
  }

  task follow_repeats {
    run while tab.visible
    restart on client_id, @draft.body.text(), @uploaded

    loop {
      {
        text = @draft.body.text()
        @repeat = await Server.writing.check_repeat(client_id, post_id, text, @uploaded)
        @has_check_failed = false
      } catch _ {
        @has_check_failed = true
      }

      await sleep(refresh_time)
    }
  }

  <div class="composer">
    <div class="stack fields">
      <Field label="Title" value={edit @draft.title} required autocomplete="off"/>
      <div>
        <label>"Text" <textarea value={edit @draft.body} required></textarea></label>
        <small class="muted">
          {@draft.body.text().char_count().with_noun("character", "characters")}
        </small>
      </div>
      <PicturePicker chosen={edit @draft.pictures}/>
      <KindPicker kind={edit @draft.kind} waits={@waits}/>
      <div class="pair">
        <label>
          "Channel"
          <select value={edit @draft.channel}>
            for channel in Channel.all { <option value={channel.name}>{channel.label}</option> }
          </select>
        </label>
        <Field label="Planned day" type="date" value={edit @draft.day} required/>
      </div>
    </div>
    <div class="stack outcome">
      <Preview
        client={client}
        caption={caption_of(@draft)}
        body={@draft.body.text()}
        pictures={@uploaded}
      />
      if @has_check_failed {
        <p class="muted">
          "Can't check just now whether this repeats a post that was objected to."
        </p>
      } else if @repeat?.reason is some(reason) {
        <RepeatWarning client={client} reason={reason}/>
      } else if @repeat is not none
          and @draft.kind.value() is some(kind)
          and @waits.get(kind) is some(period) {
        <Forecast client={client} period={period} day={@draft.day.value()}/>
      }
      children()
    </div>
  </div>
}

fn caption_of(draft: Draft<Content>) -> Text {
  channel = draft.channel.value()?.label else ""
  if draft.day.value() is some(day) { "{channel} · {day_text(day)}" } else { channel }
}

// The pictures that have arrived. A description that's too long is left out until it's shortened.
fn uploaded_in(draft: Draft<Content>) -> List<Picture> {
  draft.pictures.filter_map(picture => Picture {
    id: try picture.id.value(),
    description: picture.description.value() else "",
  })
}

view KindPicker(edit kind: Draft<Kind>, waits: Map<Kind, Wait>) {
  <fieldset name="kind">
    <legend>"Kind"</legend>
    <div class="kinds">
      for choice in Kind.all {
        <label>
          <input type="radio" aria-label={choice.label} value={choice.name} checked={edit @kind}/>
          <span><KindIcon kind={choice}/>{choice.label}</span>
          <small>
            if waits.get(choice) is some(period) { {wait_text(period)} }
          </small>
        </label>
      }
    </div>
  </fieldset>
}

view RepeatWarning(client: Str, reason: Reason) {
  repeated = if reason is :repeats_objected_picture { "a picture" } else { "the text" }

  <div class="forecast needs_yes" role="status">
    <p>"This post will need a yes from {client}."</p>
    <p>"It repeats {repeated} of another post that they've objected to."</p>
  </div>
}

view Forecast(client: Str, period: Wait, day: time.Date?) {
  if period.end_from(clock.now) is some(end) {
    <div class="forecast counting_down">
      <p>"If you send it now, silence clears it on " <strong>{moment_text(end)}</strong> "."</p>
      if day is some(planned) and planned < clock.day_of(end) {
        <p class="late"><Icon name={icons.triangle_alert}/>"That's after its planned day."</p>
      }
    </div>
  } else {
    <div class="forecast needs_yes"><p>"This post will need a yes from {client}."</p></div>
  }
}

// What the editor expects to happen once a post is sent. The server decides for itself as it saves.
import icons { Icon }
import tab
import time
import ../../share/content { Kind }
import ../../share/picture { Picture }
import ../../share/wait { Wait }
import ../../src/policies { ListedPolicy }
import ../../src/post { Reason }
import ../../src/writing { Repeat }
import ./clock
import ./labels { moment_text }

// The server's latest answers. `repeat` is none until the first has come.
pub type Outlook {
  rules_by_client: Map<Text, List<ListedPolicy>> = Map(),
  repeat: Repeat? = none,
  has_check_failed: Bool = false,
}

pub fn Outlook.new() -> Outlook { Outlook {} }

// The wait that the post would get as each kind. No edit shortens `at_least`, which is a sent
// post's own wait.
pub fn Outlook.waits(self, client_id: Str, at_least: Wait?) -> Map<Kind, Wait> {
  rules = @rules_by_client.get(client_id) else return Map()
  shortest: Wait? = if @repeat?.reason is none { at_least } else { :needs_yes }
  Map.of(rules, rule => (rule.kind, wait.longer(rule.wait, shortest else rule.wait)))
}

// Keeps `outlook` up to date, and says what it means for this post. `period` is the wait for the
// kind that's chosen, and `day` is the planned day.
pub view Forecast(
  edit outlook: Outlook,
  client_id: Text,
  client: Str,
  post_id: Text,
  text: Text,
  pictures: List<Picture>,
  period: Wait?,
  day: time.Date?,
) {
  // These aren't live queries, since Stet won't send a form while one of those is loading. There
  // are two, so that a key only asks about repeats again, and neither waits for the other.
  task follow_rules {
    run while tab.visible
    restart on client_id

    await keep_asking(() => {
      // The last answer stays, and the other task says that the server can't be reached.
      rules = await Server.policies.list(client_id) catch _ { return }
      @outlook.rules_by_client[client_id] = rules
    })
  }

  task follow_repeats {
    run while tab.visible
    restart on client_id, text, pictures

    await keep_asking(() => {
      repeat = await Server.writing.check_repeat(client_id, post_id, text, pictures) catch _ {
        @outlook.has_check_failed = true
        return
      }

      @outlook.repeat = repeat
      @outlook.has_check_failed = false
    })
  }

  if @outlook.has_check_failed {
    <p class="muted">"Can't check just now whether this repeats a post that was objected to."</p>
  } else if @outlook.repeat?.reason is some(reason) {
    <RepeatWarning client={client} reason={reason}/>
  } else if @outlook.repeat is not none and period is some(known) {
    <WaitForecast client={client} period={known} day={day}/>
  }
}

fn keep_asking(ask: fn()) {
  loop {
    await ask()
    await sleep(2s)
  }
}

view RepeatWarning(client: Str, reason: Reason) {
  repeated = if reason is :repeats_objected_picture { "a picture" } else { "the text" }

  <div class="forecast needs_yes" role="status">
    <p>"This post will need a yes from {client}."</p>
    <p>"It repeats {repeated} of another post that they've objected to."</p>
  </div>
}

view WaitForecast(client: Str, period: Wait, day: time.Date?) {
  if period.end_from(clock.now) is some(end) {
    <div class="forecast counting_down">
      <p>"If you send it now, silence clears it on " <strong>{moment_text(end)}</strong> "."</p>
      if day is some(planned) and planned < clock.day_of(end) {
        <p class="late"><Icon name={icons.triangle_alert}/>"That's after its planned day."</p>
      }
    </div>
  } else {
    <div class="forecast needs_yes"><p>"This post will need a yes from {client}."</p></div>
  }
}

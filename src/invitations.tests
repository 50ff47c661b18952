// An invitation ends when whoever sent it loses the right to.
import server/scenarios {
  Checkpoint, TestClient, anonymous, checkpoint, move_clock, set_peer, wait,
}
import ./account { signed_in }
import ./answers
import ./cast { Cast }
import ./main { play }
import ./people { invited }
import ./reset
import ./reviewers

with scenarios

fn invite_admin(sender: TestClient, name: Str) {
  sender.send(Server.people.invite(name, "{name}@example.com", :admin))
}

fn invite_reviewer(sender: TestClient, client_id: Str, name: Str) {
  sender.send(Server.reviewers.invite(client_id, name, "{name}@example.com"))
}

// Whether any link that they've been mailed lets them choose a password.
fn gets_in(name: Str, since: Checkpoint) -> Bool {
  wait(5s)
  for mail in since.outgoing_calls("MAIL {name}@example.com") {
    code = mail.body.lines()[0].cut('#').1 else continue
    if anonymous().post_call(Server.reset.set_password(code, "a-password")).status() == 200 {
      return true
    }
  }

  false
}

// Nothing is mailed within ten minutes of the last link.
fn ask_for_reset(name: Str) {
  move_clock(11m)
  anonymous().send(Server.reset.send_link("{name}@example.com"))
}

test "disabling an admin ends the invitations that haven't been accepted, for good" {
  play(() => {
    (cast, (al, al_id), since) = (Cast(), invited("al", :admin), checkpoint())
    Cast { agency: maya, fern, .. } = cast
    invite_admin(al, "jo")
    for name in ["cy", "di"] { invite_reviewer(al, fern, name) }
    expect gets_in("di", since)

    for is_disabled in [true, false] {
      maya.send(Server.people.set_disabled(al_id, is_disabled))
      for name in ["jo", "cy"] {
        expect not gets_in(name, since)
        ask_for_reset(name)
        expect not gets_in(name, since)
        expect since.outgoing_calls("MAIL {name}@example.com").size == 1
      }

      signed_in("di").send(Server.answers.approve(cast.seen(cast.send("Rye", :offer))))
      expect cast.ann.send(Server.reviewers.list(fern)).map(it => it.name) == ["Ann", "cy", "di"]
    }

    invite_admin(maya, "jo")
    invite_reviewer(maya, fern, "cy")
    expect gets_in("jo", since) and signed_in("jo").send(Server.account.me()).is_admin
    expect gets_in("cy", since) and signed_in("cy").send(Server.account.me()).client_id == fern
  })
}

test "demoting an admin ends just the team's invitations whose latest link they sent" {
  play(() => {
    (Cast { agency: maya, fern, .. }, (al, al_id)) = (Cast(), invited("al", :admin))
    since = checkpoint()
    for name in ["jo", "kit"] { invite_admin(al, name) }
    invite_reviewer(al, fern, "cy")
    wait(5s)
    invite_admin(maya, "kit")
    maya.send(Server.people.set_role(al_id, :staff))
    expect ["jo", "cy", "kit"].map(name => gets_in(name, since)) == [false, true, true]
  })
}

test "an invitation that ends while mail is down is never mailed" {
  play(() => {
    (Cast { agency: maya, fern, .. }, (al, al_id)) = (Cast(), invited("al", :admin))
    set_peer("smtp", :down)
    invite_admin(al, "jo")
    invite_reviewer(al, fern, "cy")
    wait(5s)
    maya.send(Server.people.set_disabled(al_id, true))
    since = checkpoint()
    set_peer("smtp", :ok)
    wait(1m)
    for name in ["jo", "cy"] {
      ask_for_reset(name)
      wait(5s)
      expect since.outgoing_calls("MAIL {name}@example.com").is_empty()
    }
  })
}

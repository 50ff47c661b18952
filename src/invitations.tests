// An invitation ends when an admin withdraws it, or whoever sent it loses the right to.
import tasks
import server/scenarios {
  Checkpoint, TestClient, anonymous, checkpoint, move_clock, set_peer, wait,
}
import ./account
import ./answers
import ./main { play }
import ./people
import ./reset
import ./reviewers
import ./signature { Signature }
import ./state { Reviewer }
import ./helpers/accounts { add_staff, signed_in, staff_id }
import ./helpers/cast { Cast }
import ./helpers/mailbox { code_in, mail_since, mailed_code }

with scenarios

fn invite_admin(sender: TestClient, name: Str) {
  sender.send(Server.people.invite(name, "{name}@example.com", :admin))
}

fn invite_reviewer(sender: TestClient, client_id: Str, name: Str) {
  sender.send(Server.reviewers.invite(client_id, name, "{name}@example.com"))
}

// Whether any link that they've been mailed lets them choose a password.
fn gets_in(name: Str, since: Checkpoint) -> Bool {
  for mail in mail_since(since, to: name) {
    code = code_in(mail) else continue
    if anonymous().post_call(Server.reset.set_password(code, "a-password")).status() == 200 {
      return true
    }
  }

  false
}

// Nothing is mailed within ten minutes of the last link.
fn ask_for_reset(name: Str) {
  move_clock(11m)
  anonymous().send(Server.reset.send_link("{name}@example.com"))
}

test "an admin can withdraw an invitation, but only until it's accepted" {
  play(() => {
    (admin, since) = (signed_in("admin"), checkpoint())
    admin.send(Server.people.invite("cy", "cy@example.com", :staff))
    code = mailed_code("cy", since)
    admin.send(Server.people.withdraw(staff_id(admin, "cy")))
    expect anonymous().send(Server.reset.set_password(code, "a-password")) fails _

    (_, ann_id) = add_staff("ann")
    expect admin.send(Server.people.withdraw(ann_id)) fails e and e.code == "in_use"
    expect admin.send(Server.people.list()).map(it => it.name).sorted() == ["Admin", "ann"]
  })
}

test "disabling an admin ends the invitations that haven't been accepted, for good" {
  play(() => {
    (cast, (al, al_id), since) = (Cast(), add_staff("al", :admin), checkpoint())
    Cast { agency: maya, client_id: fern, .. } = cast
    invite_admin(al, "jo")
    for name in ["cy", "di"] { invite_reviewer(al, fern, name) }
    expect gets_in("di", since)

    for is_disabled in [true, false] {
      maya.send(Server.people.set_disabled(al_id, is_disabled))
      for name in ["jo", "cy"] {
        expect not gets_in(name, since)
        ask_for_reset(name)
        expect not gets_in(name, since)
        expect mail_since(since, to: name).size == 1
      }

      signed_in("di").send(Server.answers.approve(cast.seen(cast.send("Rye", :offer))))
      expect cast.reviewer.send(Server.reviewers.list(fern)).map(it => it.name)
        == ["Ann", "cy", "di"]
    }

    invite_admin(maya, "jo")
    invite_reviewer(maya, fern, "cy")
    expect gets_in("jo", since) and signed_in("jo").send(Server.account.me()).is_admin
    expect gets_in("cy", since) and signed_in("cy").send(Server.account.me()).client_id == fern
  })
}

test "an ended invitation frees its address if it was for the team, but not if it was to review" {
  play(() => {
    (cast, (al, al_id), since) = (Cast(), add_staff("al", :admin), checkpoint())
    (maya, tern) = (cast.agency, cast.add_tern())
    invite_admin(al, "jo")
    invite_reviewer(al, cast.client_id, "cy")
    maya.send(Server.people.set_disabled(al_id, true))

    invite_reviewer(maya, cast.client_id, "jo")
    expect gets_in("jo", since)
    jo = signed_in("jo").send(Server.account.me())
    expect jo.client_id == cast.client_id and not jo.is_agency

    expect invite_reviewer(maya, tern, "cy") fails e
      and e.message == "That address was invited for another client."
    expect maya.send(Server.people.invite("cy", "cy@example.com", :staff)) fails e
      and e.message == "That person reviews for a client, so they can't be on the agency's team."
  })
}

test "demoting an admin ends just the team's invitations whose latest link they sent" {
  play(() => {
    (Cast { agency: maya, client_id: fern, .. }, (al, al_id)) = (Cast(), add_staff("al", :admin))
    since = checkpoint()
    for name in ["jo", "kit"] { invite_admin(al, name) }
    invite_reviewer(al, fern, "cy")
    wait(5s)
    invite_admin(maya, "kit")
    maya.send(Server.people.set_role(al_id, :staff))
    expect ["jo", "cy", "kit"].map(name => gets_in(name, since)) == [false, true, true]
  })
}

test "an invitation that ends while mail is down is never mailed" {
  play(() => {
    (Cast { agency: maya, client_id: fern, .. }, (al, al_id)) = (Cast(), add_staff("al", :admin))
    set_peer("smtp", :down)
    invite_admin(al, "jo")
    invite_reviewer(al, fern, "cy")
    wait(5s)
    maya.send(Server.people.set_disabled(al_id, true))
    since = checkpoint()
    set_peer("smtp", :ok)
    wait(1m)
    for name in ["jo", "cy"] {
      ask_for_reset(name)
      expect mail_since(since, to: name).is_empty()
    }
  })
}

test "staff's invitations end too, even one for a reviewer who is disabled at the time" {
  play(() => {
    (cast, (sam, sam_id)) = (Cast(), add_staff("sam"))
    Cast { agency: maya, client_id: fern, .. } = cast
    since = checkpoint()
    set_peer("smtp", each(:ok, :down))
    invite_reviewer(sam, fern, "cy")
    cy_id = cast.reviewer_id("cy")
    maya.send(Server.reviewers.set_disabled(cy_id, true))
    maya.send(Server.people.set_disabled(sam_id, true))
    maya.send(Server.reviewers.set_disabled(cy_id, false))
    set_peer("smtp", :ok)
    ask_for_reset("cy")
    expect not gets_in("cy", since)
  })
}

test "an invitation that races its sender's disabling never lets anyone in" {
  play(() => {
    (Cast { agency: maya, client_id: fern, .. }, (al, al_id)) = (Cast(), add_staff("al", :admin))
    since = checkpoint()
    inviting = each(
      Server.people.invite("Jo", "jo@example.com", :admin),
      Server.reviewers.invite(fern, "Jo", "jo@example.com"),
    )

    _ = simulate(
      only: [],
      () => tasks.all(
        () => al.post_call(inviting),
        () => maya.send(Server.people.set_disabled(al_id, true)),
      ),
    )

    ask_for_reset("jo")
    expect not gets_in("jo", since)
  })
}

test "an earlier release's invitation only has a sender if it's a reviewer's" {
  var db = State {}
  invited = Signature { user_id: "al", at: Moment.epoch() }
  db.reviewers.insert("cy", Reviewer { client_id: "fern", invited })
  expect sender_of(db, "cy") == "al" and sender_of(db, "jo") is none
  db.invitations.put("cy", :sent_by("maya"))
  expect sender_of(db, "cy") == "maya"
}

// ## Against a plain model

type Sender = maya | al

// Jo is invited to the team, and Cy to review.
type Guest = jo | cy

type Step =
  | invite(Sender, Guest)
  | disable_al(Bool)
  | demote_al(Bool)
  | stop_mail(Bool)
  | ask_for_reset(Guest)
  | try_links(Guest)

type Steps = List<Step> where it.size <= 10

data Model {
  is_al_disabled: Bool = false,
  is_al_demoted: Bool = false,
  senders: Map<Guest, Sender> = Map(),  // of the invitations that can be accepted
  joined: Set<Guest> = Set(),
}

fn Model.has_right(self, sender: Sender, guest: Guest) -> Bool {
  sender is :maya or not (@is_al_disabled or (@is_al_demoted and guest is :jo))
}

test "someone gets in just if their latest link's sender has had the right ever since" (
  is_mail_down: Bool,
  steps: Steps,
) {
  set_time_limit(5m)
  play(() => {
    (Cast { agency: maya, client_id: fern, .. }, (first_session, al_id)) =
      (Cast(), add_staff("al", :admin))
    since = checkpoint()
    var al = first_session, model = Model {}
    opening: List<Step> = [:stop_mail(is_mail_down), :invite(:al, :jo), :invite(:al, :cy)]
    for step in opening + steps + [:try_links(:jo), :try_links(:cy)] {
      match step {
        :invite(sender, guest) => {
          client = if sender is :maya { maya } else { al }
          email = "{guest.name}@example.com"
          reply = client.post_call(match guest {
            :jo => Server.people.invite("Jo", email, :admin)
            :cy => Server.reviewers.invite(fern, "Cy", email)
          })

          is_sent = model.has_right(sender, guest) and not model.joined.has(guest)
          expect (reply.status() == 200) == is_sent
          if is_sent { model.senders[guest] = sender }
        }
        :disable_al(is_disabled) => {
          maya.send(Server.people.set_disabled(al_id, is_disabled))
          if model.is_al_disabled and not is_disabled { al = signed_in("al") }
          model.is_al_disabled = is_disabled
        }
        :demote_al(is_demoted) => {
          maya.send(Server.people.set_role(al_id, if is_demoted { :staff } else { :admin }))
          model.is_al_demoted = is_demoted
        }
        :stop_mail(is_down) => set_peer("smtp", if is_down { :down } else { :ok }, optional: true)
        :ask_for_reset(guest) => if not model.joined.has(guest) { ask_for_reset(guest.name) }
        :try_links(guest) => {
          if model.joined.has(guest) { continue }
          set_peer("smtp", :ok)
          move_clock(1h)
          wait(1m)
          expect gets_in(guest.name, since) == model.senders.has(guest)
          if model.senders.swap_remove(guest) is not none { model.joined.add(guest) }
        }
      }

      so_far = copy model
      model.senders.retain((guest, sender) => so_far.has_right(sender, guest))
    }

    for guest in model.joined {
      expect signed_in(guest.name).send(Server.account.me()).is_agency == (guest is :jo)
    }
  })
}

// Each client's rule for each kind of post. The code calls these policies, to tell them from the
// store's rules.
import calls { Edit }
import server/backend { Tx, User }
import ../share/content { Kind }
import ../share/wait { Wait }
import ./access
import ./account { Byline }
import ./notifications
import ./signature { Signature }
import ./state { Policy, State }
import ./waits

// `chosen` is none until the client first changes it.
pub data ListedPolicy { key kind: Kind, wait: Wait, chosen: Byline? }

export query list(user: User, db: State, client_id: Text) -> List<ListedPolicy> {
  _ = access.client(db, user, client_id, :read)
  Kind.all.map(kind => ListedPolicy {
    kind,
    wait: db.wait_for(client_id, kind),
    chosen: db.policies.get((client_id, kind.name)).map(policy => Byline.of(db, policy.chosen)),
  })
}

export mutation change(
  user: User,
  edit db: State,
  edit tx: Tx,
  client_id: Text,
  kind: Kind,
  choice: Edit<Wait>,
) -> Wait {
  _ = access.client(db, user, client_id, :act_as_client)
  current = db.wait_for(client_id, kind)
  chosen = choice.over(current)
  if chosen != current {
    db.policies.put((client_id, kind.name), Policy { wait: chosen, chosen: Signature.of(tx) })
    waits.lengthen_countdowns(user, edit db, edit tx, client_id, [kind], chosen, :rule_changed)
    notifications.rule_changed(db, edit tx, client_id, kind, current, chosen)
  }

  chosen
}

// Nothing calls this. It proves that `change` saves what was chosen, and lengthens just the posts
// that it should. With these claims on `change` itself, the proofs of the rules don't go through.
pub fn a_change_reaches_just_its_countdowns(
  user: User,
  edit db: State,
  edit tx: Tx,
  client_id: Text,
  kind: Kind,
  choice: Edit<Wait>,
) -> ProofOnly<Bool> fails nothing {
  claim result

  before = copy db
  was = before.wait_for(client_id, kind)
  _ = change(user, edit db, edit tx, client_id, kind, choice) catch _ { return proof_only(true) }
  chosen = choice.over(was) catch _ { return proof_only(false) }
  if chosen == was { return proof_only(identical(db, before)) }
  proof_only(
    db.wait_for(client_id, kind) == chosen
      and waits.reaches_countdowns(before, db, client_id, [kind], chosen, tx.now)
  )
}

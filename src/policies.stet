// Each client's rule for each kind of post. The code calls these policies, to tell them from the
// store's rules.
import calls { Edit }
import server/backend { Tx, User }
import ../share/content { Kind }
import ../share/wait { Wait }
import ./access
import ./account { Byline }
import ./signature { Signature }
import ./state { Policy, State }
import ./waits

// `chosen` is none until the client first changes it.
pub data ListedPolicy { key kind: Kind, wait: Wait, chosen: Byline? }

export query list(user: User, db: State, client_id: Text) -> List<ListedPolicy> {
  _ = access.client(db, user, client_id, :read)
  Kind.all.map(kind => ListedPolicy {
    kind,
    wait: db.wait_for(client_id, kind),
    chosen: db.policies.get((client_id, kind.name)).map(policy => Byline.of(db, policy.chosen)),
  })
}

export mutation change(
  user: User,
  edit db: State,
  edit tx: Tx,
  client_id: Text,
  kind: Kind,
  choice: Edit<Wait>,
) -> Wait {
  claim if succeeds { db.wait_for(client_id, kind) == result }
  claim if succeeds and result != (old db).wait_for(client_id, kind) {
    waits.reaches_countdowns(old db, db, client_id, [kind], result, old tx.now)
  }

  _ = access.client(db, user, client_id, :act_as_client)
  current = db.wait_for(client_id, kind)
  chosen = choice.over(current)
  if chosen != current {
    db.policies.put((client_id, kind.name), Policy { wait: chosen, chosen: Signature.of(tx) })
    waits.lengthen_countdowns(user, edit db, edit tx, client_id, [kind], chosen, :rule_changed)
  }

  chosen
}

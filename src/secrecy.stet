// A proof that what a customer is sent doesn't depend on the roofers' estimates. Nothing calls it.
import server/backend { Now, User }
import server/private_rows { Private }
import ./conversation
import ./estimate { Estimate }
import ./proposals
import ./state { State }

type Outcome<T, E> = replied(T) | refused(E)

fn outcome<T, E>(query: fn() -> T fails E) -> Outcome<T, E> {
  :replied(query() catch refusal { return :refused(refusal) })
}

// Replacing any estimate, with its draft and all its costs, changes neither a reply nor a refusal.
pub fn hides_estimates(
  edit db: State,
  user: User,
  now: Now,
  asked_id: Text,
  number: Int,
  changed_id: Text,
  other: Private<Estimate>,
) -> ProofOnly<Bool> fails nothing {
  claim result

  before = (
    outcome(() => proposals.mine(user, db, now)),
    outcome(() => conversation.timeline(user, db, asked_id)),
    outcome(() => proposals.one(user, db, now, asked_id)),
    outcome(() => proposals.version(user, db, now, asked_id, number)),
  )
  db.estimates.put(changed_id, other)
  after = (
    outcome(() => proposals.mine(user, db, now)),
    outcome(() => conversation.timeline(user, db, asked_id)),
    outcome(() => proposals.one(user, db, now, asked_id)),
    outcome(() => proposals.version(user, db, now, asked_id, number)),
  )
  proof_only(identical(before, after))
}

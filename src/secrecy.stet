// Proofs that what a customer is sent doesn't depend on the roofers' estimates, on anything of
// another customer's, or on what's been taken back. Each asks every query, changes one row, and
// asks again. Nothing calls them.
import calls { CallError }
import error
import server/backend { Now, User }
import server/backend_uploads { SavedFile }
import server/private_rows { Private }
import ./access { Folder }
import ./conversation { TimelineItem }
import ./estimate { Estimate }
import ./on_record
import ./proposal { Proposal }
import ./proposals { Issue, Listed, Shown }
import ./roles { Role }
import ./state { Message, State }

// Who is asking, and all that they can pass to a query.
pub data Asking { user: User, now: Now, id: Text, number: Int }

type Outcome<T> = replied(T) | refused(CallError) | failed(error.Error)

fn outcome<T>(query: fn() -> T fails CallError | error.Error) -> Outcome<T> {
  :replied(query() catch e {
    return match e {
      CallError(refusal) => :refused(refusal)
      error.Error(failure) => :failed(failure)
    }
  })
}

// Add any new query that tells customers about proposals.
data Replies {
  mine: Outcome<List<Listed>>,
  one: Outcome<Shown>,
  version: Outcome<Issue>,
  timeline: Outcome<List<TimelineItem>>,
  photo: Outcome<SavedFile>,
}

fn replies(db: State, asking: Asking) -> Replies {
  Asking { user, now, id, number } = asking
  Replies {
    mine: outcome(() => proposals.mine(user, db, now)),
    one: outcome(() => proposals.one(user, db, now, id)),
    version: outcome(() => proposals.version(user, db, now, id, number)),
    timeline: outcome(() => conversation.timeline(user, db, id)),
    photo: outcome(() => conversation.find_photo(user, db, id, number)),
  }
}

// Replacing any estimate, with its draft and all its costs, changes neither a reply nor a refusal.
pub fn hides_estimates(
  edit db: State,
  asking: Asking,
  id: Text,
  other: Private<Estimate>,
) -> ProofOnly<Bool> fails nothing {
  claim result

  before = replies(db, asking)
  db.estimates.put(id, other)
  after = replies(db, asking)
  proof_only(identical(before, after))
}

// Nor does adding, replacing or removing a proposal that's someone else's.
pub fn hides_others_proposals(
  edit db: State,
  asking: Asking,
  id: Text,
  other: Private<Proposal>?,
) -> ProofOnly<Bool> fails nothing {
  claim result

  user = asking.user
  if may_see(user, db.proposals.get(id)) or may_see(user, other) { return proof_only(true) }
  (before, own_before) = (replies(db, asking), access.own(db, user))
  if other is some(row) { db.proposals.put(id, row) } else { db.proposals.remove(id) }
  own_after = access.own(db, user)
  proof same_folders(old db, db, user.id, own_before, own_after)
  after = replies(db, asking)
  proof_only(identical(before, after))
}

// Nor does removing a proposal that's been taken back, so it might as well not be there.
pub fn hides_what_is_taken_back(edit db: State, asking: Asking, id: Text) -> ProofOnly<Bool>
    fails nothing {
  proved require asking.user.role < Role.roofer.rank()
  proved require on_record.saved(db, id)?.taken_back is not none
  claim result

  user = asking.user
  (before, own_before) = (replies(db, asking), access.own(db, user))
  db.proposals.remove(id)
  own_after = access.own(db, user)
  proof same_folders(old db, db, user.id, own_before, own_after)
  after = replies(db, asking)

  // The search runs out if it has to compare all five at once.
  prove identical(before.mine, after.mine)
  prove identical(before.one, after.one)
  prove identical(before.version, after.version)
  prove identical(before.timeline, after.timeline)
  prove identical(before.photo, after.photo)
  proof_only(identical(before, after))
}

// Nor does adding, replacing or removing a message, if its proposal is someone else's or isn't
// there. With the proof above, that covers the messages about one that's been taken back.
pub fn hides_others_messages(
  edit db: State,
  asking: Asking,
  key: (Text, Int),
  other: Private<Message>?,
) -> ProofOnly<Bool> fails nothing {
  claim result

  if may_see(asking.user, db.proposals.get(key.0)) { return proof_only(true) }
  before = replies(db, asking)
  if other is some(row) { db.messages.put(key, row) } else { db.messages.remove(key) }
  after = replies(db, asking)
  if asking.id != key.0 {
    prove (old db).messages.count_under(asking.id) == db.messages.count_under(asking.id)
    prove identical((old db).messages_on(asking.id), db.messages_on(asking.id))
  }

  prove identical(before.timeline, after.timeline)
  proof_only(identical(before, after))
}

// This doesn't ask src/access.stet, or a slip there would change the rule along with the code.
fn may_see<T>(user: User, row: Private<T>?) -> Bool {
  user.role >= Role.roofer.rank() or row?.owner == user.id
}

// A customer's list is the same in any two States in which their own proposals are.
proof fn same_folders(
  one: State,
  other: State,
  user_id: Str,
  in_one: [Folder],
  in_other: [Folder],
) {
  require on_record.are_own_folders(one, user_id, in_one)
  require on_record.are_own_folders(other, user_id, in_other)
  require every id: Text {
    if on_record.is_issued_to(one, id, user_id) or on_record.is_issued_to(other, id, user_id) {
      identical(one.proposals.row(id), other.proposals.row(id))
    }
  }

  claim identical(in_one, in_other)

  prove every a in in_one {
    any b in in_other { identical(a, b) }
  } by {
    prove on_record.is_own_folder(other, user_id, a)
  }

  prove every b in in_other {
    any a in in_one { identical(a, b) }
  } by {
    prove on_record.is_own_folder(one, user_id, b)
  }

  same_members_sorted(in_one, in_other, (a, b) => a.id < b.id)
}

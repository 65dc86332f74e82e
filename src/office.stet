// One proposal as the roofers see it, and what they decide about it.
import calls { Seen }
import server/backend { Now, Staff, Tx }
import ../share/money { Usd }
import ../share/status { Status }
import ../share/words { LongText }
import ./access { Folder }
import ./account
import ./estimate { Estimate }
import ./estimate_rules
import ./notices
import ./on_record
import ./proposal { Extension, Stamp, Version }
import ./proposal_rules
import ./proposals { Shown }
import ./state { State }

// What a roofer's decision rests on. If any of it has moved on, they have to look again.
pub data Basis { id: Text, edits: Int, versions: Int, acceptances: Int }

pub data Summary {
  basis: Basis,
  title: Text,
  address: Text,
  customer: Text,
  status: Status,
  has_changes: Bool,
  accepted_cost: Usd?,
  issued: Shown?,
}

fn basis_of(folder: Folder, estimate: Estimate) -> Basis {
  Basis {
    id: folder.id,
    edits: estimate.edits,
    versions: folder.proposal.versions.size,
    acceptances: folder.proposal.acceptances.size,
  }
}

export query summary(staff: Staff, db: State, now: Now, id: Text) -> Summary {
  claim if succeeds {
    on_record.saved(db, id) is some(it)
      and if result.issued is some(shown) {
        on_record.is_shown_truly(it, shown) and on_record.is_progress_shown_truly(it, shown)
      } else {
        it.versions.is_empty()
      }
  }

  claim if succeeds { on_record.goes_by(db, id, result.title, result.address) }
  claim if succeeds and result.issued is some(shown) {
    on_record.heads_what_was_signed(shown, result.title, result.address)
  }

  (folder, estimate) = (access.in_office(db, staff, id), access.estimate(db, staff, id))
  heading = estimate.heading_for(folder.proposal)
  Summary {
    basis: basis_of(folder, estimate),
    title: heading.title,
    address: heading.address,
    customer: account.name_of(db, folder.customer_id),
    status: folder.proposal.status(now),
    has_changes: estimate.has_changes(),
    accepted_cost: folder.proposal.agreement().map(it => estimate.cost_of(it)),
    issued: if folder.proposal.versions.is_empty() {
      none
    } else {
      proposals.show(db, folder, staff.id, now)
    },
  }
}

fn check_basis(db: State, staff: Staff, seen: Seen<Basis>) {
  id = seen.value.id
  seen.check_unchanged(basis_of(access.in_office(db, staff, id), access.estimate(db, staff, id)))
}

fn check_can_sign_in(tx: Tx, customer_id: Str) {
  if tx.members.get(customer_id)?.disabled != false {
    fail calls.invalid("This customer can't sign in, so they wouldn't be able to see it.")
  }
}

pub type Days = Int where 1 <= it <= 365, "Choose from 1 to 365 days."

// Sends the draft as the next version, which replaces any that's open.
export mutation issue(
  staff: Staff,
  edit db: State,
  edit tx: Tx,
  seen: Seen<Basis>,
  note: LongText,
  days: Days,
) {
  // It adds the draft as it stands, and that's open for just so many days.
  claim if succeeds {
    on_record.saved(db, seen.value.id)?.versions.last() is some(version)
      and version.offer == on_record.draft(old db, seen.value.id)
      and version.first_deadline == tx.now + 24h * days
  }

  check_basis(db, staff, seen)
  var folder = access.in_office(db, staff, seen.value.id)
  var estimate = access.estimate(db, staff, folder.id)
  spec earlier = folder.proposal
  folder.proposal.issue(Version {
    offer: estimate.draft.offer,
    note,
    issued_by: staff.id,
    issued_at: tx.now,
    first_deadline: tx.now + 24h * days,
  })

  if estimate.draft.problems().first() is some(problem) { fail calls.invalid(problem) }
  check_can_sign_in(tx, folder.customer_id)

  // Both get the same offer. The proof of the store's invariants runs out without this step.
  spec was = estimate
  estimate.issue()
  prove if estimate_rules.has_a_plan_for_each_version(was, earlier) {
    estimate_rules.has_a_plan_for_each_version(estimate, folder.proposal)
  }

  folder.save(edit db)
  access.save_estimate(edit db, staff, folder.id, estimate)
  notices.tell(edit tx, folder, if seen.value.versions == 0 { :issued } else { :revised })
}

// Keeps the latest version open for so many days from now, even if it has expired.
export mutation give_more_time(
  staff: Staff,
  edit db: State,
  edit tx: Tx,
  id: Text,
  version: Int,
  days: Days,
) {
  // The version is then open for just so many days.
  claim if succeeds {
    on_record.saved(db, id) is some(it)
      and proposal_rules.is_current(it, version, tx.now)
      and on_record.is_latest_deadline(it, version, tx.now + 24h * days)
  }

  // The customer never loses a moment at which they could have accepted.
  claim if succeeds and on_record.saved(old db, id) is some(was) {
    every at: Moment {
      if proposal_rules.is_current(was, version, at) {
        on_record.saved(db, id) is some(it) and proposal_rules.is_current(it, version, at)
      }
    }
  }

  claim identical(db.estimates, old db.estimates)

  var folder = access.in_office(db, staff, id)
  check_can_sign_in(tx, folder.customer_id)
  done = Stamp { by: staff.id, at: tx.now }
  folder.proposal.give_more_time(Extension { version, until: tx.now + 24h * days, done })
  folder.save(edit db)
  notices.tell(edit tx, folder, :extended)
}

export mutation withdraw(staff: Staff, edit db: State, edit tx: Tx, id: Text, version: Int) {
  var folder = access.in_office(db, staff, id)
  folder.proposal.withdraw(version, tx.now)
  folder.save(edit db)
  notices.tell(edit tx, folder, :withdrawn)
}

// For a proposal that went to the wrong customer, who isn't told. It can't be undone.
export mutation take_back(staff: Staff, edit db: State, edit tx: Tx, id: Text) {
  claim succeeds
    == (on_record.saved(old db, id) is some(it)
      and it.versions.size > 0
      and it.acceptances.size == 0
      and it.taken_back is none)
  claim if succeeds {
    on_record.saved(db, id)?.taken_back is some(it) and it.by == staff.id and it.at == tx.now
  }

  var folder = access.in_office(db, staff, id)
  folder.proposal.take_back(Stamp { by: staff.id, at: tx.now })
  folder.save(edit db)
}

export mutation set_started(
  staff: Staff,
  edit db: State,
  edit tx: Tx,
  id: Text,
  option_id: Int,
  is_started: Bool,
) {
  var folder = access.in_office(db, staff, id)
  stamp = Stamp { by: staff.id, at: tx.now }
  if is_started {
    folder.proposal.mark_started(option_id, stamp)
  } else {
    folder.proposal.unmark_started(option_id, stamp)
  }

  folder.save(edit db)
}

export mutation finish(staff: Staff, edit db: State, edit tx: Tx, id: Text) {
  var folder = access.in_office(db, staff, id)
  folder.proposal.finish(Stamp { by: staff.id, at: tx.now })
  folder.save(edit db)
  notices.tell(edit tx, folder, :finished)
}

export mutation reopen(staff: Staff, edit db: State, edit tx: Tx, id: Text) {
  var folder = access.in_office(db, staff, id)
  folder.proposal.reopen(Stamp { by: staff.id, at: tx.now })
  folder.save(edit db)
}

// Puts the draft back as a version was, such as the accepted one after a revision is declined.
export mutation restore(staff: Staff, edit db: State, seen: Seen<Basis>, version: Int) {
  check_basis(db, staff, seen)
  var estimate = access.estimate(db, staff, seen.value.id)
  estimate.restore(version)
  access.save_estimate(edit db, staff, seen.value.id, estimate)
}

export mutation delete(staff: Staff, edit db: State, seen: Seen<Basis>) {
  check_basis(db, staff, seen)
  access.remove_unissued(edit db, staff, seen.value.id)
}

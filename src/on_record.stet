// What's saved about a proposal, for the claims on the queries that show it. These read the rows
// for themselves, so that a slip in src/access.stet or in `Proposal.agreement` can't be in both.
import server/private_rows
import ../share/money { Usd }
import ../share/offer { Offer }
import ./access { Folder }
import ./ledger { Direction, Dues, Entry }
import ./proposal { Proposal }
import ./proposals { Shown }
import ./state { State }

pub spec fn saved(db: State, id: Str) -> Proposal? {
  row = try db.proposals.row(id)
  row.read(private_rows.read_as(row.owner))
}

pub spec fn draft(db: State, id: Str) -> Offer? {
  row = try db.estimates.row(id)
  row.read(private_rows.read_as(row.owner))?.draft.offer
}

pub spec fn is_issued_to(db: State, id: Str, user_id: Str) -> Bool {
  db.proposals.row(id)?.owner == user_id
    and saved(db, id) is some(it)
    and it.versions.size > 0
    and it.taken_back is none
}

pub spec fn is_own_folder(db: State, user_id: Str, folder: Folder) -> Bool {
  is_issued_to(db, folder.id, user_id)
    and folder.customer_id == user_id
    and identical(saved(db, folder.id), some(folder.proposal))
}

// Whether these are all of a customer's issued proposals and no others, in the order of their ids.
pub spec fn are_own_folders(db: State, user_id: Str, folders: [Folder]) -> Bool {
  (every it in folders { is_own_folder(db, user_id, it) })
    and (every id: Text {
      if is_issued_to(db, id, user_id) {
        any it in folders { it.id == id }
      }
    })
    and folders.strictly_sorted((a, b) => a.id < b.id)
}

// Whether `price` is the last one that was accepted, or none if none has been.
pub spec fn is_last_accepted(db: State, id: Str, price: Usd?) -> Bool {
  saved(db, id) is some(it)
    and if it.acceptances.size == 0 {
      price is none
    } else {
      price == it.acceptances[it.acceptances.size - 1].total
    }
}

// Whether these are the title and the address of the last accepted version, or else of the latest.
pub spec fn is_issued_as(proposal: Proposal, title: Str, address: Str) -> Bool {
  number = proposal.acceptances.last()?.version else proposal.versions.size
  proposal.versions.get(number - 1) is some(it)
    and it.offer.title == title
    and it.offer.address == address
}

// Whether a job goes by this title and address. They're only its draft's until it's issued.
pub spec fn goes_by(db: State, id: Str, title: Str, address: Str) -> Bool {
  saved(db, id) is some(proposal)
    and if proposal.versions.is_empty() {
      draft(db, id) is some(it) and it.title == title and it.address == address
    } else {
      is_issued_as(proposal, title, address)
    }
}

// Whether the signature that stands is sent under the title and the address that it was given for.
pub spec fn heads_what_was_signed(shown: Shown, title: Str, address: Str) -> Bool {
  if shown.agreements.last() is some(it) { it.offer.title == title and it.offer.address == address }
}

// Whether this is the latest of the deadlines that a version has been given.
pub spec fn is_latest_deadline(proposal: Proposal, number: Int, deadline: Moment) -> Bool {
  proposal.versions.get(number - 1) is some(version)
    and version.first_deadline <= deadline
    and (every it in proposal.extensions { it.version != number or it.until <= deadline })
    and (version.first_deadline == deadline
      or any it in proposal.extensions { it.version == number and it.until == deadline })
}

// Whether this has the latest version with its deadline, and each acceptance in order, with its own
// version's offer.
pub spec fn is_shown_truly(proposal: Proposal, shown: Shown) -> Bool {
  shown.latest.number == proposal.versions.size
    and proposal.versions.last()?.offer == shown.latest.offer
    and is_latest_deadline(proposal, proposal.versions.size, shown.latest.expires_at)
    and shown.agreements.size == proposal.acceptances.size
    and every i, acceptance in proposal.acceptances {
      shown.agreements[i].version == acceptance.version
        and shown.agreements[i].chosen == acceptance.chosen
        and shown.agreements[i].total == acceptance.total
        and 1 <= acceptance.version <= proposal.versions.size
        and shown.agreements[i].offer == proposal.versions[acceptance.version - 1].offer
    }
}

// Whether these are a job's three figures, in the words of NOTES.md. Without an accepted price it
// has none.
pub spec fn are_true_dues(proposal: Proposal, dues: Dues?) -> Bool {
  if proposal.acceptances.size == 0 { return dues is none }
  accepted = proposal.acceptances[proposal.acceptances.size - 1]
  paid = cents_of(proposal.entries, :payment) - cents_of(proposal.entries, :refund)
  dues is some(it)
    and it.paid.units == paid
    and it.paid.units + it.balance.units == accepted.total.units
    and if proposal.finishes.last() is some(finish) and finish.undone is none {
      it.due_now.units == max(it.balance.units, 0)
    } else if proposal.starts.all(start => start.undone is not none) {
      it.due_now == 0
    } else {
      proposal.versions.get(accepted.version - 1) is some(version)
        and it.due_now.units == max(version.offer.deposit.on(accepted.total).units - paid, 0)
    }
}

spec fn cents_of(entries: [Entry], direction: Direction) -> Int {
  entries.sum(it => if it.direction == direction and it.voided is none {
    it.amount.units
  } else {
    0
  })
}

pub spec fn has_dues(db: State, id: Str, dues: Dues?) -> Bool {
  saved(db, id) is some(it) and are_true_dues(it, dues)
}

// Whether this has the job's figures, just the options that are started, and every entry in order.
pub spec fn is_progress_shown_truly(proposal: Proposal, shown: Shown) -> Bool {
  are_true_dues(proposal, shown.dues)
    and (every id: Int {
      shown.started.has(id)
        == any it in proposal.starts { it.option_id == id and it.undone is none }
    })
    and shown.payments.size == proposal.entries.size
    and every i, entry in proposal.entries {
      shown.payments[i].number == i
        and shown.payments[i].direction == entry.direction
        and shown.payments[i].amount == entry.amount
        and (shown.payments[i].void_reason is none) == (entry.voided is none)
    }
}

// What's saved about a proposal, for the claims on the queries that show it. These read the rows
// for themselves, so that a slip in src/access.stet or in `Proposal.agreement` can't be in both.
import server/private_rows
import ../share/money { Usd }
import ../share/offer { Offer }
import ./access { Folder }
import ./proposal { Proposal }
import ./proposals { Shown }
import ./state { State }

pub spec fn saved(db: State, id: Str) -> Proposal? {
  row = try db.proposals.row(id)
  row.read(private_rows.read_as(row.owner))
}

pub spec fn draft(db: State, id: Str) -> Offer? {
  row = try db.estimates.row(id)
  row.read(private_rows.read_as(row.owner))?.draft.offer
}

pub spec fn is_issued_to(db: State, id: Str, user_id: Str) -> Bool {
  db.proposals.row(id)?.owner == user_id
    and saved(db, id) is some(it)
    and it.versions.size > 0
    and it.taken_back is none
}

pub spec fn is_own_folder(db: State, user_id: Str, folder: Folder) -> Bool {
  is_issued_to(db, folder.id, user_id)
    and folder.customer_id == user_id
    and identical(saved(db, folder.id), some(folder.proposal))
}

// Whether these are all of a customer's issued proposals and no others, in the order of their ids.
pub spec fn are_own_folders(db: State, user_id: Str, folders: [Folder]) -> Bool {
  (every it in folders { is_own_folder(db, user_id, it) })
    and (every id: Text {
      if is_issued_to(db, id, user_id) {
        any it in folders { it.id == id }
      }
    })
    and folders.strictly_sorted((a, b) => a.id < b.id)
}

// Whether `price` is the last one that was accepted, or none if none has been.
pub spec fn is_last_accepted(db: State, id: Str, price: Usd?) -> Bool {
  saved(db, id) is some(it)
    and if it.acceptances.size == 0 {
      price is none
    } else {
      price == it.acceptances[it.acceptances.size - 1].total
    }
}

// Whether this has the latest version, and each acceptance in order, with its own version's offer.
pub spec fn is_shown_truly(proposal: Proposal, shown: Shown) -> Bool {
  shown.latest.number == proposal.versions.size
    and proposal.versions.last()?.offer == shown.latest.offer
    and shown.agreements.size == proposal.acceptances.size
    and every i, acceptance in proposal.acceptances {
      shown.agreements[i].version == acceptance.version
        and shown.agreements[i].chosen == acceptance.chosen
        and shown.agreements[i].total == acceptance.total
        and 1 <= acceptance.version <= proposal.versions.size
        and shown.agreements[i].offer == proposal.versions[acceptance.version - 1].offer
    }
}

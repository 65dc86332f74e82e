// One proposal, as the roofers see it.
import server/backend { Now, Staff }
import ../share/status { Status }
import ./access
import ./account
import ./state { State }

pub data Summary { id: Text, title: Text, address: Text, customer: Text, status: Status }

export query summary(staff: Staff, db: State, now: Now, id: Text) -> Summary {
  folder = access.in_office(db, staff, id)
  estimate = access.estimate(db, staff, id)
  Summary {
    id,
    title: estimate.draft.offer.title,
    address: estimate.draft.offer.address,
    customer: account.name_of(db, folder.customer_id),
    status: folder.proposal.status(now),
  }
}

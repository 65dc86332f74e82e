// The roofers' book of all the proposals.
import calls
import codec
import fields
import server/backend { After, Now, Staff, Tx }
import ../share/money { Usd }
import ../share/status { Status }
import ../share/words { Name, ShortText }
import ./access { Folder }
import ./account
import ./estimate { Estimate }
import ./on_record
import ./state { State }
import ./template

// The amounts are for what's been accepted, if anything has.
pub data BookRow {
  key id: Text,
  title: Text,
  address: Text,
  customer: Text,
  status: Status,
  price: Usd?,
  profit: Usd?,
  balance: Usd?,
  due_now: Usd?,
  issued_at: Moment?,
  needs_reply: Bool,
}

pub BookRow is fields.Fields

// Drafts come first, and then the most recently issued.
export query list(staff: Staff, db: State, now: Now) -> List<BookRow> {
  claim if succeeds {
    every it in result {
      on_record.is_last_accepted(db, it.id, it.price) and has_its_dues(db, it)
    }
  }

  claim if succeeds {
    every it in result { on_record.goes_by(db, it.id, it.title, it.address) }
  }

  claim if succeeds {
    every id: Text {
      (any it in result { it.id == id }) == (on_record.saved(db, id) is not none)
    }
  }

  rows = db.proposals.all().keys().map(id => row_of(db, staff, id, now))
  rows.sorted_by(it => (it.issued_at is not none, -(it.issued_at?.ms() else 0)))
}

spec fn has_its_dues(db: State, it: BookRow) -> Bool {
  on_record.saved(db, it.id) is some(proposal)
    and it.balance == proposal.dues()?.balance
    and it.due_now == proposal.dues()?.due_now
}

fn row_of(db: State, staff: Staff, id: Str, now: Moment) -> BookRow {
  claim if succeeds {
    result.id == id
      and on_record.is_last_accepted(db, id, result.price)
      and has_its_dues(db, result)
  }

  claim if succeeds { on_record.goes_by(db, id, result.title, result.address) }

  Folder { customer_id, proposal, .. } = access.in_office(db, staff, id)
  estimate = access.estimate(db, staff, id)
  (agreement, dues) = (proposal.agreement(), proposal.dues())
  heading = estimate.heading_for(proposal)
  BookRow {
    id,
    title: heading.title,
    address: heading.address,
    customer: account.name_of(db, customer_id),
    status: proposal.status(now),
    price: agreement?.total,
    profit: agreement.map(it => it.total - estimate.cost_of(it)),
    balance: dues?.balance,
    due_now: dues?.due_now,
    issued_at: proposal.versions.last()?.issued_at,
    needs_reply: proposal.taken_back is none
      and access.last_message(db, staff, id)?.author_id == customer_id,
  }
}

// ## Starting a proposal

pub type Source = reroof | blank | copy_of(id: Text)

// Customers see this id. One from `tx.new_id()` would tell them how busy the office is.
export mutation start(
  _: Staff,
  source: Source,
  customer_id: Text,
  title: Name,
  address: ShortText,
) -> After<NewProposal, Text> {
  After(NewProposal { id: codec.hex(Random.bytes(12)), source, customer_id, title, address })
}

data NewProposal { id: Text, source: Source, customer_id: Text, title: Name, address: ShortText }

NewProposal is backend.Change {
  fn save(self, staff: Staff, edit db: State, edit tx: Tx) -> Text {
    check_is_customer(tx, @customer_id)
    var estimate: Estimate = match @source {
      :reroof => template.reroof()
      :blank => template.blank()
      :copy_of(id) => access.estimate(db, staff, id).unissued()
    }

    estimate.reword(@title, @address, copy estimate.draft.offer.terms)
    access.add(edit db, staff, @id, @customer_id, estimate)
    @id
  }
}

fn check_is_customer(tx: Tx, id: Str) {
  if tx.members.get(id) is some(member)
      and not member.disabled
      and not access.is_roofer(member.role) {
    return
  }

  fail calls.invalid("Choose one of your customers.")
}

// Issued proposals as their customers see them, and their answers. Nothing here reads an estimate.
import calls
import time
import server/backend { Now, Tx, User }
import ../share/money { Usd }
import ../share/offer { Offer }
import ../share/status { Status }
import ../share/words { Name }
import ./access { Folder }
import ./account
import ./ledger { Direction, Dues }
import ./notices
import ./on_record
import ./proposal { Acceptance, Proposal, Standing }
import ./proposal_rules
import ./state { State }

pub data Listed {
  key id: Text,
  title: Text,
  address: Text,
  status: Status,
  price: Usd?,
  dues: Dues?,
}

// The user's own proposals, with the most recently issued first.
export query mine(user: User, db: State, now: Now) -> List<Listed> {
  claim succeeds and every id: Text {
    (any it in result { it.id == id }) == on_record.is_issued_to(db, id, user.id)
  }

  claim succeeds and every it in result { on_record.is_last_accepted(db, it.id, it.price) }
  claim succeeds and every it in result { on_record.has_dues(db, it.id, it.dues) }
  claim succeeds and every it in result { on_record.goes_by(db, it.id, it.title, it.address) }

  folders = access.own(db, user).sorted_by(it => it.proposal.versions.last()?.issued_at.ms() else 0)
  folders.reversed().map(folder => listed(folder, now))
}

fn listed(folder: Folder, now: Moment) -> Listed {
  claim on_record.is_issued_as(folder.proposal, result.title, result.address)

  Listed {
    id: folder.id,
    title: folder.proposal.offer_in_force().title,
    address: folder.proposal.offer_in_force().address,
    status: folder.proposal.status(now),
    price: folder.proposal.agreement()?.total,
    dues: folder.proposal.dues(),
  }
}

pub data Issue {
  number: Int,
  offer: Offer,
  note: Text,
  issued_by: Text,
  issued_at: Moment,
  expires_at: Moment,  // With any more time that it has been given.
  standing: Standing,
}

pub data Agreement {
  key version: Int,
  offer: Offer,
  chosen: List<Int>,
  total: Usd,
  signature: Text,
  at: Moment,
}

pub data Payment {
  key number: Int,
  direction: Direction,
  amount: Usd,
  date: time.Date,
  note: Text,
  void_reason: Text?,
}

// The last of the `agreements` is the one that stands.
pub data Shown {
  id: Text,
  title: Text,
  address: Text,
  customer: Text,
  status: Status,
  latest: Issue,
  agreements: List<Agreement>,
  started: List<Int>,
  dues: Dues?,
  payments: List<Payment>,
  may_answer: Bool,
}

export query one(user: User, db: State, now: Now, id: Text) -> Shown {
  claim if on_record.is_issued_to(db, id, user.id) { succeeds and result.may_answer }
  claim if succeeds {
    on_record.saved(db, id) is some(it) and on_record.is_shown_truly(it, result)
  }

  claim if succeeds {
    on_record.saved(db, id) is some(it) and on_record.is_progress_shown_truly(it, result)
  }

  claim if succeeds { on_record.goes_by(db, id, result.title, result.address) }
  claim if succeeds {
    on_record.heads_what_was_signed(result, result.title, result.address)
  }

  show(db, access.issued(db, user, id), user.id, now)
}

pub fn show(db: State, folder: Folder, user_id: Str, now: Moment) -> Shown {
  proposal = folder.proposal
  Shown {
    id: folder.id,
    title: proposal.offer_in_force().title,
    address: proposal.offer_in_force().address,
    customer: account.name_of(db, folder.customer_id),
    status: proposal.status(now),
    latest: issue_of(db, proposal, proposal.versions.size, now),
    agreements: proposal.acceptances.map(it => agreement_of(proposal, it)),
    started: proposal.started(),
    dues: proposal.dues(),
    payments: List.filled_by(proposal.entries.size, i => payment_of(i, proposal.entries[i])),
    may_answer: access.may_answer(user_id, folder),
  }
}

export query version(user: User, db: State, now: Now, id: Text, number: Int) -> Issue {
  claim if succeeds {
    result.number == number
      and on_record.saved(db, id)?.versions.get(number - 1)?.offer == result.offer
  }

  issue_of(db, access.issued(db, user, id).proposal, number, now)
}

fn issue_of(db: State, proposal: Proposal, number: Int, now: Moment) -> Issue {
  saved = proposal.version(number) else fail calls.not_found("There's no such version.")
  Issue {
    number,
    offer: saved.offer,
    note: saved.note,
    issued_by: account.name_of(db, saved.issued_by),
    issued_at: saved.issued_at,
    expires_at: proposal.deadline(number),
    standing: proposal.standing(number, now),
  }
}

fn agreement_of(proposal: Proposal, saved: Acceptance) -> Agreement {
  offer = proposal.version(saved.version)?.offer else panic("an accepted version is kept")
  Agreement {
    version: saved.version,
    offer,
    chosen: saved.chosen,
    total: saved.total,
    signature: saved.signature,
    at: saved.at,
  }
}

fn payment_of(number: Int, saved: ledger.Entry) -> Payment {
  ledger.Entry { direction, amount, date, note, .. } = saved
  Payment {
    number,
    direction,
    amount,
    date,
    note,
    void_reason: saved.voided.map(it => Text(it.reason)),
  }
}

// ## Answering

// What the customer had in front of them. A version never changes, so its number says all the rest.
pub data Choice { version: Int, chosen: List<Int>, total: Usd }

export mutation accept(
  user: User,
  edit db: State,
  edit tx: Tx,
  id: Text,
  choice: Choice,
  signature: Name,
) {
  // The customer is never turned away from a fair acceptance.
  claim if tx.user_id == user.id
      and on_record.is_issued_to(old db, id, user.id)
      and on_record.saved(old db, id) is some(it)
      and proposal_rules.is_current(it, choice.version, tx.now)
      and proposal_rules.has_started_options_in(it, choice.chosen)
      and proposal_rules.bears_out(it, Acceptance {
        version: choice.version,
        chosen: choice.chosen,
        total: choice.total,
        signature,
        at: tx.now,
      }) {
    succeeds
  }

  // What's saved is what the customer sent, so it's never some other price than they were shown.
  claim if succeeds {
    on_record.saved(db, id)?.acceptances.last() is some(it)
      and (it.version, it.chosen, it.total) == (choice.version, choice.chosen, choice.total)
  }

  var folder = access.to_answer(db, user, tx, id)
  Choice { version: number, chosen, total } = choice
  folder.proposal.accept(Acceptance { version: number, chosen, total, signature, at: tx.now })
  folder.save(edit db)
  notices.tell(edit tx, folder, :accepted)
}

export mutation decline(user: User, edit db: State, edit tx: Tx, id: Text, number: Int) {
  var folder = access.to_answer(db, user, tx, id)
  if folder.proposal.standing(number, tx.now) is :declined { return }
  folder.proposal.decline(number, tx.now)
  folder.save(edit db)
  notices.tell(edit tx, folder, :declined)
}

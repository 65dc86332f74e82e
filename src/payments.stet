// The roofers record what a customer has paid, and what they've been refunded.
import time
import server/backend { Staff, Tx }
import ../share/money { Amount }
import ../share/words { LongText, Reason }
import ./access
import ./ledger { Direction, Entry, Voiding }
import ./notices
import ./on_record
import ./proposal { Stamp }
import ./state { State }

pub data EntryForm { direction: Direction, amount: Amount, date: time.Date, note: LongText }

// The page asks before it sets `may_overpay`. Without that, one that hadn't heard of the last
// payment would record the same check again unasked.
export mutation record(
  staff: Staff,
  edit db: State,
  edit tx: Tx,
  id: Text,
  entry: EntryForm,
  may_overpay: Bool,
) {
  // It adds just one entry, which is the one that was sent.
  claim if succeeds {
    on_record.saved(old db, id) is some(was)
      and on_record.saved(db, id)?.entries
        == was.entries + [
          Entry {
            direction: entry.direction,
            amount: entry.amount,
            date: entry.date,
            note: entry.note,
            done: Stamp { by: staff.id, at: tx.now },
          },
        ]
  }

  var folder = access.in_office(db, staff, id)
  EntryForm { direction, amount, date, note } = entry
  done = Stamp { by: staff.id, at: tx.now }
  folder.proposal.record(Entry { direction, amount, date, note, done }, may_overpay)
  folder.save(edit db)
  notices.tell(edit tx, folder, if direction is :payment { :paid } else { :refunded })
}

export mutation void(
  staff: Staff,
  edit db: State,
  edit tx: Tx,
  id: Text,
  number: Int,
  reason: Reason,
) {
  // It voids that entry, which wasn't void, and no other.
  claim if succeeds {
    on_record.saved(old db, id) is some(was)
      and on_record.saved(db, id) is some(now)
      and 0 <= number < was.entries.size == now.entries.size
      and was.entries[number].voided is none
      and now.entries[number].voided is not none
      and every i, it in was.entries { i == number or now.entries[i] == it }
  }

  var folder = access.in_office(db, staff, id)
  folder.proposal.void(number, Voiding { reason, done: Stamp { by: staff.id, at: tx.now } })
  folder.save(edit db)
  notices.tell(edit tx, folder, :voided)
}

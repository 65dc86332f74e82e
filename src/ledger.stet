// A job's payments and refunds, and what they leave to pay.
import time
import ../share/money { Amount, Usd }
import ../share/words { LongText, Reason }
import ./proposal { Stamp }

pub table Direction | label: Str {
  payment           | "Payment"
  refund            | "Refund"
}

pub data Voiding { reason: Reason, done: Stamp }

// The date is only a label. Entries count in the order that they're recorded.
pub data Entry {
  direction: Direction,
  amount: Amount,
  date: time.Date,
  note: LongText,
  done: Stamp,
  voided: Voiding? = none,
}

// What an entry adds to what's been paid.
pub fn Entry.effect(self) -> Usd {
  if @voided is not none { return 0 }
  match @direction {
    :payment => @amount
    :refund => -@amount
  }
}

pub fn paid(entries: [Entry]) -> Usd { entries.sum(it => it.effect()) }

// A balance below zero is a credit.
pub data Dues { paid: Usd, balance: Usd, due_now: Usd }

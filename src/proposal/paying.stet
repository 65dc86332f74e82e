// Recording and voiding a job's payments, and what they leave due.
part of proposal

// There are none until a price has been accepted.
pub fn Proposal.dues(self) -> Dues? {
  claim on_record.are_true_dues(self, result)

  // Nobody is asked for less than nothing, or for more than they still owe.
  claim if result is some(it) and @agreement() is some(accepted) and accepted.total >= 0 {
    0 <= it.due_now <= max(it.balance, 0)
  }

  price = try @agreement()?.total
  paid = ledger.paid(@entries)
  due: Usd = if @is_finished() {
    price - paid
  } else if @started().is_empty() {
    0
  } else {
    @offer_in_force().deposit.on(price) - paid
  }

  Dues { paid, balance: price - paid, due_now: max(due, 0) }
}

// A roofer has to say that they mean it, if a payment is above the balance.
pub fn Proposal.record(edit self, entry: ledger.Entry, may_overpay: Bool) {
  claim if history_rules.has_sound_payments(old self) { history_rules.has_sound_payments(self) }

  @check_not_taken_back()
  price = @agreement()?.total else fail calls.invalid(never_accepted)
  paid = ledger.paid(@entries)
  if paid + entry.effect() < 0 {
    fail calls.invalid("A refund can't be more than what's been paid.", field: "amount")
  }

  if entry.direction is :payment and entry.amount > price - paid and not may_overpay {
    fail calls.invalid(
      "That's now more than the balance. Check it, and record it again if it's right."
    )
  }

  @entries.push(entry)
}

// Entries are numbered from 0.
pub fn Proposal.void(edit self, number: Int, voiding: Voiding) {
  claim history_rules.keeps_the_job_record(old self, self)
  claim if history_rules.has_sound_payments(old self) { history_rules.has_sound_payments(self) }

  @check_not_taken_back()
  entry = @entries.get(number) else fail calls.not_found("There's no such entry.")
  if entry.voided is not none { fail calls.invalid("That entry is already void.") }
  if ledger.paid(@entries) - entry.effect() < 0 {
    fail calls.invalid("That would leave more refunded than paid. Void a refund first.")
  }

  @entries[number].voided = voiding
}

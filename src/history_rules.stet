// How one change may alter a proposal. `State.rules` holds every change to these.
import ./proposal { Proposal }

fn only_grows<T: Equal>(before: [T], after: [T]) -> Bool {
  before.size <= after.size and after[..before.size] == before
}

pub fn keeps_the_past(before: Proposal, after: Proposal) -> Bool {
  only_grows(before.versions, after.versions)
    and only_grows(before.acceptances, after.acceptances)
    and only_grows(before.declines, after.declines)
    and only_grows(before.withdrawals, after.withdrawals)
}

pub fn has_roofers_move(before: Proposal, after: Proposal) -> Bool {
  after.versions.size != before.versions.size
    or after.withdrawals.size != before.withdrawals.size
    or after.taken_back != before.taken_back
}

pub fn has_customers_move(before: Proposal, after: Proposal) -> Bool {
  after.acceptances.size != before.acceptances.size or after.declines.size != before.declines.size
}

// A change adds at most one acceptance, which is for the current version and at its price.
pub fn accepts_fairly(before: Proposal, after: Proposal, now: Moment) -> Bool {
  if after.acceptances.size <= before.acceptances.size { return true }
  after.acceptances.size == before.acceptances.size + 1
    and after.acceptances.last() is some(acceptance)
    and before.is_current(acceptance.version, now)
    and before.bears_out(acceptance)
}

// Only a proposal that was never accepted is taken back. Nothing else in it changes, then or later.
pub fn takes_back_fairly(before: Proposal, after: Proposal) -> Bool {
  if before.taken_back is not none { return after == before }
  after.taken_back is none
    or (after.acceptances.is_empty() and before == (Proposal { ..after, taken_back: none }))
}

// This is true of the whole history, so the lines that are shown beside a price add up to it.
pub fn has_true_prices(proposal: Proposal) -> Bool {
  proposal.acceptances.all(it => proposal.bears_out(it))
}

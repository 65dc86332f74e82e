// How one change may alter a proposal. `State.rules` holds every change to these.
import ../share/choice_rules
import ./ledger { Entry }
import ./proposal { Finish, Proposal, StartMark }
import ./proposal_rules

fn only_grows<T: Equal>(before: [T], after: [T]) -> Bool {
  before.size <= after.size and after[..before.size] == before
}

pub fn keeps_the_past(before: Proposal, after: Proposal) -> Bool {
  only_grows(before.versions, after.versions)
    and only_grows(before.acceptances, after.acceptances)
    and only_grows(before.declines, after.declines)
    and only_grows(before.withdrawals, after.withdrawals)
    and only_grows(before.extensions, after.extensions)
}

// Each of these is kept as it was, except that it can be undone or voided, once.
pub fn keeps_the_job_record(before: Proposal, after: Proposal) -> Bool {
  before.starts.size <= after.starts.size
    and before.finishes.size <= after.finishes.size
    and before.entries.size <= after.entries.size
    and (every i, was in before.starts {
      was == after.starts[i] or was == (StartMark { ..after.starts[i], undone: none })
    })
    and (every i, was in before.finishes {
      was == after.finishes[i] or was == (Finish { ..after.finishes[i], undone: none })
    })
    and every i, was in before.entries {
      was == after.entries[i] or was == (Entry { ..after.entries[i], voided: none })
    }
}

pub fn has_roofers_move(before: Proposal, after: Proposal) -> Bool {
  after.versions.size != before.versions.size
    or after.withdrawals.size != before.withdrawals.size
    or after.extensions.size != before.extensions.size
    or after.taken_back != before.taken_back
    or after.starts != before.starts
    or after.finishes != before.finishes
    or after.entries != before.entries
}

pub fn has_customers_move(before: Proposal, after: Proposal) -> Bool {
  after.acceptances.size != before.acceptances.size or after.declines.size != before.declines.size
}

// A change adds at most one acceptance, which is for the current version and at its price.
pub fn accepts_fairly(before: Proposal, after: Proposal, now: Moment) -> Bool {
  if after.acceptances.size <= before.acceptances.size { return true }
  after.acceptances.size == before.acceptances.size + 1
    and after.acceptances.last() is some(acceptance)
    and proposal_rules.is_current(before, acceptance.version, now)
    and proposal_rules.bears_out(before, acceptance)
    and proposal_rules.has_started_options_in(before, acceptance.chosen)
}

// More time is for the latest version, puts its deadline later, and changes nothing else.
pub fn extends_fairly(before: Proposal, after: Proposal) -> Bool {
  if after.extensions.size <= before.extensions.size { return true }
  after.extensions.size == before.extensions.size + 1
    and after.extensions.last() is some(it)
    and proposal_rules.is_unsettled(before, it.version)
    and proposal_rules.expires_before(before, it.until)
    and before == (Proposal { ..after, extensions: before.extensions })
}

// Only a proposal that was never accepted is taken back. Nothing else in it changes, then or later.
pub fn takes_back_fairly(before: Proposal, after: Proposal) -> Bool {
  if before.taken_back is not none { return after == before }
  after.taken_back is none
    or (after.acceptances.is_empty() and before == (Proposal { ..after, taken_back: none }))
}

// No new version, mark or more time leaves the customer with an open version that they can't
// accept. Time passing only closes versions, so nothing else can.
pub fn leaves_room(before: Proposal, after: Proposal, now: Moment) -> Bool {
  has_room(after, now) or not has_room(before, now)
}

pub fn has_room(proposal: Proposal, now: Moment) -> Bool {
  latest = proposal.versions.last() else return true
  not proposal_rules.is_current(proposal, proposal.versions.size, now)
    or choice_rules.has_room_for(latest.offer, proposal.started())
}

// Only an accepted job with no version open is finished. It then gets no version and no more time,
// and no mark changes.
pub fn finishes_fairly(before: Proposal, after: Proposal, now: Moment) -> Bool {
  if before.is_finished() {
    return after.versions.size == before.versions.size
      and after.extensions.size == before.extensions.size
      and after.starts == before.starts
  }

  not after.is_finished()
    or (not after.acceptances.is_empty()
      and not proposal_rules.is_current(after, after.versions.size, now))
}

pub fn has_accepted_what_is_started(proposal: Proposal) -> Bool {
  proposal.starts.all(start => {
    start.undone is not none
      or (proposal.acceptances.last() is some(it) and it.chosen.has(start.option_id))
  })
}

pub fn has_sound_payments(proposal: Proposal) -> Bool {
  ledger.paid(proposal.entries) >= 0
    and (proposal.entries.is_empty() or not proposal.acceptances.is_empty())
}

// This is true of the whole history, so the lines that are shown beside a price add up to it.
pub fn has_true_prices(proposal: Proposal) -> Bool {
  proposal.acceptances.all(it => proposal_rules.bears_out(proposal, it))
}

// Second wordings of what a Proposal's methods decide, so that one slip can't be in both. They're
// only for claims and the store's rules, so don't decide anything with them.
import ../share/choice_rules
import ../share/offer { are_distinct }
import ./proposal { Acceptance, Proposal }

// Whether a version can be accepted at this moment. It checks `Proposal.standing`.
pub fn is_current(proposal: Proposal, number: Int, now: Moment) -> Bool {
  is_unsettled(proposal, number)
    and proposal.versions.last() is some(latest)
    and (now < latest.first_deadline
      or proposal.extensions.any(it => it.version == number and now < it.until))
}

// Whether this is the latest version, and it's open, declined or expired. It checks which versions
// `Proposal.give_more_time` takes.
pub fn is_unsettled(proposal: Proposal, number: Int) -> Bool {
  0 < number == proposal.versions.size
    and proposal.withdrawals.all(it => it.version != number)
    and proposal.acceptances.all(it => it.version != number)
    and proposal.taken_back is none
}

// Whether every deadline that the latest version has had is before this moment. It checks which
// deadlines `Proposal.give_more_time` takes.
pub fn expires_before(proposal: Proposal, moment: Moment) -> Bool {
  proposal.versions.last() is some(latest)
    and latest.first_deadline < moment
    and proposal.extensions.all(it => it.version != proposal.versions.size or it.until < moment)
}

// Whether an acceptance is for a choice that its version allows, at that version's price. It checks
// `Proposal.accept`.
pub fn bears_out(proposal: Proposal, acceptance: Acceptance) -> Bool {
  proposal.version(acceptance.version) is some(version)
    and choice_rules.is_allowed(version.offer, acceptance.chosen)
    and are_distinct(acceptance.chosen)
    and not acceptance.chosen.is_empty()
    and acceptance.total == version.offer.total(acceptance.chosen)
}

// Whether every started option is in this choice. It checks `Proposal.accept`.
pub fn has_started_options_in(proposal: Proposal, chosen: [Int]) -> Bool {
  proposal.starts.all(it => it.undone is not none or chosen.has(it.option_id))
}

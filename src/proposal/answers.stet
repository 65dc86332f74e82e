// The customer's answers, and the price that stands.
part of proposal

pub data Acceptance { version: Int, chosen: List<Int>, total: Usd, signature: Name, at: Moment }

const never_accepted = "This proposal hasn't been accepted."

// The price that stands.
pub fn Proposal.agreement(self) -> read Acceptance? { @acceptances.last() }

// The accepted offer, or else the latest, so that a revision can't even rename an agreed job.
pub fn Proposal.offer_in_force(self) -> read Offer {
  (@version(@agreement()?.version else @versions.size) else panic("it has been issued")).offer
}

// The acceptance's total is the one that the customer was shown.
pub fn Proposal.accept(edit self, acceptance: Acceptance) {
  claim succeeds
    == (proposal_rules.is_current(old self, acceptance.version, acceptance.at)
      and proposal_rules.bears_out(old self, acceptance)
      and proposal_rules.has_started_options_in(old self, acceptance.chosen))
  claim if succeeds { @acceptances == old @acceptances + [acceptance] }
  claim history_rules.keeps_the_job_record(old self, self)
  claim if history_rules.has_true_prices(old self) { history_rules.has_true_prices(self) }

  offer = @open_offer(acceptance.version, acceptance.at)
  if @starts.first_where(it => it.stands() and not acceptance.chosen.has(it.option_id))
      is some(start) {
    fail calls.invalid(
      "“{isolated(start.name_in(offer))}” has been started, so it has to stay in your choice."
    )
  }

  if acceptance.chosen.is_empty() { fail calls.invalid("Choose at least one option.") }
  if not (offer.allows(acceptance.chosen) and are_distinct(acceptance.chosen)) {
    fail calls.invalid("Those options can't be chosen together. Reload the page and choose again.")
  }

  if offer.total(acceptance.chosen) != acceptance.total {
    fail calls.invalid("That isn't the price of those options. Reload the page to see it.")
  }

  @acceptances.push(acceptance)
}

pub fn Proposal.decline(edit self, number: Int, now: Moment) {
  _ = @open_offer(number, now)
  if @standing(number, now) is :open { @declines.push(VersionStamp { version: number, at: now }) }
}

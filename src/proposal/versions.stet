// Issuing and withdrawing versions, and where each one stands. They are numbered from 1.
part of proposal

pub data Version {
  offer: Offer,
  note: LongText,
  issued_by: Text,
  issued_at: Moment,
  first_deadline: Moment,  // `Proposal.deadline` counts any more time.
}

pub Version is store.Row { first_deadline as "expires_at" }

pub fn Proposal.version(self, number: Int) -> read Version? {
  if number < 1 { none } else { @versions.get(number - 1) }
}

pub fn Proposal.issue(edit self, version: Version) {
  claim succeeds
    == ((old self).taken_back is none
      and not (old self).is_finished()
      and choice_rules.has_room_for(version.offer, (old self).started()))
  claim if history_rules.has_true_prices(old self) { history_rules.has_true_prices(self) }

  @check_in_progress()
  if @obstacles_in(version.offer).first() is some(obstacle) { fail calls.invalid(obstacle) }
  @versions.push(version)
}

pub fn Proposal.withdraw(edit self, number: Int, now: Moment) {
  _ = @open_offer(number, now)
  @withdrawals.push(VersionStamp { version: number, at: now })
}

// ## Where a version stands

// A version that's been declined is still open, in case the customer thinks again.
pub type Standing = open | declined | accepted | replaced | withdrawn | expired | taken_back

pub fn Proposal.standing(self, number: Int, now: Moment) -> Standing {
  if @taken_back is not none { return :taken_back }
  if @acceptances.any(it => it.version == number) { return :accepted }
  if @withdrawals.any(it => it.version == number) { return :withdrawn }
  if number != @versions.size or @versions.is_empty() { return :replaced }
  if now >= @deadline(number) { return :expired }
  if @declines.any(it => it.version == number) { :declined } else { :open }
}

pub fn Proposal.has_open_version(self, now: Moment) -> Bool {
  claim result == proposal_rules.is_current(self, @versions.size, now)

  @standing(@versions.size, now) is :open | :declined
}

table why_closed(standing: Standing) -> Str? {
  :open or :declined => none
  :accepted          => "This version has already been accepted."
  :replaced          => "A newer version has replaced this one. Please look at that first."
  :withdrawn         => "This version has been withdrawn."
  :expired           => "This version has expired. The roofer can issue a new one."
  :taken_back        => was_taken_back
}

// Returns a version's offer, unless it's outdated.
fn Proposal.open_offer(self, number: Int, now: Moment) -> read Offer {
  if why_closed(@standing(number, now)) is some(reason) { fail calls.invalid(reason) }
  (@versions.last() else panic("an open version is the latest")).offer
}

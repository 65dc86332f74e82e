// What has passed between the roofers and one customer. Its lists only ever grow.
import calls
import server/store
import ../share/choice_rules
import ../share/money { Usd }
import ../share/offer { Offer, are_distinct }
import ../share/status { Status }
import ../share/words { LongText, Name, isolated }
import ./history_rules
import ./ledger { Dues, Voiding }
import ./on_record
import ./proposal_rules

pub data Version {
  offer: Offer,
  note: LongText,
  issued_by: Text,
  issued_at: Moment,
  first_deadline: Moment,  // `Proposal.deadline` counts any more time.
}

pub Version is store.Row { first_deadline as "expires_at" }

// Versions are numbered from 1.
pub data Acceptance { version: Int, chosen: List<Int>, total: Usd, signature: Name, at: Moment }

// When a version was declined or withdrawn.
pub data VersionStamp { version: Int, at: Moment }

// Which roofer did something, and when.
pub data Stamp { by: Text, at: Moment }

// An option that was marked as started, with the name that it had then.
pub data StartMark { option_id: Int, name: Name, done: Stamp, undone: Stamp? = none }

// When a job was finished, and when it was reopened if it has been.
pub data Finish { done: Stamp, undone: Stamp? = none }

// More time that was given on a version. It's kept apart, since a version is never changed.
pub data Extension { version: Int, until: Moment, done: Stamp }

pub data Proposal {
  versions: List<Version> = [],
  acceptances: List<Acceptance> = [],
  declines: List<VersionStamp> = [],
  withdrawals: List<VersionStamp> = [],
  taken_back: Stamp? = none,
  starts: List<StartMark> = [],
  finishes: List<Finish> = [],
  entries: List<ledger.Entry> = [],
  extensions: List<Extension> = [],
}

// A version that's been declined is still open, in case the customer thinks again.
pub type Standing = open | declined | accepted | replaced | withdrawn | expired | taken_back

pub fn Proposal.version(self, number: Int) -> read Version? {
  if number < 1 { none } else { @versions.get(number - 1) }
}

// The price that stands.
pub fn Proposal.agreement(self) -> read Acceptance? { @acceptances.last() }

// The accepted offer, or else the latest, so that a revision can't even rename an agreed job.
pub fn Proposal.offer_in_force(self) -> read Offer {
  (@version(@agreement()?.version else @versions.size) else panic("it has been issued")).offer
}

// When a version expires, with any more time that it's been given.
pub fn Proposal.deadline(self, number: Int) -> Moment {
  claim on_record.is_latest_deadline(self, number, result)

  first = @version(number)?.first_deadline else panic("it has been issued")
  max(first, @extensions.filter(it => it.version == number).map(it => it.until).max() else first)
}

pub fn Proposal.standing(self, number: Int, now: Moment) -> Standing {
  if @taken_back is not none { return :taken_back }
  if @acceptances.any(it => it.version == number) { return :accepted }
  if @withdrawals.any(it => it.version == number) { return :withdrawn }
  if number != @versions.size or @versions.is_empty() { return :replaced }
  if now >= @deadline(number) { return :expired }
  if @declines.any(it => it.version == number) { :declined } else { :open }
}

pub fn Proposal.status(self, now: Moment) -> Status {
  claim (result is :finished | :paid) == @is_finished()
  claim (result is :paid)
    == (@is_finished() and @agreement() is some(it) and it.total == ledger.paid(@entries))

  if @is_finished() {
    return if @dues()?.balance == 0 { :paid } else { :finished }
  }

  status_for(@standing(@versions.size, now), has_agreement: @agreement() is not none)
}

table status_for(latest: Standing, has_agreement: Bool) -> Status {
  :replaced               | _     => :draft  // There's no latest version.
  :open                   | false => :waiting
  :open                   | true  => :revised
  :declined               | false => :declined
  :declined               | true  => :revision_declined
  :expired                | false => :expired
  :expired                | true  => :revision_expired
  :withdrawn              | false => :withdrawn
  :withdrawn or :accepted | _     => :accepted
  :taken_back             | _     => :taken_back
}

const was_taken_back = "This proposal has been taken back."
const never_accepted = "This proposal hasn't been accepted."

table why_closed(standing: Standing) -> Str? {
  :open or :declined => none
  :accepted          => "This version has already been accepted."
  :replaced          => "A newer version has replaced this one. Please look at that first."
  :withdrawn         => "This version has been withdrawn."
  :expired           => "This version has expired. The roofer can issue a new one."
  :taken_back        => was_taken_back
}

pub fn Proposal.check_not_taken_back(self) {
  if @taken_back is not none { fail calls.invalid(was_taken_back) }
}

// Returns a version's offer, unless it's outdated.
fn Proposal.open_offer(self, number: Int, now: Moment) -> read Offer {
  if why_closed(@standing(number, now)) is some(reason) { fail calls.invalid(reason) }
  (@versions.last() else panic("an open version is the latest")).offer
}

pub fn Proposal.issue(edit self, version: Version) {
  claim succeeds
    == ((old self).taken_back is none
      and not (old self).is_finished()
      and choice_rules.has_room_for(version.offer, (old self).started()))
  claim if history_rules.has_true_prices(old self) { history_rules.has_true_prices(self) }

  @check_in_progress()
  if @obstacles_in(version.offer).first() is some(obstacle) { fail calls.invalid(obstacle) }
  @versions.push(version)
}

// The acceptance's total is the one that the customer was shown.
pub fn Proposal.accept(edit self, acceptance: Acceptance) {
  claim succeeds
    == (proposal_rules.is_current(old self, acceptance.version, acceptance.at)
      and proposal_rules.bears_out(old self, acceptance)
      and proposal_rules.has_started_options_in(old self, acceptance.chosen))
  claim if succeeds { @acceptances == old @acceptances + [acceptance] }
  claim history_rules.keeps_the_job_record(old self, self)
  claim if history_rules.has_true_prices(old self) { history_rules.has_true_prices(self) }

  offer = @open_offer(acceptance.version, acceptance.at)
  if @starts.first_where(it => it.stands() and not acceptance.chosen.has(it.option_id))
      is some(start) {
    fail calls.invalid(
      "“{isolated(start.name_in(offer))}” has been started, so it has to stay in your choice."
    )
  }

  if acceptance.chosen.is_empty() { fail calls.invalid("Choose at least one option.") }
  if not (offer.allows(acceptance.chosen) and are_distinct(acceptance.chosen)) {
    fail calls.invalid("Those options can't be chosen together. Reload the page and choose again.")
  }

  if offer.total(acceptance.chosen) != acceptance.total {
    fail calls.invalid("That isn't the price of those options. Reload the page to see it.")
  }

  @acceptances.push(acceptance)
}

pub fn Proposal.decline(edit self, number: Int, now: Moment) {
  _ = @open_offer(number, now)
  if @standing(number, now) is :open { @declines.push(VersionStamp { version: number, at: now }) }
}

pub fn Proposal.withdraw(edit self, number: Int, now: Moment) {
  _ = @open_offer(number, now)
  @withdrawals.push(VersionStamp { version: number, at: now })
}

pub fn Proposal.give_more_time(edit self, extension: Extension) {
  claim succeeds
    == (proposal_rules.is_unsettled(old self, extension.version)
      and proposal_rules.expires_before(old self, extension.until)
      and not (old self).is_finished()
      and (old self).versions.last() is some(latest)
      and choice_rules.has_room_for(latest.offer, (old self).started()))
  claim if succeeds { @extensions == old @extensions + [extension] }
  claim if history_rules.has_true_prices(old self) { history_rules.has_true_prices(self) }

  @check_in_progress()
  number = extension.version
  standing = @standing(number, extension.done.at)
  if standing is not :expired and why_closed(standing) is some(reason) {
    fail calls.invalid(reason)
  }

  // An option can have been started while the version was expired.
  offer = (@versions.last() else panic("it hasn't been replaced")).offer
  if @obstacles_in(offer).first() is some(obstacle) {
    fail calls.invalid("Version {number} couldn't be accepted now. {obstacle}")
  }

  if extension.until <= @deadline(number) {
    fail calls.invalid("That's no later than its present deadline.", field: "days")
  }

  @extensions.push(extension)
}

pub fn Proposal.take_back(edit self, done: Stamp) {
  @check_not_taken_back()
  if @versions.is_empty() {
    fail calls.invalid("This proposal hasn't been issued, so there's nothing to take back.")
  }

  if @agreement() is some(it) {
    fail calls.invalid(
      "The customer has accepted version {it.version}, so this can't be taken back."
    )
  }

  @taken_back = done
}

// ## Starting

pub fn StartMark.stands(self) -> Bool { @undone is none }

// A revision may have renamed the option since.
fn StartMark.name_in(self, offer: Offer) -> Name {
  offer.options.first_where(it => it.id == @option_id)?.name else @name
}

// The ids of the options that are started.
pub fn Proposal.started(self) -> List<Int> {
  @starts.filter(it => it.stands()).map(it => it.option_id)
}

pub fn Proposal.has_open_version(self, now: Moment) -> Bool {
  claim result == proposal_rules.is_current(self, @versions.size, now)

  @standing(@versions.size, now) is :open | :declined
}

// Why no choice from this offer could have all the started options, if none could.
pub fn Proposal.obstacles_in(self, offer: Offer) -> List<Text> {
  claim result.is_empty() == choice_rules.has_room_for(offer, @started())

  removed = @starts
    .filter(start => start.stands() and not offer.options.any(it => it.id == start.option_id))
    .map(
      it => "“{isolated(it.name_in(@offer_in_force()))}” has been started, so it can't be removed."
    )
  kept = offer.chosen_options(@started())
  removed + kept.filter_map(option => {
    :alternative(group) = option.kind else return none
    first = try kept.first_where(it => it.kind == option.kind)
    if first.id == option.id { return none }
    "“{isolated(first.name)}” and “{isolated(option.name)}” have both been started, so they can't both be alternatives for “{isolated(group)}”."
  })
}

pub fn Proposal.mark_started(edit self, option_id: Int, done: Stamp) {
  claim if history_rules.has_room(old self, done.at) { history_rules.has_room(self, done.at) }

  @check_in_progress()
  chosen = @agreement()?.chosen else fail calls.invalid(never_accepted)
  option = @offer_in_force().chosen_options(chosen).first_where(it => it.id == option_id)
    else fail calls.invalid("That option isn't in the accepted choice, so it can't be started.")
  if @started().has(option_id) { return }

  var marked = copy self
  marked.starts.push(StartMark { option_id, name: option.name, done })
  if @has_open_version(done.at)
      and not marked.obstacles_in(@open_offer(@versions.size, done.at)).is_empty() {
    fail calls.invalid(
      "Version {@versions.size} is open, and couldn't be accepted with “{isolated(option.name)}” started. Withdraw it first."
    )
  }

  self = marked
}

pub fn Proposal.unmark_started(edit self, option_id: Int, undone: Stamp) {
  claim if history_rules.has_room(old self, undone.at) { history_rules.has_room(self, undone.at) }

  @check_in_progress()
  @starts = @starts.map(it => {
    if it.stands() and it.option_id == option_id { StartMark { ..it, undone } } else { copy it }
  })
}

// ## Finishing

pub fn Proposal.is_finished(self) -> Bool { @finishes.last() is some(it) and it.undone is none }

fn Proposal.check_in_progress(self) {
  @check_not_taken_back()
  if @is_finished() { fail calls.invalid("This job is finished. Reopen it first.") }
}

pub fn Proposal.finish(edit self, done: Stamp) {
  @check_not_taken_back()
  if @agreement() is none { fail calls.invalid(never_accepted) }
  if @is_finished() { fail calls.invalid("This job is already finished.") }
  if @has_open_version(done.at) {
    fail calls.invalid("Version {@versions.size} is still open. Withdraw it first.")
  }

  @finishes.push(Finish { done })
}

pub fn Proposal.reopen(edit self, undone: Stamp) {
  @check_not_taken_back()
  if not @is_finished() { fail calls.invalid("This job isn't finished.") }
  @finishes[@finishes.size - 1].undone = undone
}

// ## Payments

// There are none until a price has been accepted.
pub fn Proposal.dues(self) -> Dues? {
  claim on_record.are_true_dues(self, result)

  // Nobody is asked for less than nothing, or for more than they still owe.
  claim if result is some(it) and @agreement() is some(accepted) and accepted.total >= 0 {
    0 <= it.due_now <= max(it.balance, 0)
  }

  price = try @agreement()?.total
  paid = ledger.paid(@entries)
  due: Usd = if @is_finished() {
    price - paid
  } else if @started().is_empty() {
    0
  } else {
    @offer_in_force().deposit.on(price) - paid
  }

  Dues { paid, balance: price - paid, due_now: max(due, 0) }
}

// A roofer has to say that they mean it, if a payment is above the balance.
pub fn Proposal.record(edit self, entry: ledger.Entry, may_overpay: Bool) {
  claim if history_rules.has_sound_payments(old self) { history_rules.has_sound_payments(self) }

  @check_not_taken_back()
  price = @agreement()?.total else fail calls.invalid(never_accepted)
  paid = ledger.paid(@entries)
  if paid + entry.effect() < 0 {
    fail calls.invalid("A refund can't be more than what's been paid.", field: "amount")
  }

  if entry.direction is :payment and entry.amount > price - paid and not may_overpay {
    fail calls.invalid(
      "That's now more than the balance. Check it, and record it again if it's right."
    )
  }

  @entries.push(entry)
}

// Entries are numbered from 0.
pub fn Proposal.void(edit self, number: Int, voiding: Voiding) {
  claim history_rules.keeps_the_job_record(old self, self)
  claim if history_rules.has_sound_payments(old self) { history_rules.has_sound_payments(self) }

  @check_not_taken_back()
  entry = @entries.get(number) else fail calls.not_found("There's no such entry.")
  if entry.voided is not none { fail calls.invalid("That entry is already void.") }
  if ledger.paid(@entries) - entry.effect() < 0 {
    fail calls.invalid("That would leave more refunded than paid. Void a refund first.")
  }

  @entries[number].voided = voiding
}

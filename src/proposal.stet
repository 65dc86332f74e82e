// What has passed between the roofers and one customer. Its lists only ever grow.
//
// The methods here, and in the part for each subject, decide what may happen and word the refusals.
// They're checked against proposal_rules, history_rules, choice_rules and on_record, which they
// only call in their claims.
part proposal/versions, proposal/answers, proposal/more_time, proposal/taking_back
part proposal/starting, proposal/finishing, proposal/paying

import calls
import server/store
import ../share/choice_rules
import ../share/money { Usd }
import ../share/offer { Offer, are_distinct }
import ../share/status { Status }
import ../share/words { LongText, Name, isolated }
import ./history_rules
import ./ledger { Dues, Voiding }
import ./on_record
import ./proposal_rules

// When a version was declined or withdrawn.
pub data VersionStamp { version: Int, at: Moment }

// Which roofer did something, and when.
pub data Stamp { by: Text, at: Moment }

pub data Proposal {
  versions: List<Version> = [],
  acceptances: List<Acceptance> = [],
  declines: List<VersionStamp> = [],
  withdrawals: List<VersionStamp> = [],
  taken_back: Stamp? = none,
  starts: List<StartMark> = [],
  finishes: List<Finish> = [],
  entries: List<ledger.Entry> = [],
  extensions: List<Extension> = [],
}

pub fn Proposal.status(self, now: Moment) -> Status {
  claim (result is :finished | :paid) == @is_finished()
  claim (result is :paid)
    == (@is_finished() and @agreement() is some(it) and it.total == ledger.paid(@entries))

  if @is_finished() {
    return if @dues()?.balance == 0 { :paid } else { :finished }
  }

  status_for(@standing(@versions.size, now), has_agreement: @agreement() is not none)
}

table status_for(latest: Standing, has_agreement: Bool) -> Status {
  :replaced               | _     => :draft  // There's no latest version.
  :open                   | false => :waiting
  :open                   | true  => :revised
  :declined               | false => :declined
  :declined               | true  => :revision_declined
  :expired                | false => :expired
  :expired                | true  => :revision_expired
  :withdrawn              | false => :withdrawn
  :withdrawn or :accepted | _     => :accepted
  :taken_back             | _     => :taken_back
}

// A version's deadline, and putting it off.
part of proposal

// More time that was given on a version. It's kept apart, since a version is never changed.
pub data Extension { version: Int, until: Moment, done: Stamp }

// When a version expires, with any more time that it's been given.
pub fn Proposal.deadline(self, number: Int) -> Moment {
  claim on_record.is_latest_deadline(self, number, result)

  first = @version(number)?.first_deadline else panic("it has been issued")
  max(first, @extensions.filter(it => it.version == number).map(it => it.until).max() else first)
}

pub fn Proposal.give_more_time(edit self, extension: Extension) {
  claim succeeds
    == (proposal_rules.is_unsettled(old self, extension.version)
      and proposal_rules.expires_before(old self, extension.until)
      and not (old self).is_finished()
      and (old self).versions.last() is some(latest)
      and choice_rules.has_room_for(latest.offer, (old self).started()))
  claim if succeeds { @extensions == old @extensions + [extension] }
  claim if history_rules.has_true_prices(old self) { history_rules.has_true_prices(self) }

  @check_in_progress()
  number = extension.version
  standing = @standing(number, extension.done.at)
  if standing is not :expired and why_closed(standing) is some(reason) {
    fail calls.invalid(reason)
  }

  // An option can have been started while the version was expired.
  offer = (@versions.last() else panic("it hasn't been replaced")).offer
  if @obstacles_in(offer).first() is some(obstacle) {
    fail calls.invalid("Version {number} couldn't be accepted now. {obstacle}")
  }

  if extension.until <= @deadline(number) {
    fail calls.invalid("That's no later than its present deadline.", field: "days")
  }

  @extensions.push(extension)
}

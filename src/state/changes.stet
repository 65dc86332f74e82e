// What the rules ask of the rows that a change has touched. These only check, and decide nothing.
part of state

// ## Proposals

// Whether `allows` is true of each proposal that has changed, as it was and as it is now.
fn all_proposals(before: State, after: State, allows: fn(Proposal, Proposal) -> Bool) -> Bool {
  after.proposals.all_changes(before.proposals, (_, was, now) => allows(inside(was), inside(now)))
}

// A proof begins from any rows at all, so this says that a proposal is right unless it was wrong
// already. When a release starts, `before` is empty, and none was.
fn stays_true(before: State, after: State, is_right: fn(Proposal) -> Bool) -> Bool {
  after.proposals.all_changes(before.proposals, (_, was, now) => {
    is_right(inside(now)) or not is_right(inside(was))
  })
}

fn keeps_each_past(before: State, after: State) -> Bool {
  after.proposals.all_changes(before.proposals, (_, was, now) => {
    (was is none or now is none or was?.owner == now?.owner)
      and history_rules.keeps_the_past(inside(was), inside(now))
  })
}

fn makes_no_roofers_move(before: State, after: State) -> Bool {
  after.estimates.all_changes(before.estimates, (_, _, _) => false)
    and after.proposals.all_changes(before.proposals, (_, was, now) => {
      was is not none
        and now is not none
        and not history_rules.has_roofers_move(inside(was), inside(now))
    })
}

fn answers_only_own(before: State, after: State, user_id: Str) -> Bool {
  after.proposals.all_changes(before.proposals, (_, was, now) => {
    was?.owner == user_id or not history_rules.has_customers_move(inside(was), inside(now))
  })
}

// To the rules, a row that isn't there is a proposal with nothing in it.
fn inside(row: Private<Proposal>?) -> Proposal {
  stored = row else return Proposal {}
  stored.read(private_rows.read_as(stored.owner)) else never
}

// ## Estimates

fn uses_no_id_again(was: Private<Estimate>?, now: Private<Estimate>?) -> Bool {
  if was is some(earlier) and now is some(later) {
    estimate_rules.uses_no_id_again(estimate_in(earlier), estimate_in(later))
  } else {
    true
  }
}

// Like `stays_true`, but a change to either table can break it.
fn stays_in_step(before: State, after: State) -> Bool {
  after.proposals.all_changes(before.proposals, (id, _, _) => keeps_step(before, after, id))
    and after.estimates.all_changes(before.estimates, (id, _, _) => keeps_step(before, after, id))
}

fn keeps_step(before: State, after: State, id: Str) -> Bool {
  after.is_in_step(id) or not before.is_in_step(id)
}

fn State.is_in_step(self, id: Str) -> Bool {
  proposal = @proposals.get(id)
  stored = @estimates.get(id) else return proposal is none
  proposal is not none
    and estimate_rules.has_a_plan_for_each_version(estimate_in(stored), inside(proposal))
}

fn estimate_in(stored: Private<Estimate>) -> read Estimate {
  stored.read(private_rows.read_as(stored.owner)) else never
}

// ## Messages

// Messages are read by their numbers, so one that skipped a number would be lost.
fn only_adds_messages(before: State, after: State, user_id: Str, is_roofer: Bool) -> Bool {
  after.messages.all_changes(before.messages, ((id, number), was, now) => {
    was is none
      and number == before.messages.count_under(id)
      and now?.owner == after.proposals.get(id)?.owner
      and (is_roofer or now?.owner == user_id)
  })
}

fn writes_on_nothing_taken_back(before: State, after: State) -> Bool {
  after.messages.all_changes(before.messages, ((id, _), _, _) => {
    inside(after.proposals.get(id)).taken_back is none
  })
}

// This isn't an invariant, since what was saved before there were limits all stays. The numbers
// repeat those in src/conversation.stet, so that one slip can't be in both.
fn is_within_limits(before: State, after: State, customer_id: Str) -> Bool {
  after.messages.all_changes(before.messages, ((id, _), _, now) => {
    sent = before.messages_from(customer_id, id)
    now is some(stored)
      and stored.read(private_rows.read_as(customer_id)) is some(added)
      and added.author_id == customer_id
      and sent.size < 500
      and (added.photo is none or sent.count(it => it.photo is not none) < 40)
  })
}

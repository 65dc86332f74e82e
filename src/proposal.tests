import ../share/offer { gutters, plain, premium, roof, small_job }

pub fn day(number: Int) -> Moment { Moment.epoch() + 24h * number }

// A version of the small job that's open for 30 days.
pub fn issued_on(number: Int) -> Version {
  Version {
    offer: small_job(),
    note: "",
    issued_by: "rae",
    issued_at: day(number),
    first_deadline: day(number + 30),
  }
}

pub fn plain_roof(version: Int, at: Moment) -> Acceptance {
  Acceptance { version, chosen: [roof, plain], total: 3000, signature: "Ann", at }
}

fn first_issue() -> Proposal { Proposal { versions: [issued_on(0)] } }

test "a version can be accepted until the moment that it expires" {
  var proposal = first_issue()
  expect proposal.accept(plain_roof(1, day(30))) fails e and e.message.contains("has expired")
  proposal.accept(plain_roof(1, day(30) - 1ms))
  expect proposal.standing(1, day(9999)) is :accepted
}

pub fn more_time(version: Int, until: Moment) -> Extension {
  Extension { version, until, done: Stamp { by: "rae", at: day(2) } }
}

test "more time has to be later than the latest deadline, and runs out at its own" {
  var proposal = first_issue()
  expect proposal.give_more_time(more_time(1, day(30))) fails e and e.message.contains("no later")
  for until in [day(30) + 1ms, day(40)] { proposal.give_more_time(more_time(1, until)) }
  for until in [day(35), day(40)] { expect proposal.give_more_time(more_time(1, until)) fails _ }
  expect proposal.accept(plain_roof(1, day(40))) fails e and e.message.contains("has expired")
  proposal.accept(plain_roof(1, day(40) - 1ms))
}

test "more time is for one version, and never for one that's yet to be issued" {
  var proposal = Proposal {}
  for number in [0, 1] {
    expect proposal.give_more_time(more_time(number, day(99))) fails _
  }

  proposal.versions.push(issued_on(0))
  for number in [Int.min_value(), 0, 2] {
    expect proposal.give_more_time(more_time(number, day(99))) fails _
  }

  proposal.give_more_time(more_time(1, day(99)))
  proposal.versions.push(issued_on(3))
  expect proposal.deadline(1) == day(99) and proposal.deadline(2) == day(33)
  expect proposal.standing(2, day(33)) is :expired
}

test "a version that's replaced, withdrawn, accepted or made up can't be accepted" {
  var proposal = first_issue()
  proposal.versions.push(issued_on(1))
  for number in [Int.min_value(), 0, 1, 3] {
    expect proposal.accept(plain_roof(number, day(2))) fails _
  }

  var withdrawn = copy proposal
  withdrawn.withdraw(2, day(2))
  expect withdrawn.accept(plain_roof(2, day(2))) fails e and e.message.contains("withdrawn")
  proposal.accept(plain_roof(2, day(2)))
  expect proposal.accept(plain_roof(2, day(2))) fails e and e.message.contains("already been")
  expect proposal.withdraw(2, day(2)) fails e and e.message.contains("already been")
}

test "a proposal with no versions has nothing to accept" {
  var proposal = Proposal {}
  expect proposal.accept(plain_roof(each(0, 1), day(0))) fails _
}

test "a wrong price or a wrong choice is refused" {
  var proposal = first_issue()
  honest = plain_roof(1, day(1))
  expect proposal.accept(Acceptance { ..honest, total: 2999.99 }) fails _
  expect proposal.accept(Acceptance { ..honest, chosen: [roof, plain, gutters] }) fails _
  expect proposal.accept(Acceptance { ..honest, chosen: [roof, plain, plain] }) fails _
  expect proposal.accept(Acceptance { ..honest, chosen: [premium] }) fails e
    and e.message.contains("can't be chosen together")
}

test "a customer who has declined can still accept" {
  var proposal = first_issue()
  for _ in 0..2 { proposal.decline(1, day(1)) }
  expect proposal.standing(1, day(1)) is :declined and proposal.declines.size == 1
  proposal.accept(plain_roof(1, day(2)))
  expect proposal.agreement()?.total == 3000
}

test "an offer that's all extras can't be accepted with none of them" {
  var proposal = first_issue()
  for i in 0..4 { proposal.versions[0].offer.options[i].kind = :extra }
  expect proposal.accept(Acceptance { ..plain_roof(1, day(1)), chosen: [], total: 0 }) fails e
    and e.message == "Choose at least one option."
}

test "a proposal's status follows its latest version, and whether a price stands" {
  var proposal = Proposal {}
  expect proposal.status(day(0)) is :draft
  proposal.versions.push(issued_on(0))
  expect proposal.status(day(0)) is :waiting and proposal.status(day(30)) is :expired
  proposal.withdraw(1, day(0))
  expect proposal.status(day(0)) is :withdrawn

  proposal.versions.push(issued_on(0))
  proposal.accept(plain_roof(2, day(0)))
  proposal.versions.push(issued_on(1))
  expect proposal.status(day(1)) is :revised and proposal.status(day(31)) is :revision_expired
  proposal.decline(3, day(1))
  expect proposal.status(day(1)) is :revision_declined
  proposal.withdraw(3, day(1))
  expect proposal.status(day(1)) is :accepted
}

// These tests break each rule in `State.rules` on purpose. The mutations never do, so nothing else
// would notice if a rule were weakened or removed.
import time
import server/attachments
import ../share/money { Amount }
import ../share/offer { Offer, plain, premium, roof }
import ./estimate { gutters, scaffolding }
import ./ledger { Direction, Entry, Voiding }
import ./proposal {
  Acceptance, Finish, VersionStamp, Stamp, StartMark, Version, day, issued_on, more_time,
  plain_roof,
}
import ./template

// Ann has accepted version 1, and version 2 is open until day 31.
fn revised() -> Proposal {
  Proposal { versions: [issued_on(0), issued_on(1)], acceptances: [plain_roof(1, day(0))] }
}

fn holding(proposal: Proposal) -> State {
  var db = State {}
  db.proposals.put("roof", Private("ann", proposal))
  db
}

table role_of(user_id: Str) -> Role {
  "al"  => :owner
  "rae" => :roofer
  else  => :customer
}

// Returns the name of the first rule that's broken if `user_id` makes this edit, or else "".
fn broken_rule(before: State, user_id: Str, on_day: Int = 2, make_edit: fn(edit State)) -> Text {
  var after = copy before, tx = saved_state.fake_tx(user_id, day(on_day), role_of(user_id).rank())
  make_edit(edit after)
  saved_state.run_rules(before, after, edit tx)
  if tx.broken_rule is some(rule) { "{rule.text()}" } else { "" }
}

// The same, for an edit to Ann's proposal.
fn broken_by(
  user_id: Str,
  on_day: Int = 2,
  from: Proposal = revised(),
  make_edit: fn(edit Proposal),
) -> Text {
  var edited = copy from
  make_edit(edit edited)
  broken_rule(
    holding(from),
    user_id,
    on_day: on_day,
    it => it.proposals.put("roof", Private("ann", edited)),
  )
}

// ## Names and the company

test "only a roofer can set someone else's name" {
  broken =
    ["ann", "rae", "bo"].map(user => broken_rule(State {}, user, it => it.names.put("ann", "Ann")))
  expect broken == ["", "", "only a roofer can set someone else's name"]
}

test "only an owner can change the company's details" {
  broken = ["al", "rae"].map(user => broken_rule(State {}, user, it => it.company.name = "Slate"))
  expect broken == ["", "only an owner can change the company's details"]
}

// ## Issuing and accepting

test "only a roofer can draft, issue or withdraw" {
  expect broken_by("rae", it => it.versions.push(issued_on(2))) == ""
  expect broken_by("ann", it => it.versions.push(issued_on(2))).contains("only a roofer")
  expect broken_by("ann", it => it.withdrawals.push(VersionStamp { version: 2, at: day(2) }))
    .contains("only a roofer")
  db = holding(revised())
  broken = [
    broken_rule(db, "ann", it => it.estimates.put("roof", Private(office, template.blank()))),
    broken_rule(db, "ann", it => it.proposals.put("more", Private("ann", Proposal {}))),
  ]

  for rule in broken { expect rule.contains("only a roofer can draft") }
}

test "what's been issued or accepted is never changed" {
  expect broken_by("rae", it => it.versions[0].offer.work[0].line.unit_price = 1)
    .contains("never changed")
  expect broken_by("rae", it => it.versions.truncate(1)).contains("never changed")
  expect broken_by(each("rae", "ann"), it => it.acceptances[0].total = 1).contains("never changed")
  expect broken_by("ann", it => it.acceptances.clear()).contains("never changed")
  db = holding(revised())
  expect broken_rule(db, "al", it => it.proposals.remove("roof")).contains("never changed")
  expect broken_rule(db, "al", it => it.proposals.put("roof", Private("bo", revised())))
    .contains("never changed")
}

test "only its customer can accept or decline a proposal" {
  other = each("rae", "bo")
  expect broken_by("ann", it => it.acceptances.push(plain_roof(2, day(2)))) == ""
  expect broken_by(other, it => it.acceptances.push(plain_roof(2, day(2))))
    .contains("only its customer")
  expect broken_by(other, it => it.declines.push(VersionStamp { version: 2, at: day(2) }))
    .contains("only its customer")
}

test "only the current version is accepted, and at its own price" {
  fair = plain_roof(2, day(2))
  unfair = each(
    Acceptance { ..fair, version: 1 },
    Acceptance { ..fair, total: 2999.99 },
    Acceptance { ..fair, chosen: [], total: 0 },
    Acceptance { ..fair, chosen: [plain], total: 2000 },
    Acceptance { ..fair, chosen: [roof], total: 1000 },
    Acceptance { ..fair, chosen: [roof, plain, premium], total: 6000 },
    Acceptance { ..fair, chosen: [roof, plain, plain] },
    Acceptance { ..fair, chosen: [roof, plain, 99] },
  )
  expect broken_by("ann", it => it.acceptances.push(unfair)).contains("current version")
  expect broken_by("ann", on_day: 31, it => it.acceptances.push(fair)).contains("current version")
  expect broken_by("ann", it => it.acceptances.extend([fair, fair])).contains("current version")
}

// A release starts by testing every saved row as if it were new. `State.rules` would stop these
// sooner in a change, so this calls the invariant's own test.
test "an accepted price is the total of its version's lines" {
  var proposal = revised()
  expect history_rules.has_true_prices(proposal)
  match each(0..3) {
    0 => proposal.acceptances[0].total = 2999.99
    1 => proposal.acceptances[0].version = 3
    else => proposal.versions[0].offer.work[0].line.unit_price = 1
  }

  expect not history_rules.has_true_prices(proposal)
}

// ## Messages

fn hello(author_id: Str, photo: SavedFile? = none, owner: Str = "ann") -> Private<Message> {
  Private(owner, Message { author_id, text: "Hello", photo, at: day(0) })
}

// Rae has written once on Ann's proposal.
fn greeted(proposal: Proposal) -> State {
  var db = holding(proposal)
  db.messages.put(("roof", 0), hello("rae"))
  db
}

test "a message is only added, by a roofer or the proposal's customer" {
  (db, either) = (greeted(revised()), each("ann", "bo"))
  expect broken_rule(db, "ann", it => it.messages.put(("roof", 1), hello("ann"))) == ""
  broken = [
    broken_rule(db, "bo", it => it.messages.put(("roof", 1), hello("ann", owner: either))),
    broken_rule(db, "al", it => it.messages.remove(("roof", 0))),
    broken_rule(db, "ann", it => it.messages.put(("roof", 0), hello("ann"))),
    broken_rule(db, "ann", it => it.messages.put(("roof", 2), hello("ann"))),
    broken_rule(db, "rae", it => it.messages.put(("roof", 1), hello("ann", owner: "bo"))),
  ]

  for rule in broken { expect rule.contains("a message is only added") }
}

test "a customer adds at most 500 messages and 40 photos, and none in a roofer's name" {
  (count, author_id, has_photo, is_allowed) = each(
    (39, "ann", true, true),
    (40, "ann", true, false),
    (499, "ann", false, true),
    (500, "ann", false, false),
    (600, "ann", false, false),
    (0, "rae", false, false),
  )

  // Ann and Rae have each sent `count` already.
  rot = SavedFile { file: attachments.fake_file(), name: "rot.png", media_type: "image/png" }
  photo = if has_photo { some(rot) } else { none }
  var db = holding(revised())
  for number in 0..2 * count {
    db.messages.put(
      ("roof", number),
      hello(if number < count { "ann" } else { "rae" }, photo: photo),
    )
  }

  added = hello(author_id, photo: photo)
  rule = broken_rule(db, "ann", it => it.messages.put(("roof", 2 * count), added))
  expect if is_allowed { rule == "" } else { rule.contains("at most 500 messages and 40 photos") }
}

// ## Taking back

fn unanswered() -> Proposal { Proposal { versions: [issued_on(0)] } }

fn once_taken_back(proposal: Proposal) -> Proposal {
  Proposal { ..proposal, taken_back: Stamp { by: "rae", at: day(1) } }
}

test "only a roofer takes a proposal back, and only if it was never accepted" {
  expect broken_by("rae", from: unanswered(), it => it = once_taken_back(it)) == ""
  expect broken_by("ann", from: unanswered(), it => it = once_taken_back(it))
    .contains("only a roofer")
  expect broken_by("rae", it => it = once_taken_back(it)).contains("never accepted")
}

test "what's taken back stays as it was" {
  taken = once_taken_back(unanswered())
  broken = [
    broken_by("rae", from: taken, it => it.taken_back = none),
    broken_by("rae", from: taken, it => it.versions.push(issued_on(2))),
    broken_by("rae", from: taken, it => it.withdrawals.push(VersionStamp {
      version: 1,
      at: day(2),
    })),
    broken_by("ann", from: taken, it => it.declines.push(VersionStamp { version: 1, at: day(2) })),
  ]

  for rule in broken { expect rule.contains("stays as it was") }
  expect broken_by("ann", from: taken, it => it.acceptances.push(plain_roof(1, day(2))))
    .contains("current version")

  expect broken_rule(greeted(taken), "ann", it => it.messages.put(("roof", 1), hello("ann")))
    .contains("stays as it was")
}

// ## Starting, finishing and paying

fn by_rae() -> Stamp { Stamp { by: "rae", at: day(2) } }
fn start_of(option_id: Int) -> StartMark { StartMark { option_id, name: "Option", done: by_rae() } }
fn bounced() -> Voiding { Voiding { reason: "Bounced", done: by_rae() } }

fn entry(direction: Direction, amount: Amount) -> Entry {
  Entry { direction, amount, date: time.date(day(2)), note: "", done: by_rae() }
}

// Version 1 is accepted and nothing is open. The plain shingles are started, and $70 is paid.
fn under_way() -> Proposal {
  Proposal {
    versions: [issued_on(0)],
    acceptances: [plain_roof(1, day(0))],
    starts: [StartMark { ..start_of(roof), undone: by_rae() }, start_of(plain)],
    finishes: [Finish { done: by_rae(), undone: by_rae() }],
    entries: [
      entry(:payment, 100),
      entry(:refund, 30),
      Entry { ..entry(:payment, 5), voided: bounced() },
    ],
  }
}

fn broken_under_way(make_edit: fn(edit Proposal)) -> Text {
  broken_by("rae", from: under_way(), make_edit)
}

test "only a roofer marks, unmarks, finishes, records or voids" {
  var edited = under_way()
  match each(0..5) {
    0 => edited.starts.push(start_of(roof))
    1 => edited.starts[1].undone = by_rae()
    2 => edited.finishes.push(Finish { done: by_rae() })
    3 => edited.entries.push(entry(:payment, 1))
    else => edited.entries[1].voided = bounced()
  }

  expect broken_under_way(it => it = copy edited) == ""
  expect broken_by("ann", from: under_way(), it => it = copy edited).contains("only a roofer")
}

test "a mark, a finish or an entry is kept, and undone at most once" {
  broken = [
    broken_under_way(it => it.starts.truncate(1)),
    broken_under_way(it => it.starts[0].undone = none),
    broken_under_way(it => it.starts[1].option_id = roof),
    broken_under_way(it => it.finishes.clear()),
    broken_under_way(it => it.finishes[0].undone = none),
    broken_under_way(it => it.entries.truncate(2)),
    broken_under_way(it => it.entries[0].amount = 101),
    broken_under_way(it => it.entries[1] = Entry { ..entry(:refund, 3), voided: bounced() }),
    broken_under_way(it => it.entries[2].voided = none),
    broken_under_way(it => it.entries[2].voided = Voiding { ..bounced(), reason: "Lost" }),
  ]

  for rule in broken { expect rule.contains("undone at most once") }
}

test "only an accepted job is paid, and never less than nothing" {
  expect broken_under_way(it => it.entries.push(entry(:refund, 70))) == ""
  broken = [
    broken_under_way(it => it.entries.push(entry(:refund, 70.01))),
    broken_under_way(it => it.entries[0].voided = bounced()),
    broken_by("rae", from: unanswered(), it => it.entries.push(entry(:payment, 1))),
  ]

  for rule in broken { expect rule.contains("never less than nothing") }
}

test "every started option is in the accepted choice" {
  expect broken_under_way(it => it.starts.push(start_of(premium))).contains("accepted choice")
  expect broken_by("rae", from: unanswered(), it => it.starts.push(start_of(roof)))
    .contains("accepted choice")

  dearer = Acceptance { ..plain_roof(2, day(2)), chosen: [roof, premium], total: 4000 }
  expect broken_by("ann", it => it.acceptances.push(dearer)) == ""
  started = Proposal { ..revised(), starts: [start_of(plain)] }
  expect broken_by("ann", from: started, it => it.acceptances.push(dearer))
    .contains("current version")
}

test "an open version has room for all that's started" {
  var tight = issued_on(1)
  if each(false, true) {
    tight.offer.options[0].kind = :alternative("Shingles")
  } else {
    _ = tight.offer.options.remove(0)
  }

  var waiting = under_way(), marked = under_way()
  waiting.versions.push(copy tight)
  waiting.declines.push(VersionStamp { version: 2, at: day(1) })
  marked.starts.push(start_of(roof))
  expect broken_under_way(it => it.versions.push(tight)) == ""
  expect broken_by("rae", from: marked, it => it.versions.push(tight)).contains("has room")
  expect broken_by("rae", from: waiting, it => it.starts = marked.starts).contains("has room")
  expect broken_by("rae", on_day: 31, from: waiting, it => it.starts = marked.starts) == ""
}

test "a finished job is accepted, with no open version and no new marks" {
  finish = Finish { done: by_rae() }
  var finished = under_way()
  finished.finishes.push(finish)
  expect broken_by("rae", on_day: 31, it => it.finishes.push(finish)) == ""
  broken = [
    broken_by("rae", it => it.finishes.push(finish)),
    broken_by("rae", on_day: 31, from: unanswered(), it => it.finishes.push(finish)),
    broken_by("rae", from: finished, it => it.versions.push(issued_on(2))),
    broken_by("rae", from: finished, it => it.starts.push(start_of(roof))),
    broken_by("rae", from: finished, it => it.starts[1].undone = by_rae()),
  ]

  for rule in broken { expect rule.contains("a finished job") }
}

// ## More time

// Version 2 has been given until day 40.
fn extended() -> Proposal {
  Proposal { ..revised(), extensions: [more_time(2, day(40))] }
}

test "only a roofer gives more time, and what's been given is never changed" {
  expect broken_by("rae", it => it = extended()) == ""
  expect broken_by("ann", it => it = extended()).contains("only a roofer")
  broken = [
    broken_by("rae", from: extended(), it => it.extensions.clear()),
    broken_by("rae", from: extended(), it => it.extensions[0].until = day(39)),
    broken_by("ann", from: extended(), it => it.extensions[0].until = day(41)),
  ]

  for rule in broken { expect rule.contains("never changed") }
}

test "more time only puts off the latest version's deadline" {
  later = more_time(2, day(41))
  withdrawn = Proposal { ..revised(), withdrawals: [VersionStamp { version: 2, at: day(1) }] }
  expect broken_by("rae", from: extended(), it => it.extensions.push(later)) == ""
  broken = [
    broken_by("rae", it => it.extensions.push(more_time(2, day(31)))),
    broken_by("rae", from: extended(), it => it.extensions.push(more_time(2, day(40)))),
    broken_by("rae", it => it.extensions.push(more_time(3, day(41)))),
    broken_by("rae", it => it.extensions.extend([later, later])),
    broken_by("rae", from: withdrawn, it => it.extensions.push(later)),
    broken_under_way(it => it.extensions.push(more_time(1, day(41)))),
    broken_by("rae", it => {
      it.extensions.push(later)
      it.versions.push(issued_on(2))
    }),
  ]

  for rule in broken { expect rule.contains("only puts off") }
}

test "a version is accepted until its latest deadline, and no longer" {
  fair = plain_roof(2, day(39))
  expect broken_by("ann", on_day: 39, from: extended(), it => it.acceptances.push(fair)) == ""
  expect broken_by("ann", on_day: 40, from: extended(), it => it.acceptances.push(fair))
    .contains("current version")
}

test "more time opens no version on a finished job, or without room for what's started" {
  finished = Proposal { ..revised(), finishes: [Finish { done: by_rae() }] }
  var tight = Proposal { ..revised(), starts: [start_of(roof)] }
  _ = tight.versions[1].offer.options.remove(0)
  later = more_time(2, day(40))
  expect broken_by("rae", on_day: 31, from: finished, it => it.extensions.push(later))
    .contains("a finished job")
  expect broken_by("rae", on_day: 31, from: tight, it => it.extensions.push(later))
    .contains("has room")
}

// ## Estimates

// Version 1 of a typical re-roof has been issued, and the scaffolding and the gutters have since
// been taken out of the draft.
fn trimmed() -> Estimate {
  var estimate = template.reroof()
  estimate.issue()
  estimate.remove_work(scaffolding)
  estimate.remove_option(gutters)
  estimate
}

fn with_versions(offers: [Offer]) -> Private<Proposal> {
  Private("ann", Proposal { versions: offers.map(offer => Version { ..issued_on(0), offer }) })
}

fn with_estimate() -> State {
  var db = State {}
  db.proposals.put("roof", with_versions([copy trimmed().issued[0].offer]))
  db.estimates.put("roof", Private(office, trimmed()))
  db
}

fn broken_by_saving(estimate: Estimate) -> Text {
  broken_rule(with_estimate(), "rae", it => it.estimates.put("roof", Private(office, estimate)))
}

test "a proposal has an estimate, with a plan for each version" {
  db = with_estimate()
  var reissued = trimmed()
  reissued.issue()
  (first, second) = (copy reissued.issued[0].offer, copy reissued.issued[1].offer)
  expect broken_rule(db, "rae", it => {
    it.proposals.put("roof", with_versions([first, second]))
    it.estimates.put("roof", Private(office, reissued))
  }) == ""

  broken = [
    broken_by_saving(reissued),
    broken_by_saving(trimmed().unissued()),
    broken_rule(db, "rae", it => it.estimates.remove("roof")),
    broken_rule(db, "rae", it => it.estimates.put("porch", Private(office, template.blank()))),
    broken_rule(db, "rae", it => it.proposals.put("porch", with_versions([]))),
    broken_rule(db, "rae", it => it.proposals.put("roof", with_versions([first, second]))),
    broken_rule(db, "rae", it => {
      it.proposals.put("roof", with_versions([first, first]))
      it.estimates.put("roof", Private(office, reissued))
    }),
  ]

  for rule in broken { expect rule.contains("a plan for each version") }
}

test "an id is never used again, though a draft can go back to a version" {
  var restored = trimmed()
  restored.restore(1)
  expect broken_by_saving(restored) == ""

  // Each of these has one of the removed ids, in a draft that isn't version 1.
  var with_old_work = copy restored, with_old_option = copy restored
  with_old_work.remove_option(gutters)
  with_old_option.remove_work(scaffolding)
  for estimate in [with_old_work, with_old_option, template.blank()] {
    expect broken_by_saving(estimate).contains("never used again")
  }
}

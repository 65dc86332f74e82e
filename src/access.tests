import calls { Edit, Seen }
import server/access_test { Customer }
import server/scenarios { anonymous, TestClient }
import server/two_worlds
import ./account { joined, signed_in }
import ./conversation
import ./drafting { OptionForm, WorkForm }
import ./estimate { gutters, scaffolding }
import ./helpers { Job, accepted, drafted, job_for, photo, rotten_boards, with_gutters }
import ./main { play }
import ./office { Basis }
import ./payments
import ./people { invited }
import ./proposals

// This fails if a user can see or change what's another's, or use what's only for roofers. It
// finds each export by itself, so only what's meant for everyone is listed.
test "each route keeps users apart" with scenarios {
  set_time_limit(15m)
  access_test.run(play, set_up_users, [
    :shared("/_calls/account/join"),
    :shared("/_calls/reset/*"),
    :shared("/_calls/company/details"),
  ])
}

// Each of these plays a scene twice, changing only a secret, and fails if any route then sends an
// outsider something different.
test "only roofers can tell what a member's email address is" with scenarios {
  set_time_limit(5m)
  two_worlds.run(play, worlds => {
    (owner, (bo, _)) = (signed_in("owner"), invited("bo"))
    _ = worlds.secretly_either(
      owner: owner,
      outsiders: [bo, anonymous()],
      () => owner.post_call(Server.people.invite("Ann", "ann@example.com", :customer)),
      () => owner.post_call(Server.people.invite("Ann", "amy@example.com", :customer)),
    )
  })
}

// two_worlds can't make up arguments for these. An edit says whether its guess at the saved form
// was right, so a customer who could make one could find out a cost.
fn try_the_office(outsider: TestClient, id: Text, guess: WorkForm) {
  option = OptionForm { name: "New gutters" }
  seen = Seen.of(Basis { id, edits: 1, versions: 1, acceptances: 1 })
  replies = [
    outsider.post_call(Server.drafting.change_work(id, scaffolding, Edit.of(guess, guess))),
    outsider.post_call(Server.drafting.change_option(id, gutters, Edit.of(option, option))),
    outsider.post_call(Server.office.give_more_time(id, 1, 365)),
    outsider.post_call(Server.office.withdraw(id, 1)),
    outsider.post_call(Server.office.take_back(id)),
    outsider.post_call(Server.office.set_started(id, gutters, true)),
    outsider.post_call(Server.office.finish(id)),
    outsider.post_call(Server.office.reopen(id)),
    outsider.post_call(Server.payments.void(id, 0, "Wrong")),
    outsider.post_call(Server.office.restore(seen, 1)),
  ]

  expect replies.all(it => it.status() == 403)
}

test "a customer can't tell what their work costs the roofer" with scenarios {
  set_time_limit(5m)
  two_worlds.run(play, worlds => {
    job = drafted()
    was = job.row(scaffolding).form
    cheap = Edit.of(was, WorkForm { ..was, unit_cost: 1 })
    dear = Edit.of(was, WorkForm { ..was, unit_cost: 1799 })
    _ = worlds.secretly_either(
      owner: job.roofer,
      outsiders: [copy job.customer, anonymous()],
      () => job.roofer.post_call(Server.drafting.change_work(job.id, scaffolding, cheap)),
      () => job.roofer.post_call(Server.drafting.change_work(job.id, scaffolding, dear)),
    )

    job.issue()
    job.accept(with_gutters(1))
    job.issue()
    try_the_office(job.customer, job.id, WorkForm { ..was, unit_cost: 1 })
  })
}

test "a customer can't tell that a revision is being drafted" with scenarios {
  set_time_limit(5m)
  two_worlds.run(play, worlds => {
    job = accepted()
    adding = Server.drafting.add_work(job.id, rotten_boards())
    _ = worlds.secretly(
      owner: job.roofer,
      outsiders: [copy job.customer],
      () => job.roofer.post_call(adding),
    )
    try_the_office(job.customer, job.id, rotten_boards())
  })
}

// Bo has a job of his own, so that a leak into its price, its messages or his list would show.
fn neighbors_job(rae: TestClient) -> Job {
  job = job_for(rae, invited("bo"), title: "Garage roof", address: "14 Elm Street")
  job.issue()
  job.customer.send(Server.conversation.write(job.id, "When can you start?", photo()))
  job
}

// What Bo does once the secret is there mustn't go any differently either.
fn carry_on(neighbor: Job) {
  neighbor.accept(with_gutters(1))
  neighbor.customer.send(Server.conversation.write(neighbor.id, "Thank you", none))
  neighbor.issue()
}

test "a customer can't tell what another has accepted, declined or written" with scenarios {
  set_time_limit(5m)
  two_worlds.run(play, worlds => {
    job = helpers.issued()
    neighbor = neighbors_job(job.roofer)
    _ = worlds.secretly(
      owner: job.customer,
      outsiders: [copy neighbor.customer, anonymous()],
      () => {
        job.customer.send(Server.conversation.write(job.id, "It leaks here", photo()))
        job.decline(1)
        job.customer.post_call(job.accepting(with_gutters(1)))
      },
    )

    carry_on(neighbor)
  })
}

test "a customer can't tell what another has paid" with scenarios {
  set_time_limit(5m)
  two_worlds.run(play, worlds => {
    job = helpers.upgraded()
    job.mark(gutters)
    neighbor = neighbors_job(job.roofer)
    neighbor.accept(helpers.with_upgrades(1))
    _ = worlds.secretly(
      owner: neighbor.customer,
      outsiders: [copy job.customer, anonymous()],
      () => {
        neighbor.pay(20_000, note: "Check 2207")
        neighbor.refund(44.50)
        neighbor.void(1)
        neighbor.customer.post_call(Server.proposals.one(neighbor.id))
      },
    )

    job.pay(5000)
    try_the_office(job.customer, neighbor.id, rotten_boards())
  })
}

test "a customer can't tell that another has a proposal at all" with scenarios {
  set_time_limit(5m)
  two_worlds.run(play, worlds => {
    ((rae, _), (ann, ann_id)) = (invited("rae", :roofer), invited("ann"))
    neighbor = neighbors_job(rae)
    _ = worlds.secretly(owner: ann, outsiders: [copy neighbor.customer, anonymous()], () => {
      job = job_for(rae, (copy ann, copy ann_id), source: :copy_of(neighbor.id))
      job.issue(note: "For Ann")
      rae.send(Server.conversation.write(job.id, "Here's the rot", photo()))
      job.accept(with_gutters(1))
      job.issue()
      job.withdraw(2)
      ann.post_call(Server.proposals.one(job.id))
    })

    carry_on(neighbor)
  })
}

// List what a lower role may use after `except`, so that a route that's added later is refused too.
const only_for_owners = """
  /_calls/company/update /_calls/people/* except /_calls/people/list /_calls/people/invite
  /_calls/people/withdraw /_calls/people/set_disabled
  """

// This is called for each of two users, on one server. If the test can't make an export work, it
// prints a line to add here, and a release waits for that.
fn set_up_users(name: Str) -> Customer {
  ((user, user_id), signed_out, owner) = (invited(name), joined("old-{name}"), signed_in("owner"))
  expect signed_out.post("/_calls/sign_out", "").status() == 204

  // Roofers are mailed about every customer, so the test mustn't take them for one customer's own.
  number = access_test.names.find(name) else panic("that's one of the names")
  ((roofer, _), (leaver, leaver_id)) =
    (invited("clerk-{number}", :roofer), invited("left-{number}", :roofer))

  job = job_for(roofer, (copy user, user_id), title: "The {name} roof", address: "1 {name} Road")
  id = job.id
  job.issue(note: "For {name}")
  job.accept(with_gutters(1))
  job.mark(gutters)
  for note in ["Check from {name}", "Cash from {name}"] { job.pay(100, note: note) }
  job.void(1)
  job.finish()
  job.reopen()
  user.send(Server.conversation.write(id, "From {name}", photo()))
  expect user.get("/photos/{id}/0").status() == 200

  option = copy job.sheet().options[0]
  _ = roofer.send(Server.drafting.change_option(id, option.id, Edit.of(option.form, option.form)))
  roofer.send(Server.drafting.move_option(id, option.id, none))
  job.issue(note: "Again for {name}")
  job.give_more_time(2, 31)
  job.decline(2)
  _ = job.another("The {name} garage", source: :copy_of(id))
  mistake = job.another("The {name} shed")
  mistake.issue()
  mistake.take_back()
  Customer {
    people: [user],
    staff: [copy owner, copy roofer],  // They may see every user's data.
    staff_only: [
      "/_calls/people/*", "/_calls/company/update", "/_calls/book/*", "/_calls/office/*",
      "/_calls/drafting/*", "/_calls/payments/*",
    ],
    refused: [(signed_out, "/_calls/account/my_name"), (roofer, only_for_owners)],
    leavers: [(leaver, owner.new_call(Server.people.set_disabled(leaver_id, true)))],
  }
}

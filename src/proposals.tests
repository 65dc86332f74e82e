// These call the server directly, as anyone could. choosing.tests and revising.tests use the page.
import calls { Seen }
import tasks
import server/scenarios { anonymous, kill, start, wait }
import ./drafting
import ./estimate { dumpster, gutters, impact, roof, scaffolding, standard }
import ./helpers { accepted, drafted, issued, revised, rotten_boards, with_gutters }
import ./main { play }
import ./office
import ./people { invited }
import ./book

with scenarios

test "a customer sees nothing until it's issued, and then no later draft" {
  play(() => {
    job = drafted()
    expect job.customer.send(Server.proposals.mine()).is_empty()
    expect job.customer.send(Server.proposals.one(job.id)) fails e and e.kind is :not_found
    job.issue()
    first = job.shown()
    job.change_work(scaffolding, it => it.unit_price = 9999)
    expect job.shown() == first and job.customer.send(Server.proposals.mine()).size == 1
  })
}

test "an accepted price stands through a revision that's declined, withdrawn or expires" {
  play(() => {
    job = revised()
    job.bring_latest_to(each(Standing.open, :declined, :withdrawn, :expired))
    expect job.shown().agreements.map(it => (it.version, it.total)) == [(1, 17135.50)]
    expect job.customer.send(Server.proposals.mine())[0].price == 17135.50
  })
}

test "accepting a revision replaces the price, and keeps the record of the first" {
  play(() => {
    job = revised()
    job.accept(with_gutters(2, 17952.94))
    expect job.shown().agreements.map(it => (it.version, it.total))
      == [(1, 17135.50), (2, 17952.94)]
    expect job.summary().accepted_cost == 11235.60
    expect job.customer.send(Server.proposals.mine()).map(it => it.price) == [17952.94]
    expect job.roofer.send(Server.book.list()).map(it => (it.price, it.profit))
      == [(17952.94, 6717.34)]
  })
}

test "an outdated version is refused, with the reason" {
  play(() => {
    job = issued()
    job.issue(days: 1)
    expect job.accept(with_gutters(1)) fails e and e.message.contains("newer version")
    wait(24h)
    expect job.accept(with_gutters(2)) fails e and e.message.contains("has expired")
    job.issue()
    job.withdraw(3)
    expect job.accept(with_gutters(3)) fails e and e.message.contains("withdrawn")
    expect job.shown().agreements.is_empty()
  })
}

test "a customer can't name their own price, or take both kinds of shingle" {
  play(() => {
    job = issued()
    both = Choice { version: 1, chosen: [roof, standard, impact, gutters], total: 28235.50 }
    expect job.accept(both) fails e and e.kind is :invalid
    expect job.accept(with_gutters(1, 17135.49)) fails e and e.message.contains("isn't the price")
  })
}

test "nobody else can accept or decline, and a stranger can't tell that it exists" {
  play(() => {
    (job, (bo, _)) = (issued(), invited("bo"))
    for answer in [job.accepting(with_gutters(1)), job.declining(1)] {
      expect job.roofer.send(answer) fails e
        and e.message == "Only the customer can answer a proposal."
      expect bo.send(answer) fails e and e.kind is :not_found
      expect anonymous().send(answer) fails e and e.kind is :signed_out
    }

    expect bo.send(Server.proposals.version(job.id, 1)) fails e and e.kind is :not_found
    expect job.customer.send(job.withdrawing(1)) fails e and e.kind is :forbidden
  })
}

test "of an acceptance, a second one and a new version at once, just one goes through" {
  play(() => {
    simulate(only: [], () => {
      job = issued()
      job.roofer.send(Server.drafting.add_work(job.id, rotten_boards()))
      bare = Choice { version: 1, chosen: [roof, standard], total: 15254 }
      racers = [
        (copy job.customer, job.accepting(with_gutters(1))),
        (copy job.customer, job.accepting(bare)),
        (copy job.roofer, Server.office.issue(Seen.of(job.summary().basis), "", 30)),
      ]

      replies = tasks.map_index(3, i => racers[i].0.post_call(racers[i].1))
      expect replies.count(it => it.status() == 200) == 1
      expect job.shown().agreements.size + job.shown().latest.number == 2
    })
  })
}

test "an acceptance is saved once, through crashes, lost replies and a restart" {
  play(() => {
    job = issued()
    same_call = job.customer.with_header("idempotency-key", "acceptance")
    _ = simulate(() => same_call.post_call(job.accepting(with_gutters(1))))
    same_call.send(job.accepting(with_gutters(1)))
    kill()
    start([])
    expect job.shown().agreements.map(it => it.total) == [17135.50]
  })
}

test "a draft isn't issued with a problem, or if it has changed since the roofer looked" {
  play(() => {
    job = drafted()
    seen = Seen.of(job.summary().basis)
    job.change_work(scaffolding, it => it.needed_by = [])
    expect job.roofer.send(Server.office.issue(seen, "", 30)) fails e
      and e.code == "changed_elsewhere"
    expect job.issue() fails e and e.message == "No option needs “Scaffolding”."
  })
}

test "a proposal isn't issued to someone who can't sign in" {
  play(() => {
    job = drafted()
    job.roofer.send(Server.people.set_disabled(job.customer_id, true))
    expect job.issue() fails e and e.message.contains("can't sign in")
  })
}

test "only a proposal that was never issued can be deleted" {
  play(() => {
    job = accepted()
    expect job.roofer.send(Server.office.delete(Seen.of(job.summary().basis))) fails e
      and e.message.contains("has been issued")
    spare = job.another("Garage", source: :copy_of(job.id))
    job.roofer.send(Server.office.delete(Seen.of(spare.summary().basis)))
    expect job.roofer.send(Server.book.list()).map(it => copy it.id) == [copy job.id]
  })
}

test "a draft goes back to an earlier version, and new work still gets a new id" {
  play(() => {
    job = revised()
    job.reset_draft(1)
    expect job.sheet().offer == job.shown().agreements[0].offer
    job.roofer.send(Server.drafting.add_work(job.id, rotten_boards()))
    expect job.sheet().work.last()?.id == 15
  })
}

test "a version that was never issued can't be read, and no draft is reset to it" {
  play(() => {
    (job, why) = (issued(), "There's no such version.")
    for number in [-1, 0, 2] {
      expect job.customer.send(Server.proposals.version(job.id, number)) fails e
        and e.message == why
    }

    for number in [0, 2] { expect job.reset_draft(number) fails e and e.message == why }
  })
}

test "a corrected cost counts toward the profit, with no revision" {
  play(() => {
    job = accepted()
    job.change_work(scaffolding, it => it.unit_cost = 1250)
    expect job.summary().accepted_cost == 10997.60 and not job.summary().has_changes
  })
}

test "a corrected cost counts while a revision is being drafted, and outlasts that draft" {
  play(() => {
    job = accepted()
    job.roofer.send(Server.drafting.add_work(job.id, rotten_boards()))
    job.change_work(dumpster, it => it.unit_cost = 920)
    expect job.summary().accepted_cost == 11397.60
    job.reset_draft(1)
    expect job.row(dumpster).cost == 920
  })
}

test "an accepted job's cost can be corrected after a revision that came to nothing" {
  play(() => {
    job = revised()
    job.withdraw(2)
    job.reset_draft(1)
    job.change_work(scaffolding, it => it.unit_cost = 1250)
    expect job.roofer.send(Server.book.list()).map(it => it.profit) == [6137.90]
  })
}

test "a customer's list has the most recently issued first" {
  play(() => {
    roof_job = issued()
    for job in [roof_job.another("Garage"), copy roof_job] {
      wait(1m)
      job.issue()
      listed = job.customer.send(Server.proposals.mine())
      expect listed.size == 2 and listed[0].id == job.id
    }
  })
}

test "a version is open for 1 to 365 days" {
  expect [0, 1, 365, 366].map(days => office.Days.of(days) is not none)
    == [false, true, true, false]
}

// A roofer finishes a job, and the rest of its price comes due.
import calls { Seen }
import tasks
import test_tabs { css }
import server/scenarios { kill, start, wait }
import ./conversation
import ./estimate { impact, roof, scaffolding }
import ./helpers { Job, issued, upgraded, with_upgrades }
import ./main { play }
import ./office
import ./page_helpers { amounts, figures, record, void }
import ./people { invited }
import ./proposals { Choice }

with scenarios

// Ann has paid $5,000, and has since accepted the rot and dropped the gutters, for $18,691.44.
fn under_way() -> Job {
  job = upgraded()
  job.mark(impact)
  job.pay(5000, note: "Check 1041")
  job.issue_the_rot()
  job.accept(Choice { version: 2, chosen: [roof, impact], total: 18691.44 })
  job
}

test "only a roofer finishes or reopens, and only an accepted job, started or not" {
  play(() => {
    job = issued()
    job.withdraw(1)
    expect job.finish() fails e and e.message == "This proposal hasn't been accepted."
    job.issue()
    job.accept(with_upgrades(2))
    expect job.reopen() fails e and e.message == "This job isn't finished."
    expect job.customer.send(Server.office.finish(job.id)) fails e and e.kind is :forbidden
    job.finish()
    expect job.finish() fails e and e.message == "This job is already finished."
    expect job.customer.send(Server.office.reopen(job.id)) fails e and e.kind is :forbidden
    expect job.dues() == (0, 19955.50, 19955.50)
  })
}

test "a job isn't finished while a version is open, even a declined one" {
  play(() => {
    job = upgraded()
    job.issue_the_rot()
    for _ in 0..2 {
      expect job.finish() fails e and e.message == "Version 2 is still open. Withdraw it first."
      job.decline(2)
    }

    wait(24h)
    job.finish()
    expect job.shown().status is :finished and job.dues() == (0, 19955.50, 19955.50)
  })
}

test "while it's finished, nothing is issued and no mark changes, but the rest goes on" {
  play(() => {
    (job, (sam, _)) = (under_way(), invited("sam", :roofer))
    job.finish()
    why = "This job is finished. Reopen it first."
    expect job.issue() fails e and e.message == why
    expect job.mark(roof) fails e and e.message == why
    expect job.unmark(impact) fails e and e.message == why

    job.customer.send(Server.conversation.write(job.id, "Thank you", none))
    job.change_work(scaffolding, it => it.unit_cost = 1250)
    expect job.summary().accepted_cost == 11980
    sam.send(Server.office.reopen(job.id))
    expect job.shown().status is :accepted and job.dues() == (5000, 13691.44, 1230.48)
    history = job.customer.send(Server.conversation.timeline(job.id))
    expect history[6..].map(it => (copy it.who, copy it.event))
      == [("rae", :finished), ("ann", :wrote(0, "Thank you", false)), ("sam", :reopened)]
    job.issue()
  })
}

test "of a finishing and a new version at once, just one goes through" {
  play(() => {
    simulate(only: [], () => {
      job = upgraded()
      calls = [
        Server.office.finish(job.id),
        Server.office.issue(Seen.of(job.summary().basis), "", 30),
      ]
      won = tasks.map_index(2, i => job.roofer.post_call(calls[i]).status() == 200)
      expect won[0] != won[1]
      expect job.summary().status == if won[0] { :finished } else { :revised }
    })
  })
}

test "a finished job is paid just when its balance is zero, and can be reopened" with test_tabs {
  set_time_limit(2m)
  play(() => {
    job = under_way()
    tab = job.office_tab()
    status = css("hgroup .badge")
    tab.click("Finish the job")
    tab.click("Finish it")
    expect tab.texts(status) == ["Finished"]
    expect figures(tab) == ["$5,000.00", "$13,691.44", "$13,691.44"]
    expect not tab.is_visible("Issue revision") and tab.count(css(".progress li :disabled")) == 2

    record(tab, "payment", "13691.44")
    expect tab.texts(status) == ["Paid"] and figures(tab) == ["$18,691.44", "$0.00", "$0.00"]
    void(tab, 2, "Check bounced")
    expect tab.texts(status) == ["Finished"] and figures(tab)[2] == "$13,691.44"
    record(tab, "payment", "13700.00")
    tab.click("Record it anyway")
    expect tab.texts(status) == ["Finished"]
    expect figures(tab) == ["$18,700.00", "$8.56 credit", "$0.00"]
    record(tab, "refund", "8.56")

    kill()
    start([])
    tab.reload()
    for side in [tab, job.customer_tab()] {
      expect side.texts(status) == ["Paid"] and figures(side) == ["$18,691.44", "$0.00", "$0.00"]
      expect amounts(side) == ["$5,000.00", "$13,691.44", "$13,700.00", "−$8.56"]
      expect side.texts(css(".payments .void")) == ["$13,691.44"]
    }

    tab.click("Reopen the job")
    expect tab.texts(status) == ["Accepted"]
    expect tab.texts(css(".milestone > span"))[6..] == [
      "rae finished the job",
      "rae recorded a payment of $13,691.44",
      "rae voided a payment of $13,691.44",
      "rae recorded a payment of $13,700.00",
      "rae recorded a refund of $8.56",
      "rae reopened the job",
    ]
    tab.click("Issue revision")
    tab.click("Issue it")
    expect job.shown().latest.number == 3
  })
}

// A roofer gives a customer more time.
import tasks
import test_tabs { BrowserTab, css }
import server/scenarios { checkpoint, kill, start, stored_rows, wait }
import ./book
import ./estimate { chimney, gutters, impact, roof, scaffolding, standard }
import ./helpers { Job, drafted, issued_to_invitee, upgraded, with_gutters, with_upgrades }
import ./main { play }
import ./office
import ./page_helpers { sign, total }
import ./people { invited }
import ./proposal { Standing }
import ./proposals

with scenarios

fn for_ten_days() -> Job {
  job = drafted()
  job.issue(days: 10)
  job
}

// Days are counted from the moment that the latest version was issued.
fn wait_for_day(job: Job, day: Int) { wait(job.shown().latest.issued_at + 24h * day - Clock.now()) }

// The day of the latest version's deadline, which has to be the same for both sides. A scene's own
// steps take a few seconds.
fn last_day(job: Job) -> Int {
  latest = job.shown().latest
  expect job.summary().issued?.latest == latest
  span = (latest.expires_at - latest.issued_at).ms()
  expect span % 24h.ms() < 2m.ms()
  span / 24h.ms()
}

// Returns why Rae was refused, which has to save nothing and mail nobody.
fn refusal(job: Job, version: Int, days: office.Days) -> Text {
  wait(20s)
  (saved, since) = (stored_rows("proposals"), checkpoint())
  job.give_more_time(version, days) catch e {
    wait(20s)
    expect stored_rows("proposals") == saved and since.outgoing_calls("MAIL").is_empty()
    return copy e.message
  }

  panic("it should have been refused")
}

test "more time lasts through a restart, and the version is accepted up to its new deadline" {
  play(() => {
    job = for_ten_days()
    wait_for_day(job, 3)
    job.give_more_time(1, 14)
    kill()
    start([])
    expect last_day(job) == 17
    if each(true, false) {
      wait_for_day(job, 16)
      job.accept(with_gutters(1))
      expect job.shown().agreements.map(it => it.total) == [17135.50]
    } else {
      wait(job.shown().latest.expires_at - Clock.now())
      expect job.accept(with_gutters(1)) fails e and e.message.contains("has expired")
    }
  })
}

test "an expired version is open again as it was issued, and the draft isn't sent or touched" {
  play(() => {
    job = for_ten_days()
    job.change_work(scaffolding, it => it.unit_price = 2500)
    wait_for_day(job, 12)
    expect job.shown().status is :expired
    (offer, estimates) = (job.shown().latest.offer, stored_rows("estimates"))
    job.give_more_time(1, 7)
    shown = job.shown()
    expect shown.status is :waiting and shown.latest.number == 1 and shown.latest.offer == offer
    expect stored_rows("estimates") == estimates
    job.accept(with_gutters(1))
    expect job.row(scaffolding).form.unit_price == 2500
  })
}

test "more time is counted from now, has to pass the present deadline, and can be repeated" {
  play(() => {
    job = for_ten_days()
    wait_for_day(job, 3)
    expect refusal(job, 1, 5) == "That's no later than its present deadline."
    job.give_more_time(1, 8)
    expect last_day(job) == 11
    wait_for_day(job, 4)
    job.give_more_time(1, 365)
    expect last_day(job) == 369
    expect refusal(job, 1, 364) == "That's no later than its present deadline."
  })
}

test "a replaced version keeps the time that it was given, and the next has only its own" {
  play(() => {
    job = for_ten_days()
    wait_for_day(job, 3)
    job.give_more_time(1, 14)
    wait_for_day(job, 4)
    job.issue(days: 5)
    versions = [1, 2].map(number => job.customer.send(Server.proposals.version(job.id, number)))
    day_zero = versions[0].issued_at
    expect versions.map(it => (it.standing, (it.expires_at - day_zero).ms() / 24h.ms()))
      == [(:replaced, 17), (:open, 9)]
  })
}

test "a declined version is still declined, and can be accepted or withdrawn" {
  play(() => {
    job = for_ten_days()
    job.decline(1)
    wait_for_day(job, 12)
    expect job.shown().status is :expired
    job.give_more_time(1, 7)
    expect job.shown().status is :declined and last_day(job) == 19
    wait(167h)
    ending = each(Standing.accepted, :withdrawn, :expired)
    job.bring_latest_to(ending)
    expect job.shown().latest.standing == ending
  })
}

test "an expired revision waits again, and changes nothing that's owed until it's accepted" {
  play(() => {
    job = upgraded()
    job.pay(5000)
    job.mark(roof)
    job.issue_the_rot()
    wait_for_day(job, 2)
    expect job.shown().status is :revision_expired
    job.give_more_time(2, 7)
    expect job.shown().status is :revised and job.dues() == (5000, 14955.50, 1651.83)
    job.accept(with_upgrades(2, 20572.94))
    expect job.dues() == (5000, 15572.94, 1857.65)
  })
}

test "more time moves nothing in the book or the customer's list" {
  play(() => {
    job = for_ten_days()
    wait(1h)
    garage = job.another("Garage")
    garage.issue()
    (entries, listed) =
      (job.roofer.send(Server.book.list()), job.customer.send(Server.proposals.mine()))
    job.give_more_time(1, 60)
    expect job.roofer.send(Server.book.list()) == entries
    expect job.customer.send(Server.proposals.mine()) == listed
  })
}

// ## Refusals

test "no more time is given on what's accepted, withdrawn, replaced or taken back" {
  play(() => {
    job = for_ten_days()
    (standing, why) = each(
      (Standing.accepted, "This version has already been accepted."),
      (Standing.withdrawn, "This version has been withdrawn."),
      (Standing.replaced, "A newer version has replaced this one. Please look at that first."),
      (Standing.taken_back, "This proposal has been taken back."),
    )

    job.bring_latest_to(standing)
    expect refusal(job, 1, 14) == why
    wait(24h * 12)
    expect refusal(job, 1, 14) == why
  })
}

test "any roofer gives more time, and a customer doesn't" {
  play(() => {
    (job, (sam, _)) = (for_ten_days(), invited("sam", :roofer))
    call = Server.office.give_more_time(job.id, 1, 14)
    expect job.customer.send(call) fails e and e.kind is :forbidden
    expect last_day(job) == 10
    sam.send(call)
    expect last_day(job) == 14
  })
}

test "no more time is given to a customer who is disabled" {
  play(() => {
    job = for_ten_days()
    job.roofer.send(Server.people.set_disabled(job.customer_id, true))
    expect refusal(job, 1, 14).contains("can't sign in")
  })
}

test "more time keeps an invitation from being withdrawn, and isn't given once it has been" {
  play(() => {
    job = issued_to_invitee()
    withdrawing = Server.people.withdraw(job.customer_id)
    wait(25h)
    job.give_more_time(1, 1)
    expect job.roofer.send(withdrawing) fails e and e.message.contains("still open")
    wait(25h)
    job.roofer.send(withdrawing)
    expect refusal(job, 1, 14).contains("can't sign in")
  })
}

test "a finished job gets no more time until it's reopened, and then can't be finished" {
  play(() => {
    job = upgraded()
    job.issue_the_rot()
    wait_for_day(job, 2)
    job.finish()
    expect refusal(job, 2, 7) == "This job is finished. Reopen it first."
    job.reopen()
    job.give_more_time(2, 7)
    expect job.finish() fails e and e.message == "Version 2 is still open. Withdraw it first."
  })
}

test "an expired revision gets no more time if it leaves out what has since been started" {
  play(() => {
    job = upgraded()
    job.cut_down([roof, standard, impact, chimney])
    job.issue(days: 1)
    wait_for_day(job, 2)
    job.mark(gutters)
    expect refusal(job, 2, 7)
      == "Version 2 couldn't be accepted now. “New gutters” has been started, so it can't be removed."
    job.unmark(gutters)
    job.give_more_time(2, 7)
    expect job.mark(gutters) fails e and e.message.starts_with("Version 2 is open")
  })
}

// ## At once

test "of two roofers who give more time at once, the later deadline stands" {
  play(() => {
    simulate(only: [], () => {
      (job, (sam, _)) = (for_ten_days(), invited("sam", :roofer))
      racers = [
        (copy job.roofer, Server.office.give_more_time(job.id, 1, 30)),
        (sam, Server.office.give_more_time(job.id, 1, 20)),
      ]

      won = tasks.map_index(2, i => racers[i].0.post_call(racers[i].1).status() == 200)
      expect won[0] and last_day(job) == 30
    })
  })
}

test "of more time and a finishing at once, just one goes through" {
  play(() => {
    simulate(only: [], () => {
      job = upgraded()
      job.issue_the_rot()
      wait(25h)
      calls = [Server.office.finish(job.id), Server.office.give_more_time(job.id, 2, 7)]
      won = tasks.map_index(2, i => job.roofer.post_call(calls[i]).status() == 200)
      expect won[0] != won[1]
      expect job.summary().status == if won[0] { :finished } else { :revised }
    })
  })
}

// ## On the page

fn open_dialog(office: BrowserTab) {
  office.click("More")
  office.click("Give more time")
}

fn give(office: BrowserTab, days: Str) {
  office.type("Days from now", days)
  office.click("Give the time")
}

test "a roofer gives 14 days, and both sides see the deadline and the history" with test_tabs {
  play(() => {
    job = for_ten_days()
    wait_for_day(job, 3)
    (office, tab) = (invited("sam", :roofer).0.open_tab("/office/{job.id}"), job.customer_tab())
    open_dialog(office)
    expect office.has_text(css("dialog"), "It's open until Mar 11, 2027, 9:00")
    expect office.value("Days from now") == "14"
    office.click("Give the time")
    expect office.count(css("dialog")) == 0
    wait(15s)
    for side in [office, tab] {
      expect side.has_text(css(".summary"), "Open until Mar 18, 2027, 9:00")
      expect side.texts(css(".milestone > span"))
        == ["rae issued version 1", "sam gave more time for version 1, until Mar 18, 2027, 9:00 AM"]
      expect side.texts(css(".milestone > small"))[1] == "Mar 4, 2027, 9:00 AM"
    }
  })
}

test "a customer's expired proposal can be signed once they're given more time" with test_tabs {
  play(() => {
    job = for_ten_days()
    is_declined = each(false, true)
    if is_declined { job.decline(1) }
    wait_for_day(job, 12)
    (office, tab) = (job.office_tab(), job.customer_tab())
    expect tab.texts(css("hgroup .badge")) == ["Expired"]
    open_dialog(office)
    expect office.has_text(css("dialog"), "It expired on Mar 11, 2027, 9:00")
    give(office, "7")
    wait(15s)
    for side in [office, tab] {
      expect side.texts(css("hgroup .badge"))
        == [if is_declined { "Declined" } else { "Awaiting answer" }]
      expect side.has_text(css("main"), "can still be accepted until Mar 20, 2027") == is_declined
    }

    tab.click("New gutters")
    sign(tab)
    expect total(tab) == "$17,135.50"
  })
}

test "the dialog says why days are refused, and a lost reply saves and mails once" with test_tabs {
  play(() => {
    job = for_ten_days()
    wait_for_day(job, 3)
    (office, saved, since) = (job.office_tab(), stored_rows("proposals"), checkpoint())
    open_dialog(office)
    for (days, why) in [
      ("0", "Choose from 1 to 365 days."),
      ("5", "That's no later than its present deadline."),
      ("366", "Choose from 1 to 365 days."),
    ] {
      give(office, days)
      expect office.has_text(css("dialog"), why)
    }

    wait(20s)
    expect stored_rows("proposals") == saved and since.outgoing_calls("MAIL").is_empty()
    office.set_network(:lost_reply(1))
    give(office, "8")
    wait(1m)
    expect office.count(css("dialog")) == 0 and office.count(css(".milestone")) == 2
    expect last_day(job) == 11 and since.outgoing_calls("MAIL").size == 1
  })
}

test "a dialog that opened with version 1 gives no time to version 2" with test_tabs {
  play(() => {
    job = for_ten_days()
    office = invited("sam", :roofer).0.open_tab("/office/{job.id}")
    open_dialog(office)
    job.issue(days: 5)
    wait(15s)
    office.click("Give the time")
    expect office.has_text(css("dialog"), "A newer version has replaced this one.")
    expect job.shown().latest.number == 2 and last_day(job) == 5

    office.click("Cancel")
    open_dialog(office)
    office.click("Give the time")
    expect last_day(job) == 14
  })
}

fn offers_more_time(job: Job) -> Bool {
  office = job.office_tab()
  office.click("More")
  is_offered = office.texts(css("main [role=menuitem]")).has("Give more time")
  office.close()
  is_offered
}

test "the menu offers more time only where it could be given" with test_tabs {
  play(() => {
    job = drafted()
    expect not offers_more_time(job)
    job.issue()
    job.withdraw(1)
    expect not offers_more_time(job)
    job.issue()
    job.accept(with_gutters(2))
    expect not offers_more_time(job)
    job.issue(days: 1)
    job.decline(3)
    expect offers_more_time(job)
    wait(25h)
    expect offers_more_time(job)
    job.finish()
    expect not offers_more_time(job)
  })
}

test "issuing an unchanged draft isn't suggested as the way to give more time" with test_tabs {
  play(() => {
    office = for_ten_days().office_tab()
    office.click("Issue revision")
    expect office.texts(css("dialog .alert"))
      == ["The draft hasn't changed. Issuing it again lets them choose afresh."]
  })
}

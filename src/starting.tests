// A roofer marks options as started, and the customer can no longer drop them.
import tasks
import test_tabs { BrowserTab, css }
import server/scenarios { stored_rows, wait }
import ./conversation
import ./estimate { chimney, gutters, impact, roof, standard }
import ./helpers { Job, issued, upgraded, with_upgrades }
import ./main { play }
import ./office
import ./page_helpers { sign }
import ./people { invited }
import ./proposal { Standing }
import ./proposals { Choice }

with scenarios

fn without_gutters() -> Choice {
  Choice { version: 2, chosen: [roof, impact], total: 18691.44 }
}

fn make_gutters_a_shingle(job: Job) {
  job.change_option(gutters, it => it.kind = :alternative("Shingles"))
}

test "only an option of the accepted choice is marked, and only by a roofer" {
  play(() => {
    job = issued()
    expect job.mark(roof) fails e and e.message == "This proposal hasn't been accepted."
    job.accept(with_upgrades(1))
    for option in [chimney, standard, 99] {
      expect job.mark(option) fails e and e.message.contains("isn't in the accepted choice")
    }

    job.mark(impact)
    for call in [
      Server.office.set_started(job.id, roof, true),
      Server.office.set_started(job.id, impact, false),
    ] {
      expect job.customer.send(call) fails e and e.kind is :forbidden
    }

    expect job.shown().started == [impact]
  })
}

test "the history says who marked and unmarked, and leaves out a press that changed nothing" {
  play(() => {
    (job, (sam, _)) = (upgraded(), invited("sam", :roofer))
    for _ in 0..2 { job.mark(gutters) }
    wait(1h)
    for _ in 0..2 { sam.send(Server.office.set_started(job.id, gutters, false)) }
    expect job.shown().started.is_empty()
    job.mark(gutters)
    history = job.customer.send(Server.conversation.timeline(job.id))
    expect history[2..].map(it => (copy it.who, copy it.event)) == [
      ("rae", :marked("New gutters")),
      ("sam", :unmarked("New gutters")),
      ("rae", :marked("New gutters")),
    ]
    expect 1h <= history[3].at - history[2].at < 61m and job.shown().started == [gutters]
  })
}

test "an acceptance has to have a started option, even on a version from before the mark" {
  play(() => {
    job = upgraded()
    is_marked_first = each(true, false)
    if is_marked_first { job.mark(impact) }
    job.issue_the_rot()
    if not is_marked_first { job.mark(impact) }
    cheaper = Choice { version: 2, chosen: [roof, standard], total: 15871.44 }
    expect job.accept(cheaper) fails e
      and e.message
        == "“Impact-resistant shingles” has been started, so it has to stay in your choice."
    job.accept(without_gutters())
    expect job.shown().agreements.map(it => it.total) == [19955.50, 18691.44]
    expect job.mark(gutters) fails e and e.message.contains("isn't in the accepted choice")
  })
}

test "a revision may change a started option, and a refusal gives its new name" {
  play(() => {
    job = upgraded()
    job.mark(gutters)
    job.change_option(gutters, it => it.name = "Copper gutters")
    job.change_work(12, it => it.unit_price = 20)
    job.issue_the_rot()
    expect job.accept(without_gutters()) fails e and e.message.starts_with("“Copper gutters”")
    job.accept(with_upgrades(2, 21531.44))
  })
}

test "a draft without a started option can't be issued until the mark is undone" {
  play(() => {
    job = upgraded()
    job.mark(gutters)
    job.cut_down([roof, standard, impact, chimney])
    why = "“New gutters” has been started, so it can't be removed."
    expect job.sheet().problems == [why]
    expect job.issue() fails e and e.message == why
    job.unmark(gutters)
    job.issue()
  })
}

test "a mark waits for a version that couldn't be accepted with it, and then stops that draft" {
  play(() => {
    job = upgraded()
    job.mark(gutters)
    make_gutters_a_shingle(job)
    job.issue(days: 1)
    ending = each(Standing.withdrawn, :declined, :expired)
    if ending is :declined { job.decline(2) }
    saved = stored_rows("proposals")
    expect job.mark(impact) fails e
      and e.message
        == "Version 2 is open, and couldn't be accepted with “Impact-resistant shingles” started. Withdraw it first."
    expect stored_rows("proposals") == saved
    job.mark(roof)

    if ending is :expired { wait(24h) } else { job.withdraw(2) }
    job.mark(impact)
    expect job.issue() fails e
      and e.message
        == "“Impact-resistant shingles” and “New gutters” have both been started, so they can't both be alternatives for “Shingles”."
  })
}

test "an option that an open version removes can't be marked" {
  play(() => {
    job = upgraded()
    job.cut_down([roof, standard, impact, chimney])
    job.issue()
    expect job.mark(gutters) fails e and e.message.starts_with("Version 2 is open")
  })
}

test "of a mark and an acceptance without that option at once, just one goes through" {
  play(() => {
    simulate(only: [], () => {
      job = upgraded()
      job.issue_the_rot()
      racers = [
        (copy job.customer, job.accepting(without_gutters())),
        (copy job.roofer, Server.office.set_started(job.id, gutters, true)),
      ]

      won = tasks.map_index(2, i => racers[i].0.post_call(racers[i].1).status() == 200)
      shown = job.shown()
      expect won[0] != won[1]
      expect (shown.agreements.size, shown.started.size) == if won[0] { (2, 0) } else { (1, 1) }
    })
  })
}

// ## On the page

fn new_price(tab: BrowserTab) -> List<Text> { tab.texts(css("[aria-label='New price']")) }

test "a roofer marks an option and undoes that, and the customer sees both" with test_tabs {
  play(() => {
    job = upgraded()
    (office, tab) = (job.office_tab(), job.customer_tab())
    expect office.texts(css(".progress .titled"))
      == ["Roof replacement", "Impact-resistant shingles", "New gutters"]
    office.click("Mark as started: New gutters")
    wait(15s)
    expect tab.texts(css(".chosen-options span:has(.started)")) == ["New gutters Started"]
    expect tab.count(css(".progress")) == 0
    office.click("Undo the start of New gutters")
    wait(15s)
    expect tab.count(css(".started")) == 0
    expect tab.texts(css(".milestone > span"))[2..]
      == ["rae marked “New gutters” as started", "rae marked “New gutters” as not started"]
  })
}

test "a started option is ticked, locked and labeled, and the rest can be changed" with test_tabs {
  play(() => {
    job = upgraded()
    job.mark(impact)
    job.issue_the_rot()
    tab = job.customer_tab()
    expect tab.texts(css(".option strong:has(.started)")) == ["Impact-resistant shingles Started"]
    expect tab.is_checked(css("input[aria-label='Impact-resistant shingles']"))
    expect tab.count(css("input[type=radio]:disabled")) == 2 and new_price(tab) == ["$20,572.94"]
    tab.click("New gutters")
    sign(tab)
    expect job.shown().agreements.last()?.total == 18691.44
  })
}

test "a mark takes the place of an alternative that the customer had picked" with test_tabs {
  play(() => {
    job = upgraded()
    job.issue_the_rot()
    tab = job.customer_tab()
    tab.click("Architectural shingles")
    expect new_price(tab) == ["$17,752.94"]
    job.mark(impact)
    wait(15s)
    expect tab.is_checked(css("input[aria-label='Impact-resistant shingles']"))
    expect not tab.is_checked("Architectural shingles") and new_price(tab) == ["$20,572.94"]
  })
}

test "a started option that's now an alternative stays, in place of the one before it"
    with test_tabs {
  play(() => {
    job = upgraded()
    job.mark(gutters)
    make_gutters_a_shingle(job)
    office = job.office_tab()
    office.click("Preview")
    expect new_price(office) == ["$8,855.50"]
    office.click("Issue revision")
    expect office.is_visible("Their price would go from $19,955.50 to $8,855.50, if they accept.")
    office.click("Issue it")

    tab = job.customer_tab()
    expect tab.texts(css(".option.chosen strong")) == ["Roof replacement", "New gutters Started"]
    expect tab.is_visible("No longer in your choice: Impact-resistant shingles.")
    expect tab.texts(css(".ledger dd")) == ["$19,955.50", "−$11,100.00"]
    expect new_price(tab) == ["$8,855.50"]
  })
}

test "a mark doesn't change what's in the signing dialog, and signing that is refused"
    with test_tabs {
  play(() => {
    job = upgraded()
    job.issue_the_rot()
    tab = job.customer_tab()
    tab.click("New gutters")
    tab.click("Review and accept")
    tab.type("Type your name to sign", "Ann Lee")
    job.mark(gutters)
    saved = stored_rows("proposals")
    wait(each(0s, 15s))
    expect tab.is_visible("Accept version 2 for $18,691.44")
    tab.click("Accept and sign")
    expect tab.has_text(css("dialog"), "“New gutters” has been started")
    expect stored_rows("proposals") == saved

    tab.click("Cancel")
    wait(15s)
    gutters_box = css("input[aria-label='New gutters']")
    expect tab.is_checked(gutters_box) and tab.is_disabled(gutters_box)
    sign(tab)
    expect job.shown().agreements.last()?.total == 20572.94
  })
}

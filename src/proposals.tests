import calls { Edit, Seen }
import tasks
import test_tabs { BrowserTab, css }
import server/scenarios { anonymous, kill, start, wait }
import ./drafting
import ./estimate { dumpster, gutters, impact, roof, scaffolding, standard, tear_off }
import ./helpers { accepted, drafted, issued, revised, rotten_boards, with_gutters }
import ./main { play }
import ./office
import ./people { invited }
import ./book

with scenarios

test "a customer sees nothing until it's issued, and then no later draft" {
  play(() => {
    job = drafted()
    expect job.ann.send(Server.proposals.mine()).is_empty()
    expect job.ann.send(Server.proposals.one(job.id)) fails e and e.kind is :not_found
    job.issue()
    first = job.shown()
    job.change_work(scaffolding, it => it.unit_price = 9999)
    expect job.shown() == first and job.ann.send(Server.proposals.mine()).size == 1
  })
}

test "an accepted price stands through a revision that's declined, withdrawn or expires" {
  play(() => {
    job = revised()
    match each(Standing.open, :declined, :withdrawn, :expired) {
      :declined => job.ann.send(Server.proposals.decline(job.id, 2))
      :withdrawn => job.rae.send(Server.office.withdraw(job.id, 2))
      :expired => wait(25h)
      else => {}
    }

    expect job.shown().agreements.map(it => (it.version, it.total)) == [(1, 17135.50)]
    expect job.ann.send(Server.proposals.mine())[0].price == 17135.50
  })
}

test "accepting a revision replaces the price, and keeps the record of the first" {
  play(() => {
    job = revised()
    job.ann.send(job.accepting(with_gutters(2, 17952.94)))
    expect job.shown().agreements.map(it => (it.version, it.total))
      == [(1, 17135.50), (2, 17952.94)]
    expect job.summary().accepted_cost == 11235.60
  })
}

test "an outdated version is refused, with the reason" {
  play(() => {
    job = issued()
    job.issue(days: 1)
    expect job.ann.send(job.accepting(with_gutters(1))) fails e
      and e.message.contains("newer version")
    wait(24h)
    expect job.ann.send(job.accepting(with_gutters(2))) fails e
      and e.message.contains("has expired")
    job.issue()
    job.rae.send(Server.office.withdraw(job.id, 3))
    expect job.ann.send(job.accepting(with_gutters(3))) fails e and e.message.contains("withdrawn")
    expect job.shown().agreements.is_empty()
  })
}

test "a customer can't name their own price, or take both kinds of shingle" {
  play(() => {
    job = issued()
    both = Choice { version: 1, chosen: [roof, standard, impact, gutters], total: 28235.50 }
    expect job.ann.send(job.accepting(both)) fails e and e.kind is :invalid
    expect job.ann.send(job.accepting(with_gutters(1, 17135.49))) fails e
      and e.message.contains("isn't the price")
  })
}

test "nobody else can accept or decline, and a stranger can't tell that it exists" {
  play(() => {
    (job, (bo, _)) = (issued(), invited("bo"))
    for answer in [job.accepting(with_gutters(1)), Server.proposals.decline(job.id, 1)] {
      expect job.rae.send(answer) fails e
        and e.message == "Only the customer can answer a proposal."
      expect bo.send(answer) fails e and e.kind is :not_found
      expect anonymous().send(answer) fails e and e.kind is :signed_out
    }

    expect bo.send(Server.proposals.version(job.id, 1)) fails e and e.kind is :not_found
    expect job.ann.send(Server.office.withdraw(job.id, 1)) fails e and e.kind is :forbidden
  })
}

test "of an acceptance, a second one and a new version at once, just one goes through" {
  play(() => {
    simulate(only: [], () => {
      job = issued()
      job.rae.send(Server.drafting.add_work(job.id, rotten_boards()))
      bare = Choice { version: 1, chosen: [roof, standard], total: 15254 }
      racers = [
        (copy job.ann, job.accepting(with_gutters(1))),
        (copy job.ann, job.accepting(bare)),
        (copy job.rae, Server.office.issue(Seen.of(job.summary().basis), "", 30)),
      ]

      replies = tasks.map_index(3, i => racers[i].0.post_call(racers[i].1))
      expect replies.count(it => it.status() == 200) == 1
      expect job.shown().agreements.size + job.shown().latest.number == 2
    })
  })
}

test "an acceptance is saved once, through crashes, lost replies and a restart" {
  play(() => {
    job = issued()
    same_call = job.ann.with_header("idempotency-key", "acceptance")
    _ = simulate(() => same_call.post_call(job.accepting(with_gutters(1))))
    same_call.send(job.accepting(with_gutters(1)))
    kill()
    start([])
    expect job.shown().agreements.map(it => it.total) == [17135.50]
  })
}

test "a draft isn't issued with a problem, or if it has changed since the roofer looked" {
  play(() => {
    job = drafted()
    seen = Seen.of(job.summary().basis)
    job.change_work(scaffolding, it => it.needed_by = [])
    expect job.rae.send(Server.office.issue(seen, "", 30)) fails e and e.code == "changed_elsewhere"
    expect job.issue() fails e and e.message == "No option needs “Scaffolding”."
  })
}

test "a proposal isn't issued to someone who can't sign in" {
  play(() => {
    job = drafted()
    job.rae.send(Server.people.set_disabled(job.ann_id, true))
    expect job.issue() fails e and e.message.contains("can't sign in")
  })
}

test "only a proposal that was never issued can be deleted" {
  play(() => {
    job = accepted()
    expect job.rae.send(Server.office.delete(Seen.of(job.summary().basis))) fails e
      and e.message.contains("has been issued")
    spare = job.rae.send(Server.book.start(:copy_of(job.id), job.ann_id, "Garage", ""))
    job.rae.send(Server.office.delete(Seen.of(job.rae.send(Server.office.summary(spare)).basis)))
    expect job.rae.send(Server.book.list()).map(it => copy it.id) == [copy job.id]
  })
}

test "a draft goes back to an earlier version, and new work still gets a new id" {
  play(() => {
    job = revised()
    job.rae.send(Server.office.restore(Seen.of(job.summary().basis), 1))
    expect job.sheet().offer == job.shown().agreements[0].offer
    job.rae.send(Server.drafting.add_work(job.id, rotten_boards()))
    expect job.sheet().work.last()?.id == 15
  })
}

test "a corrected cost counts toward the profit, with no revision" {
  play(() => {
    job = accepted()
    job.change_work(scaffolding, it => it.unit_cost = 1250)
    expect job.summary().accepted_cost == 10997.60 and not job.summary().has_changes
  })
}

// ## Through the page

fn sign(tab: BrowserTab, button: Str = "Review and accept") {
  tab.click(button)
  tab.type("Type your name to sign", "Ann Lee")
  tab.click("Accept and sign")
}

fn total(tab: BrowserTab) -> Text { tab.texts(css(".total .number")).join(" ") }

test "a customer ticks options, pays for the scaffolding once, and accepts" with test_tabs {
  play(() => {
    tab = issued().ann.open_tab("/")
    tab.click("New roof")
    expect total(tab) == "$15,254.00" and tab.count(css(".bill .sharing")) == 0
    expect tab.texts(css(".option .price"))
      == ["$6,974.00", "+$8,280.00", "+$11,100.00", "+$1,881.50", "+$1,140.00"]

    for option in ["New gutters", "Chimney repair", "Impact-resistant shingles"] {
      tab.click(option)
    }

    expect total(tab) == "$21,095.50" and not tab.is_checked("Architectural shingles")
    expect tab.texts(css(".bill .sharing"))
      == ["Shared by 3 options, charged once", "Shared by 2 options, charged once"]
    expect tab.texts(css(".option .sharing")).map(it => Text(it.cut(' ').0))
      == ["$2,450.00", "$1,800.00"]
    expect tab.is_visible("Doing these together saves you $4,250.00.")

    tab.click("Chimney repair")
    amounts: List<Text> = [
      "$1,800.00", "$650.00", "$2,640.00", "$1,884.00", "$11,100.00", "$1,881.50",
    ]
    expect tab.texts(css(".bill .number")) == amounts and tab.is_visible("142 ft × $13.25")
    sign(tab)
    expect total(tab) == "$19,955.50" and tab.texts(css(".bill .number")) == amounts
    expect tab.texts(css(".signature")) == ["Ann Lee"]
    tab.visit("/")
    expect total(tab) == "$19,955.50" and tab.is_visible("Accepted")
  })
}

test "on a phone, the total follows the customer down the page" with test_tabs {
  play(() => {
    tab = issued().customer_tab()
    tab.resize(390, 800)
    expect tab.texts(css(".running-total .number")) == ["$15,254.00"]
    tab.click("Chimney repair")
    expect tab.texts(css(".running-total .number")) == ["$16,394.00"]
    expect not tab.overflows_horizontally(css("main"))
  })
}

test "a customer declines, and then thinks again" with test_tabs {
  play(() => {
    job = issued()
    tab = job.customer_tab()
    tab.click("Decline")
    tab.click("Yes, decline")
    expect job.summary().status is :declined and tab.has_text(css(".alert"), "was declined")
    sign(tab)
    expect job.summary().status is :accepted
  })
}

test "a signature that arrives after a new version is refused, and they're told" with test_tabs {
  play(() => {
    job = issued()
    tab = job.customer_tab()
    job.change_work(scaffolding, it => it.unit_price = 2000)
    tab.set_network(:late_request(5s))
    sign(tab)
    job.issue()
    wait(30s)
    expect job.shown().agreements.is_empty() and total(tab) == "$15,454.00"
    expect tab.has_text(css("body"), "A newer version has replaced this one.")
  })
}

test "a new version closes the signing dialog, and doesn't change the price in it" with test_tabs {
  play(() => {
    job = issued()
    tab = job.customer_tab()
    tab.click("Review and accept")
    expect tab.is_visible("Accept version 1 for $15,254.00")
    expect tab.texts(css("dialog li")) == ["Roof replacement", "Architectural shingles"]
    job.change_work(scaffolding, it => it.unit_price = 2000)
    job.issue()
    wait(15s)
    expect not tab.is_visible("Accept and sign")
      and tab.has_text(css(".alert"), "Version 2 replaces")
  })
}

test "a signature counts once, whatever the network does" with test_tabs {
  play(() => {
    job = issued()
    tab = job.customer_tab()
    tab.set_network(
      each(:lost_request(1), :lost_reply(1), :repeat(5s)),
      only: "/_calls/proposals/accept",
    )
    sign(tab)
    wait(45s)
    expect job.shown().agreements.size == 1 and tab.is_visible("The work that's agreed")
  })
}

test "an expired proposal says so, and has no button to accept it" with test_tabs {
  play(() => {
    job = drafted()
    job.issue(days: 1)
    wait(25h)
    tab = job.customer_tab()
    expect tab.has_text(css(".alert"), "Version 1 expired on Mar 2, 2027")
    expect not tab.is_visible("Review and accept")
  })
}

fn changes(tab: BrowserTab, label: Str, cells: Str) -> List<Text> {
  tab.texts(css(".changes[aria-label='{label}'] {cells}"))
}

test "a revision shows each line that changes, and they add up" with test_tabs {
  play(() => {
    job = revised()
    job.change_work(tear_off, it => {
      it.quantity = 23.33
      it.name = "Strip the roof"
    })

    job.rae.send(Server.drafting.remove_work(job.id, Seen.of(job.row(dumpster))))
    job.issue()
    tab = job.customer_tab()
    label = "What the revision changes"
    expect changes(tab, label, "tbody .numeric").chunks(3).map(it => it.join(" ")) == [
      "$1,800.00 $2,000.00 +$200.00",
      "$2,640.00 $2,566.30 −$73.70",
      "– $617.44 +$617.44",
      "$650.00 – −$650.00",
    ]
    expect changes(tab, label, ".badge") == ["Changed", "Changed", "Added", "Removed"]
    expect tab.is_visible("24 squares × $110.00 → 23.33 squares × $110.00")
    expect tab.is_visible("Was called “Tear off old shingles”")
    expect changes(tab, label, ".net .number") == ["+$93.74"]
    expect tab.texts(css(".ledger dd")) == ["$17,135.50", "+$93.74"]
    expect tab.texts(css(".summary .total .number")) == ["$17,229.24"]
  })
}

test "a customer's new choices are shown apart from the revision, and accepted with it"
    with test_tabs {
  play(() => {
    job = revised()
    tab = job.customer_tab()
    tab.click("New gutters")
    tab.click("Chimney repair")
    expect changes(tab, "What your new choices change", "tbody strong")
      == ["+$1,140.00", "−$1,881.50"]
    expect tab.texts(css(".ledger dd")) == ["$17,135.50", "+$817.44", "−$741.50"]
    expect tab.is_visible("Your price stays $17,135.50 unless you accept this.")
    tab.click("Every line of the new price")
    expect tab.texts(css(".summary .bill .number"))
      == ["$2,000.00", "$650.00", "$2,640.00", "$1,884.00", "$8,280.00", "$1,140.00", "$617.44"]
    tab.click("Review and accept")
    expect tab.has_text(css("dialog"), "the $17,135.50 that you accepted, a difference of +$75.94.")
    tab.type("Type your name to sign", "Ann Lee")
    tab.click("Accept and sign")
    expect total(tab) == "$17,211.44"
    tab.click("Version 2 took the price from $17,135.50 to $17,211.44 on Mar 1, 2027")
    expect changes(tab, "What version 2 changed", ".net .number") == ["+$75.94"]
  })
}

test "a revision says when it drops a chosen option, or changes the terms" with test_tabs {
  play(() => {
    job = accepted()
    sheet = job.sheet()
    job.rae.send(Server.drafting.remove_option(job.id, Seen.of(sheet.options[3])))
    job.rae.send(Server.drafting.remove_work(job.id, Seen.of(job.sheet().work[6])))
    new_terms = drafting.Wording { ..sheet.wording, title: "Other", terms: "Pay in advance." }
    _ = job.rae.send(Server.drafting.reword(job.id, Edit.of(sheet.wording, new_terms)))
    job.issue()
    tab = job.customer_tab()
    expect tab.is_visible("No longer in your choice: New gutters.")
    expect tab.texts(css(".rewording > h3")) == ["Title Reworded", "Terms Reworded"]
    expect tab.texts(css("h1")) == ["New roof"]
    expect tab.texts(css(".ledger dd")) == ["$17,135.50", "−$1,881.50"]
  })
}

test "a customer keeps their accepted price" with test_tabs {
  play(() => {
    tab = revised().customer_tab()
    tab.click("Keep my accepted price")
    tab.click("Yes, decline")
    expect tab.is_visible("Revision declined") and tab.is_visible("The work that's agreed")
    expect tab.texts(css("article .total .number")) == ["$17,135.50"]
  })
}

test "a long revision can be read to its last line" with test_tabs {
  play(() => {
    job = accepted()
    for number in 1..=60 {
      job.rae.send(Server.drafting.add_work(job.id, drafting.WorkForm {
        ..rotten_boards(),
        name: "Board {number}",
      }))
    }

    job.issue()
    tab = job.customer_tab()
    tab.hover(css(".net"))
    expect tab.has_text(css(".changes"), "Board 60")
      and tab.texts(css(".net .number")) == ["+$37,046.40"]
  })
}

// A roofer takes back a proposal that went to the wrong customer.
import tasks
import test_tabs { css }
import server/scenarios { TestClient, kill, start, stored_rows, wait }
import ./account { signed_in }
import ./book
import ./conversation
import ./helpers { Job, drafted, issued, job_for, photo, revised, with_gutters }
import ./main { play }
import ./office
import ./people { invited }
import ./proposal { Standing }
import ./proposals

with scenarios

// Ann's roof has been issued to Bo. Rae has written with a photo, and he has replied.
fn misaddressed() -> Job {
  job = job_for(invited("rae", :roofer).0, invited("bo"), title: "Ann's roof")
  job.issue(days: 1)
  job.roofer.send(Server.conversation.write(job.id, "Here's the rot", photo()))
  job.customer.send(Server.conversation.write(job.id, "That isn't my house", none))
  job
}

test "any roofer takes back a proposal that's open, declined, withdrawn or expired" {
  play(() => {
    (job, (sam, _)) = (misaddressed(), invited("sam", :roofer))
    job.bring_latest_to(each(Standing.open, :declined, :withdrawn, :expired))
    history = job.roofer.send(Server.conversation.timeline(job.id))
    wait(1m)
    sam.send(Server.office.take_back(job.id))
    expect job.roofer.send(Server.book.list()).map(it => (it.status, it.needs_reply))
      == [(:taken_back, false)]

    kept = job.roofer.send(Server.conversation.timeline(job.id))
    expect kept[..history.size] == history and job.roofer.get("/photos/{job.id}/0").status() == 200
    expect kept[history.size..].map(it => (copy it.who, copy it.event)) == [("sam", :taken_back)]
  })
}

test "no roofer issues, withdraws or writes on a proposal that's been taken back" {
  play(() => {
    job = misaddressed()
    job.take_back()
    expect job.issue() fails e and e.message == "This proposal has been taken back."
    for call in [
      job.withdrawing(1),
      Server.office.take_back(job.id),
      Server.conversation.write(job.id, "Sorry", none),
    ] {
      expect job.roofer.send(call) fails e and e.message == "This proposal has been taken back."
    }
  })
}

test "an accepted proposal isn't taken back, even once its revision has been withdrawn" {
  play(() => {
    job = revised()
    job.withdraw(2)
    expect job.take_back() fails e
      and e.message == "The customer has accepted version 1, so this can't be taken back."
    expect job.customer.send(Server.proposals.mine()).map(it => it.price) == [17135.50]
  })
}

test "a draft isn't taken back, and a customer takes nothing back" {
  play(() => {
    job = drafted()
    expect job.take_back() fails e and e.message.contains("hasn't been issued")
    job.issue()
    expect job.customer.send(Server.office.take_back(job.id)) fails e and e.kind is :forbidden
  })
}

test "of an acceptance and a taking back at once, just one goes through" {
  play(() => {
    simulate(only: [], () => {
      job = issued()
      racers = [
        (copy job.customer, job.accepting(with_gutters(1))),
        (copy job.roofer, Server.office.take_back(job.id)),
      ]

      won = tasks.map_index(2, i => racers[i].0.post_call(racers[i].1).status() == 200)
      expect won[0] != won[1]
      expect job.summary().status == if won[0] { :accepted } else { :taken_back }
    })
  })
}

// ## What the customer gets

// The reply to each thing that a customer can ask or do about a proposal.
fn replies(customer: TestClient, id: Str) -> List<(Int, Text)> {
  [
    customer.post_call(Server.proposals.one(id)),
    customer.post_call(Server.proposals.version(id, 1)),
    customer.post_call(Server.conversation.timeline(id)),
    customer.get("/photos/{id}/0"),
    customer.post_call(Server.proposals.accept(id, with_gutters(1), "Bo")),
    customer.post_call(Server.proposals.decline(id, 1)),
    customer.post_call(Server.conversation.write(id, "Hello?", photo())),
    customer.post_call(Server.conversation.write(id, "", none)),
  ].map(it => (it.status(), copy it.body))
}

test "to its customer, a proposal that's been taken back is like one that never existed" {
  play(() => {
    job = misaddressed()
    if each(false, true) { job.decline(1) }
    job.take_back()
    for _ in 0..2 {
      expect job.customer.send(Server.proposals.mine()).is_empty()
      expect replies(job.customer, job.id) == replies(job.customer, "0".repeat(24))
      kill()
      start([])
    }
  })
}

test "a customer who is made a roofer can't answer a proposal that was taken back from them" {
  play(() => {
    job = misaddressed()
    job.take_back()
    signed_in("owner").send(Server.people.set_role(job.customer_id, :roofer))
    expect job.customer.send(Server.proposals.mine()).is_empty()
    for answer in [job.accepting(with_gutters(1)), job.declining(1)] {
      expect job.customer.send(answer) fails e and e.message == "This proposal has been taken back."
    }
  })
}

// ## On the page

test "a roofer is asked before taking a proposal back, and then sees its whole record"
    with test_tabs {
  play(() => {
    job = misaddressed()
    (tab, bos_tab) = (job.office_tab(), job.customer_tab())
    tab.click("More")
    tab.click("Take back this proposal")
    expect tab.is_visible("Take this proposal back from bo?") and job.summary().status is :waiting
    tab.click("Take it back")
    expect tab.texts(css("hgroup .badge")) == ["Taken back"]
    expect tab.texts(css(".milestone > span"))
      == ["rae issued version 1", "rae took this proposal back"]
    expect tab.texts(css(".milestone > small"))[1].starts_with("Mar 1, 2027")
    expect tab.texts(css(".bubble p")) == ["Here's the rot", "That isn't my house"]
    expect tab.count(css(".bubble img")) == 1
    expect not tab.is_visible("Issue revision") and not tab.is_visible("Send")
    tab.click("More")
    expect tab.texts(css("main [role=menuitem]"))
      == ["Copy for another job", "Reset the draft to version 1"]

    tab.visit("/")
    expect tab.texts(css("tbody .badge")) == ["Taken back"] and not tab.is_visible("Needs a reply")
    wait(15s)
    expect bos_tab.texts(css("h1")) == ["There's no such proposal."]
  })
}

test "a signature that arrives after it's taken back saves nothing, and a copy goes to Ann"
    with test_tabs {
  play(() => {
    job = misaddressed()
    tab = job.customer_tab()
    tab.click("New gutters")
    tab.click("Review and accept")
    expect tab.is_visible("Accept version 1 for $17,135.50")
    tab.type("Type your name to sign", "Bo")
    tab.set_network(:late_request(5s))
    tab.click("Accept and sign")
    job.take_back()
    saved = stored_rows("proposals")
    wait(30s)
    expect tab.texts(css("h1")) == ["There's no such proposal."]
    expect saved.size == 1 and stored_rows("proposals") == saved

    anns = job_for(job.roofer, invited("ann"), title: "Ann's roof", source: :copy_of(job.id))
    anns.issue()
    anns.accept(with_gutters(1))
    expect anns.customer.send(Server.proposals.mine()).map(it => it.price) == [17135.50]
    expect job.customer.send(Server.proposals.mine()).is_empty()
  })
}

test "a roofer is told why, if the customer accepts while they're being asked" with test_tabs {
  play(() => {
    job = issued()
    tab = job.office_tab()
    tab.click("More")
    tab.click("Take back this proposal")
    job.accept(with_gutters(1))
    wait(15s)
    tab.click("Take it back")
    expect tab.has_text(css("body"), "has accepted version 1") and job.summary().status is :accepted
  })
}

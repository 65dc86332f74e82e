import server/scenarios { Checkpoint, checkpoint, last_as_reply, set_peer, wait }
import ./account { signed_in }
import ./conversation
import ./estimate { roof }
import ./helpers { Job, drafted, issued, with_gutters }
import ./main { play }
import ./office
import ./payments
import ./people { invited }

with scenarios

fn mails_to(name: Str, since: Checkpoint) -> Int {
  wait(20s)
  since.outgoing_calls("MAIL {name}@example.com").size
}

test "a customer is mailed a link to what's issued to them" {
  play(() => {
    (job, _) = (drafted(), invited("bo"))
    since = checkpoint()
    job.issue()
    expect mails_to("ann", since) == 1 and since.outgoing_calls("MAIL").size == 1
    expect last_as_reply(since.outgoing_calls("MAIL")).body
      .contains("https://app.example/proposals/{job.id}")
  })
}

test "an acceptance is mailed to every roofer, but not to one who has left" {
  play(() => {
    (job, (_, sam_id)) = (issued(), invited("sam", :roofer))
    signed_in("owner").send(Server.people.set_disabled(sam_id, true))
    wait(20s)
    since = checkpoint()
    job.accept(with_gutters(1))
    expect ["owner", "rae", "sam", "ann"].map(name => mails_to(name, since)) == [1, 1, 0, 0]
  })
}

test "waiting mail for the roofers isn't sent to one who has since been made a customer" {
  play(() => {
    (job, (_, sam_id)) = (issued(), invited("sam", :roofer))
    wait(20s)
    set_peer("smtp", :down)
    job.accept(with_gutters(1))
    wait(1m)
    signed_in("owner").send(Server.people.set_role(sam_id, :customer))

    since = checkpoint()
    set_peer("smtp", :ok)
    wait(1h)
    expect ["owner", "rae", "sam", "ann"].map(name => mails_to(name, since)) == [1, 1, 0, 0]
  })
}

test "a run of messages is one mail, and one that comes later is another" {
  play(() => {
    (job, since) = (issued(), checkpoint())
    for text in ["Hello", "One more thing"] {
      job.customer.send(Server.conversation.write(job.id, text, none))
    }

    expect mails_to("rae", since) == 1
    wait(1h)
    job.customer.send(Server.conversation.write(job.id, "Anyone there?", none))
    expect mails_to("rae", since) == 2
  })
}

test "a decline is mailed to the roofers once, and a withdrawal to the customer" {
  play(() => {
    job = issued()
    wait(20s)
    since = checkpoint()
    for _ in 0..2 { job.decline(1) }
    expect ["rae", "ann"].map(name => mails_to(name, since)) == [1, 0]
    job.withdraw(1)
    expect ["rae", "ann"].map(name => mails_to(name, since)) == [1, 1]
  })
}

test "a run of messages ends after 15 minutes, or when the other side writes" {
  play(() => {
    job = issued()
    wait(20s)
    since = checkpoint()
    for pause in [14m, 15m, 0m] {
      job.customer.send(Server.conversation.write(job.id, "Hello", none))
      wait(pause)
    }

    job.roofer.send(Server.conversation.write(job.id, "Good morning", none))
    expect ["rae", "ann"].map(name => mails_to(name, since)) == [2, 1]
  })
}

test "taking a proposal back mails nobody" {
  play(() => {
    job = issued()
    wait(20s)
    since = checkpoint()
    job.take_back()
    wait(1h)
    expect since.outgoing_calls("MAIL").is_empty()
  })
}

test "waiting mail isn't sent to a customer once its proposal is taken back, and the rest is" {
  play(() => {
    job = drafted()
    garage = job.another("Garage")
    set_peer("smtp", :down)
    job.issue()
    garage.issue()
    job.customer.send(Server.conversation.write(job.id, "That isn't my house", none))
    wait(1m)
    job.take_back()

    since = checkpoint()
    set_peer("smtp", :ok)
    wait(1h)
    expect ["rae", "ann"].map(name => mails_to(name, since)) == [1, 1]
    expect last_as_reply(since.outgoing_calls("MAIL ann@example.com")).contains("Garage")
  })
}

test "the customer is mailed about entries, voidings and finishing, with no amount, note or reason" {
  play(() => {
    job = helpers.upgraded()
    if each(false, true) {
      signed_in("owner").send(Server.people.set_role(job.customer_id, :roofer))
    }

    roofer = if job.customer.send(Server.account.is_roofer()) { job.customer } else { job.roofer }
    for (call, subject) in [
      (
        job.recording(:payment, 5000, note: "Check 1041"),
        "A payment has been recorded on your job",
      ),
      (job.recording(:refund, 2000), "A refund has been recorded on your job"),
      (
        Server.payments.void(job.id, 1, "Twice"),
        "A payment or a refund on your job has been voided",
      ),
      (Server.office.finish(job.id), "Your job is finished"),
    ] {
      wait(20s)
      since = checkpoint()
      roofer.send(call)
      expect mails_to("ann", since) == 1 and since.outgoing_calls("MAIL").size == 1
      expect last_as_reply(since.outgoing_calls("MAIL")).body
        == "{subject}: New roof\n\nhttps://app.example/proposals/{job.id}\n"
    }
  })
}

test "the customer is mailed once that they have more time, with no amount" {
  play(() => {
    job = issued()
    if each(false, true) {
      signed_in("owner").send(Server.people.set_role(job.customer_id, :roofer))
    }

    roofer = if job.customer.send(Server.account.is_roofer()) { job.customer } else { job.roofer }
    wait(20s)
    since = checkpoint()
    roofer.send(Server.office.give_more_time(job.id, 1, 31))
    expect mails_to("ann", since) == 1 and since.outgoing_calls("MAIL").size == 1
    expect last_as_reply(since.outgoing_calls("MAIL")).body
      == "You have more time to answer your proposal: New roof\n\nhttps://app.example/proposals/{job.id}\n"
  })
}

test "marking, unmarking and reopening mail nobody" {
  play(() => {
    job = helpers.upgraded()
    job.finish()
    wait(20s)
    since = checkpoint()
    job.reopen()
    job.mark(roof)
    job.unmark(roof)
    wait(1h)
    expect since.outgoing_calls("MAIL").is_empty()
  })
}

// Ann has accepted, and has then been made a roofer. The mail about that has all gone.
fn own_job() -> Job {
  job = helpers.accepted()
  signed_in("owner").send(Server.people.set_role(job.customer_id, :roofer))
  wait(20s)
  Job { ..job, roofer: job.customer }
}

test "a roofer who revises her own job is the only one mailed, until she accepts" {
  play(() => {
    (job, since) = (own_job(), checkpoint())
    job.issue()
    job.customer.send(job.withdrawing(2))
    expect ["ann", "owner", "rae"].map(name => mails_to(name, since)) == [2, 0, 0]

    job.issue()
    wait(20s)
    issued_again = checkpoint()
    job.accept(with_gutters(3))
    expect ["ann", "owner", "rae"].map(name => mails_to(name, issued_again)) == [1, 1, 1]
    expect issued_again.outgoing_calls("MAIL").all(it => it.contains("has accepted a proposal"))
  })
}

type Deed =
  | issue
  | give_more_time
  | withdraw
  | revise
  | decline
  | accept
  | write_as_customer
  | mark
  | pay
  | refund
  | void
  | finish
  | reopen

// This is NOTES.md's rule, and makes no exception for a roofer's own job.
table who_is_mailed(deed: Deed) -> List<Text> {
  :decline or :accept or :write_as_customer => ["owner", "ann", "rae"]
  :mark or :reopen                          => []
  else                                      => ["ann"]
}

fn Job.carry_out(self, deed: Deed) {
  match deed {
    :issue | :revise => @issue()
    :give_more_time => @give_more_time(1, 31)
    :withdraw => @withdraw(1)
    :decline => @decline(2)
    :accept => @accept(with_gutters(2))
    :write_as_customer => @customer.send(Server.conversation.write(@id, "Hello", none))
    :mark => @mark(roof)
    :pay => @pay(100)
    :refund => @refund(50)
    :void => @void(1)
    :finish => @finish()
    :reopen => @reopen()
  }
}

test "who is mailed goes by what was done, whichever roofer did it" {
  play(() => {
    (_, drafted_job) = (invited("bo"), drafted())
    signed_in("owner").send(Server.people.set_role(drafted_job.customer_id, :roofer))
    roofer = [copy drafted_job.roofer, signed_in("owner"), copy drafted_job.customer][each(0..3)]
    job = Job { ..drafted_job, roofer: roofer }
    for deed in Deed.all {
      since = checkpoint()
      job.carry_out(deed)
      expected = who_is_mailed(deed)
      expect expected.all(name => mails_to(name, since) == 1)
      wait(20s)
      expect (deed, since.outgoing_calls("MAIL").size) == (deed, expected.size)
    }
  })
}

import tasks
import server/scenarios { kill, start, stored_rows, wait }
import ./conversation
import ./estimate { impact, roof }
import ./helpers { issued, upgraded, with_upgrades }
import ./main { play }
import ./people { invited }
import ./proposals { Choice }

with scenarios

test "the deposit is due once something is started, less what's paid, through a revision" {
  play(() => {
    job = upgraded()
    expect job.dues() == (0, 19955.50, 0)
    job.mark(impact)
    expect job.dues() == (0, 19955.50, 6651.83)
    job.pay(5000, note: "Check 1041")
    expect job.dues() == (5000, 14955.50, 1651.83)
    job.unmark(impact)
    expect job.dues() == (5000, 14955.50, 0)
    job.mark(impact)
    job.issue_the_rot()
    expect job.dues() == (5000, 14955.50, 1651.83)
    job.accept(Choice { version: 2, chosen: [roof, impact], total: 18691.44 })
    expect job.dues() == (5000, 13691.44, 1230.48)
    job.pay(1230.49)
    expect job.dues() == (6230.49, 12460.95, 0)
  })
}

test "a new deposit counts once it's accepted, and a copy has it but no marks or payments" {
  play(() => {
    job = upgraded()
    job.mark(roof)
    job.set_deposit(:quarter)
    job.issue()
    expect job.dues() == (0, 19955.50, 6651.83)
    job.accept(with_upgrades(2))
    expect job.dues() == (0, 19955.50, 4988.88)
    job.pay(100)

    garage = job.another("Garage", source: :copy_of(job.id))
    garage.issue()
    garage.accept(with_upgrades(1))
    expect garage.shown().latest.offer.deposit is :quarter and garage.dues() == (0, 19955.50, 0)
    expect garage.shown().started.is_empty() and garage.shown().payments.is_empty()
  })
}

test "no refund or voiding takes what's paid below zero, and an entry is voided once" {
  play(() => {
    job = upgraded()
    job.pay(5000)
    expect job.refund(5000.01) fails e and e.message.contains("more than what's been paid")
    job.refund(2000)
    expect job.dues() == (3000, 16955.50, 0)
    expect job.void(0) fails e and e.message.contains("Void a refund first")
    job.void(1)
    job.void(0)
    saved = stored_rows("proposals")
    for number in [0, 1] {
      expect job.void(number) fails e and e.message == "That entry is already void."
    }

    for number in [Int.min_value(), -1, 2] {
      expect job.void(number) fails e and e.kind is :not_found
    }

    expect job.dues() == (0, 19955.50, 0) and stored_rows("proposals") == saved
    expect job.shown().payments.map(it => (it.direction, it.amount, copy it.void_reason))
      == [(:payment, 5000, "Check bounced"), (:refund, 2000, "Check bounced")]
  })
}

test "only a roofer records or voids, and only on a job that's been accepted" {
  play(() => {
    job = issued()
    expect job.pay(5000) fails e and e.message == "This proposal hasn't been accepted."
    expect job.shown().dues is none
    job.accept(with_upgrades(1))
    job.pay(5000)
    for call in [job.recording(:payment, 5000), Server.payments.void(job.id, 0, "Mine")] {
      expect job.customer.send(call) fails e and e.kind is :forbidden
    }
  })
}

test "the server takes $0.01 to $1,000,000, in whole cents" {
  play(() => {
    job = upgraded()
    statuses = ["0.00", "0.001", "0.011", "-1", "1000000.01", "0.01", "1000000"].map(amount => {
      entry = `{"direction":"payment","date":"2027-03-01","note":"","amount":` + amount + "}"
      body = `{"may_overpay":true,"id":"` + job.id + `","entry":` + entry + "}"
      job.roofer.post("/_calls/payments/record", body).status()
    })

    expect statuses == [400, 400, 400, 400, 400, 200, 200]
    expect job.dues() == (1_000_000.01, -980_044.51, 0)
  })
}

test "the history says who recorded and who voided, and when" {
  play(() => {
    (job, (sam, _)) = (upgraded(), invited("sam", :roofer))
    job.pay(5000)
    job.refund(10)
    wait(1h)
    sam.send(Server.payments.void(job.id, 1, "Typo"))
    history = job.customer.send(Server.conversation.timeline(job.id))
    expect history[2..].map(it => (copy it.who, copy it.event)) == [
      ("rae", :recorded(:payment, 5000)),
      ("rae", :recorded(:refund, 10)),
      ("sam", :voided(:refund, 10)),
    ]
    expect 1h <= history[4].at - history[3].at < 61m
  })
}

test "a payment is recorded once, through crashes, lost replies and a restart" {
  play(() => {
    job = upgraded()
    same_call = job.roofer.with_header("idempotency-key", "payment")
    _ = simulate(() => same_call.post_call(job.recording(:payment, 5000)))
    same_call.send(job.recording(:payment, 5000))
    kill()
    start([])
    expect job.dues() == (5000, 14955.50, 0) and job.shown().payments.size == 1
  })
}

test "of two refunds and a voiding at once, only one that there's money for goes through" {
  play(() => {
    (job, (sam, _)) = (upgraded(), invited("sam", :roofer))
    job.pay(5000)
    simulate(only: [], () => {
      racers = [
        (copy job.roofer, job.recording(:refund, 3000)),
        (copy sam, job.recording(:refund, 3000)),
        (copy sam, Server.payments.void(job.id, 0, "Check bounced")),
      ]

      statuses = tasks.map_index(3, i => racers[i].0.post_call(racers[i].1).status())
      expect statuses.count(it => it == 200) == 1 and statuses.all(it => it < 500)
      expect job.dues().0 == if statuses[2] == 200 { 0 } else { 2000 }
    })
  })
}

test "of two roofers who record the last check at once, one is stopped" {
  play(() => {
    job = upgraded()
    roofers = [copy job.roofer, invited("sam", :roofer).0]
    simulate(only: [], () => {
      _ = tasks.map_index(2, i => roofers[i].post_call(job.recording(:payment, 19955.50)))
      expect job.dues() == (19955.50, 0, 0)
    })
  })
}

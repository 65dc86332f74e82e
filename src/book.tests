import calls { ExportCall }
import test_tabs { css }
import server/scenarios { kill, wait }
import ../share/deposit { Deposit }
import ./estimate { gutters, roof, scaffolding, standard }
import ./helpers { Job, accepted, issued, job_for, revised, upgraded, with_gutters, with_upgrades }
import ./ledger { Direction }
import ./main { play }
import ./office
import ./payments
import ./people { invited }
import ./proposals { Choice }

with scenarios

test "a roofer starts proposals for an existing customer and a new one" with test_tabs {
  play(() => {
    _ = invited("ann")
    tab = invited("rae", :roofer).0.open_tab("/")
    expect tab.has_text(css("main"), "No proposals yet")
    tab.click("New proposal")
    tab.type("Job", "New roof")
    tab.type("Customer", "ann")
    tab.click("ann (ann@example.com)")
    tab.click("Start the draft")

    tab.visit("/")
    tab.click("New proposal")
    tab.type("Job", "Leaking porch")
    tab.click("New customer")
    tab.type("Their name", "Bo")
    tab.type("Their email", "bo@example.com")
    tab.click("Start the draft")

    tab.visit("/")
    expect tab.texts(css("tbody .row-link")).sorted() == ["Leaking porch", "New roof"]
    expect tab.has_text(css("tr", showing: "Leaking porch"), "Bo")
    expect tab.texts(css(".stats dd")) == ["2", "0", "$0.00", "$0.00", "$0.00"]
  })
}

test "a proposal is only started by a roofer, and only for a customer" {
  play(() => {
    ((rae, rae_id), (ann, ann_id)) = (invited("rae", :roofer), invited("ann"))
    expect ann.send(Server.book.start(:blank, ann_id, "Mine", "")) fails e and e.kind is :forbidden
    expect ann.send(Server.book.list()) fails e and e.kind is :forbidden
    for id in [rae_id, "nobody"] {
      expect rae.send(Server.book.start(:blank, id, "Roof", "")) fails e
        and e.message == "Choose one of your customers."
    }
  })
}

test "the book counts an accepted price, and not a revision that's waiting" with test_tabs {
  play(() => {
    job = revised()
    _ = job.another("Porch", source: :blank)
    tab = job.roofer.open_tab("/")
    expect tab.texts(css(".stats dd"))
      == ["1", "1", "$17,135.50", "$6,237.90", "36% margin", "$0.00"]
    expect tab.texts(css("tbody .badge")) == ["Draft", "Revision waiting"]
    expect tab.texts(css("tbody .numeric"))
      == ["–", "–", "–", "–", "$17,135.50", "$6,237.90", "$17,135.50", "$0.00"]
  })
}

test "a new cost changes the accepted profit, unless it's saved with a new price" with test_tabs {
  play(() => {
    (job, is_repriced) = (accepted(), each(false, true))
    figures = css("tbody .numeric")
    expect job.roofer.open_tab("/").texts(figures)[1] == "$6,237.90"
    job.change_work(scaffolding, it => {
      it.unit_cost = 2000
      if is_repriced { it.unit_price = 2600 }
    })

    expect job.roofer.open_tab("/").texts(figures)[1]
      == if is_repriced { "$6,237.90" } else { "$5,387.90" }
  })
}

test "the book and each list show the balance and what's due, and a credit lowers no total"
    with test_tabs {
  play(() => {
    anns = upgraded()
    (bos, older) = (job_for(anns.roofer, invited("bo")), job_for(anns.roofer, invited("cy")))
    anns.mark(roof)
    bos.issue()
    bos.accept(with_upgrades(1))
    bos.pay(20_000)
    older.set_deposit(:nothing)  // As it is for a version from before there were deposits.
    older.issue()
    older.accept(with_gutters(1))
    older.mark(roof)

    tab = anns.roofer.open_tab("/")
    total_due = css(".stats > :last-child dd")
    expect tab.texts(css("tbody .numeric")).chunks(4).map(it => it[2..].join(", "))
      == ["$17,135.50, $0.00", "$44.50 credit, $0.00", "$19,955.50, $6,651.83"]
    expect tab.texts(total_due) == ["$6,651.83"]
    older.finish()
    wait(15s)
    expect tab.texts(total_due) == ["$23,787.33"]
    expect tab.texts(css("tbody .badge")) == ["Finished", "Accepted", "Accepted"]
    expect anns.customer.open_tab("/").texts(css(".ledger dd")) == ["$19,955.50", "$6,651.83"]
    expect bos.customer.open_tab("/").texts(css(".ledger dd")) == ["$44.50 credit", "$0.00"]
  })
}

// ## A job's whole life, against a plain model

type Dollars = Int where 1000 <= it <= 1002  // So few, that a draft often matches a version again.
type OpenDays = Int where 1 <= it <= 2
type Thousands = Int where 1 <= it <= 9
type EntryNumber = Int where 0 <= it <= 2

type Step =
  | reprice(Dollars)
  | recost(Dollars)
  | issue(OpenDays)
  | give_more_time(OpenDays)
  | restore_first
  | withdraw
  | take_back
  | decline
  | accept(has_gutters: Bool)
  | accept_previous
  | set_deposit(Deposit)
  | mark_gutters(is_started: Bool)
  | finish
  | reopen
  | pay(Thousands)
  | pay_the_rest
  | refund(Thousands)
  | void(EntryNumber)
  | next_day
  | crash

type Steps = List<Step> where it.size <= 20

// Only the scaffolding and the deposit ever change, so they're all that there is to a draft or a
// version.
data Scaffold { price: Int = 1800, cost: Int = 1150, deposit: Deposit = :third }
data ModelVersion { scaffold: Scaffold, days_left: Int, is_closed: Bool = false }
data ModelDeal { version: Int, has_gutters: Bool }

data Model {
  draft: Scaffold = Scaffold {},
  versions: List<ModelVersion> = [],
  deal: ModelDeal? = none,
  is_taken_back: Bool = false,
  are_gutters_started: Bool = false,
  is_finished: Bool = false,
  entries: List<Int> = [],  // In cents. A refund is below zero, and what's void is zero.
}

fn Model.is_open(self, number: Int) -> Bool {
  @is_unsettled(number) and @versions[number - 1].days_left > 0
}

// Whether a version is open, declined or expired.
fn Model.is_unsettled(self, number: Int) -> Bool {
  number == @versions.size and not @versions[number - 1].is_closed and not @is_taken_back
}

fn Model.price(self, deal: ModelDeal) -> Usd {
  rest: Usd = if deal.has_gutters { 15335.50 } else { 13454 }
  rest + Usd.units(100 * @versions[deal.version - 1].scaffold.price)
}

fn Model.cost(self, deal: ModelDeal) -> Usd {
  rest: Usd = if deal.has_gutters { 9747.60 } else { 8640 }
  rest + Usd.units(100 * @versions[deal.version - 1].scaffold.cost)
}

// What's paid, the balance and what's due now.
fn Model.dues(self, deal: ModelDeal) -> (Usd, Usd, Usd) {
  (price, paid) = (@price(deal).units, @entries.sum())
  deposit = match @versions[deal.version - 1].scaffold.deposit {
    :nothing => 0
    :tenth => (price + 5) / 10
    :quarter => (price + 2) / 4
    :third => (price + 1) / 3
    :half => (price + 1) / 2
  }

  due = if @is_finished { price - paid } else if @are_gutters_started { deposit - paid } else { 0 }
  (Usd.units(paid), Usd.units(price - paid), Usd.units(max(due, 0)))
}

// Sends a roofer's call, which has to go through just if it's allowed, and returns that.
fn goes_through(job: Job, call: ExportCall<()>, is_allowed: Bool) -> Bool {
  status = job.roofer.post_call(call).status()
  expect (status == 200) == is_allowed and status < 500
  is_allowed
}

fn try_recording(job: Job, edit model: Model, cents: Int) {
  direction: Direction = if cents > 0 { :payment } else { :refund }
  call = job.recording(direction, Usd.units(cents.abs()), may_overpay: true)
  if goes_through(job, call, model.deal is not none and model.entries.sum() + cents >= 0) {
    model.entries.push(cents)
  }
}

fn save_scaffold(job: Job, edit model: Model) {
  job.change_work(scaffolding, it => {
    it.unit_price = Usd.units(100 * model.draft.price)
    it.unit_cost = Usd.units(100 * model.draft.cost)
  })

  for edit version in model.versions {
    if version.scaffold.price == model.draft.price { version.scaffold.cost = model.draft.cost }
  }
}

fn try_accepting(job: Job, edit model: Model, deal: ModelDeal) {
  chosen: List<Int> = if deal.has_gutters { [roof, standard, gutters] } else { [roof, standard] }
  reply = job.customer.post_call(job.accepting(Choice {
    version: deal.version,
    chosen,
    total: model.price(deal),
  }))

  is_allowed = model.is_open(deal.version) and (deal.has_gutters or not model.are_gutters_started)
  expect (reply.status() == 200) == is_allowed and reply.status() < 500
  if is_allowed {
    model.deal = deal
    model.versions[deal.version - 1].is_closed = true
  }
}

fn take_step(job: Job, edit model: Model, step: Step) {
  latest = model.versions.size
  match step {
    :reprice(dollars) => {
      model.draft.price = dollars
      save_scaffold(job, edit model)
    }
    :recost(dollars) => {
      model.draft.cost = dollars
      save_scaffold(job, edit model)
    }
    :issue(days) if model.is_taken_back or model.is_finished => {
      expect job.issue(days: days) fails e and e.kind is :invalid
    }
    :issue(days) => {
      job.issue(days: days)
      model.versions.push(ModelVersion { scaffold: model.draft, days_left: days })
    }
    :give_more_time(days) => {
      wait(1s)  // So the last of the days that are left has begun, and as many again is later.
      is_later = days >= model.versions[latest - 1].days_left
      is_allowed = model.is_unsettled(latest) and is_later and not model.is_finished
      if goes_through(job, Server.office.give_more_time(job.id, latest, days), is_allowed) {
        model.versions[latest - 1].days_left = days
      }
    }
    :restore_first => {
      job.reset_draft(1)
      model.draft = model.versions[0].scaffold
    }
    :withdraw => {
      status = job.roofer.post_call(job.withdrawing(latest)).status()
      expect (status == 200) == model.is_open(latest) and status < 500
      if model.is_open(latest) { model.versions[latest - 1].is_closed = true }
    }
    :take_back => {
      status = job.roofer.post_call(Server.office.take_back(job.id)).status()
      expect (status == 200) == (model.deal is none and not model.is_taken_back) and status < 500
      if model.deal is none { model.is_taken_back = true }
    }
    :decline => {
      status = job.customer.post_call(job.declining(latest)).status()
      expect (status == 200) == model.is_open(latest) and status < 500
    }
    :accept(has_gutters) =>
      try_accepting(job, edit model, ModelDeal { version: latest, has_gutters })
    :accept_previous =>
      try_accepting(job, edit model, ModelDeal { version: max(latest - 1, 1), has_gutters: true })
    :set_deposit(deposit) => {
      model.draft.deposit = deposit
      job.set_deposit(deposit)
    }
    :mark_gutters(is_started) => {
      is_locked = model.is_finished or model.is_taken_back
      is_allowed = not is_locked and (not is_started or model.deal?.has_gutters == true)
      if goes_through(job, Server.office.set_started(job.id, gutters, is_started), is_allowed) {
        model.are_gutters_started = is_started
      }
    }
    :finish => {
      is_allowed = model.deal is not none and not model.is_open(latest) and not model.is_finished
      if goes_through(job, Server.office.finish(job.id), is_allowed) { model.is_finished = true }
    }
    :reopen => {
      _ = goes_through(job, Server.office.reopen(job.id), model.is_finished)
      model.is_finished = false
    }
    :pay(thousands) => try_recording(job, edit model, 100_000 * thousands)
    :refund(thousands) => try_recording(job, edit model, -100_000 * thousands)
    :pay_the_rest => if model.deal.map(deal => model.dues(deal).1) is some(rest) and rest != 0 {
      try_recording(job, edit model, rest.units)
    }
    :void(number) => {
      cents = model.entries.get(number) else 0
      is_allowed = cents != 0 and model.entries.sum() - cents >= 0
      if goes_through(job, Server.payments.void(job.id, number, "Wrong"), is_allowed) {
        model.entries[number] = 0
      }
    }
    :next_day => {
      wait(24h)
      for edit version in model.versions { version.days_left -= 1 }
    }
    :crash => {
      kill()
      scenarios.start([])
    }
  }
}

fn compare_with_model(steps: [Step]) {
  play(() => {
    job = issued()
    var model = Model { versions: [ModelVersion { scaffold: Scaffold {}, days_left: 30 }] }
    for step in steps {
      take_step(job, edit model, step)
      price = model.deal.map(deal => model.price(deal))
      profit = model.deal.map(deal => model.price(deal) - model.cost(deal))
      expect job.roofer.send(Server.book.list()).map(it => (it.price, it.profit))
        == [(price, profit)]
      if model.is_taken_back {
        expect job.customer.send(Server.proposals.mine()).is_empty()
        expect job.shown() fails e and e.kind is :not_found
        continue
      }

      expect job.customer.send(Server.proposals.mine()).map(it => it.price) == [price]
      expect job.shown().agreements.last().map(it => it.offer.total(it.chosen)) == price
      expect (job.shown().latest.standing is :open | :declined)
        == model.is_open(model.versions.size)
      if model.deal is some(deal) { compare_dues(job, model, deal) }
    }
  })
}

fn compare_dues(job: Job, model: Model, deal: ModelDeal) {
  (paid, balance, due_now) = model.dues(deal)
  (row, listed) =
    (job.roofer.send(Server.book.list())[0], job.customer.send(Server.proposals.mine())[0])
  expect job.dues() == (paid, balance, due_now) and listed.dues == job.shown().dues
  expect row.balance == balance and row.due_now == due_now
  expect (row.status is :paid) == (model.is_finished and balance == 0)
  expect (row.status is :finished) == (model.is_finished and balance != 0)
}

test "the price and the profit match a plain model, whatever happens to a job" (steps: Steps) {
  set_time_limit(5m)
  compare_with_model(steps)
}

test "what's due matches the model, whatever happens once the work has started" (steps: Steps) {
  set_time_limit(5m)
  under_way: List<Step> = [:accept(true), :mark_gutters(true), :pay(2)]
  compare_with_model(under_way + steps)
}

test "a paid job that's reopened and revised owes just the difference" {
  compare_with_model([
    :accept(true), :mark_gutters(true), :finish, :pay_the_rest, :issue(1), :reopen, :reprice(1001),
    :set_deposit(:half), :issue(1), :finish, :accept(false), :mark_gutters(false), :accept(false),
    :finish, :pay_the_rest, :void(0), :crash, :void(1), :void(0), :refund(1),
  ])
}

test "more time keeps a version open, and brings back only one that has expired" {
  compare_with_model([
    :give_more_time(2), :issue(2), :give_more_time(1), :next_day, :give_more_time(2), :next_day,
    :crash, :next_day, :accept(true), :withdraw, :reprice(1000), :give_more_time(1), :accept(true),
    :give_more_time(2), :issue(1), :next_day, :finish, :give_more_time(1), :reopen,
    :give_more_time(1), :finish, :withdraw, :next_day, :give_more_time(2),
  ])
}

test "a cost corrects each version that has the same line, and no other" {
  compare_with_model([
    :accept(true), :reprice(1000), :recost(1001), :issue(1), :recost(1002), :next_day,
    :accept(true), :issue(2), :next_day, :accept(false), :recost(1000), :restore_first,
    :recost(1001), :crash,
  ])
}

test "nothing that's done later brings back a job that's been taken back" {
  compare_with_model([
    :issue(1), :take_back, :reprice(1000), :issue(2), :accept(true), :restore_first, :decline,
    :withdraw, :take_back, :give_more_time(2), :next_day, :crash,
  ])
}

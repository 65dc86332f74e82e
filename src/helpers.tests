// What the scenes share for setting up a job and calling the server. page_helpers.tests has what
// they share for the page, and account.tests and people.tests give them their users.
import calls { Edit, ExportCall, Seen }
import codec
import test_tabs { BrowserTab }
import time
import server/scenarios { TestClient, wait }
import ../share/deposit { Deposit }
import ../share/money { Amount, Usd }
import ../share/words { LongText, Name, ShortText }
import ./account { signed_in }
import ./book { Source }
import ./company
import ./drafting { OptionForm, Wording, WorkForm, WorkRow, Worksheet }
import ./estimate { gutters, impact, roof, scaffolding, standard }
import ./ledger { Direction }
import ./office { Days, Summary }
import ./payments { EntryForm }
import ./proposal { Standing }
import ./proposals { Choice, Shown }
import ./people { invited, invitee }

// A proposal, with a client for each side of it.
pub data Job { roofer: TestClient, customer: TestClient, customer_id: Text, id: Text }

// The customer is a client and their id, as `invited` and `invitee` give them.
pub fn job_for(
  roofer: TestClient,
  customer: (TestClient, Text),
  title: Name = "New roof",
  address: ShortText = "12 Elm Street",
  source: Source = :reroof,
) -> Job {
  id = roofer.send(Server.book.start(source, customer.1, title, address))
  Job { roofer, customer: customer.0, customer_id: customer.1, id }
}

// A new draft, by the same roofer for the same customer.
pub fn Job.another(self, title: Name, address: ShortText = "", source: Source = :reroof) -> Job {
  job_for(
    @roofer,
    (copy @customer, copy @customer_id),
    title: title,
    address: address,
    source: source,
  )
}

// ## A job at each stage

// Rae, who is a roofer, has drafted a typical re-roof for Ann.
pub fn drafted() -> Job { job_for(invited("rae", :roofer).0, invited("ann")) }

pub fn issued() -> Job {
  job = drafted()
  job.issue()
  job
}

// Ann has taken the standard shingles and the gutters.
pub fn accepted() -> Job {
  job = issued()
  job.accept(with_gutters(1))
  job
}

// Ann has taken the impact-resistant shingles and the gutters, for $19,955.50.
pub fn upgraded() -> Job {
  job = issued()
  job.accept(with_upgrades(1))
  job
}

// Version 2, which is open for a day, adds $617.44 of boards and $200 to the scaffolding.
pub fn revised() -> Job {
  job = accepted()
  job.roofer.send(Server.drafting.add_work(job.id, rotten_boards()))
  job.change_work(scaffolding, it => it.unit_price = 2000)
  job.issue(note: "We found rot by the chimney.", days: 1)
  job
}

// The customer has been sent an invitation, and hasn't chosen a password yet.
pub fn drafted_for_invitee(name: Str = "ann") -> Job {
  (rae, _) = invited("rae", :roofer)
  job_for(rae, invitee(rae, name))
}

pub fn issued_to_invitee(name: Str = "ann") -> Job {
  job = drafted_for_invitee(name)
  job.issue(days: 1)
  job
}

// ## Answering, issuing and doing the work
//
// A helper such as `accept` sends its call from the side whose move it is. One such as `accepting`
// only makes the call, for someone else to send or for a race.

pub fn with_gutters(version: Int, total: Usd = 17135.50) -> Choice {
  Choice { version, chosen: [roof, standard, gutters], total }
}

pub fn with_upgrades(version: Int, total: Usd = 19955.50) -> Choice {
  Choice { version, chosen: [roof, impact, gutters], total }
}

pub fn Job.accepting(self, choice: Choice) -> ExportCall<()> {
  Server.proposals.accept(@id, choice, "Ann Lee")
}

pub fn Job.accept(self, choice: Choice) { @customer.send(@accepting(choice)) }

pub fn Job.declining(self, version: Int) -> ExportCall<()> {
  Server.proposals.decline(@id, version)
}

pub fn Job.decline(self, version: Int) { @customer.send(@declining(version)) }

pub fn Job.withdrawing(self, version: Int) -> ExportCall<()> {
  Server.office.withdraw(@id, version)
}

pub fn Job.withdraw(self, version: Int) { @roofer.send(@withdrawing(version)) }

pub fn Job.issue(self, note: Str = "", days: Days = 30) {
  @roofer.send(Server.office.issue(Seen.of(@summary().basis), note, days))
}

pub fn Job.give_more_time(self, version: Int, days: Days) {
  @roofer.send(Server.office.give_more_time(@id, version, days))
}

pub fn Job.take_back(self) { @roofer.send(Server.office.take_back(@id)) }

pub fn Job.mark(self, option_id: Int) {
  @roofer.send(Server.office.set_started(@id, option_id, true))
}

pub fn Job.unmark(self, option_id: Int) {
  @roofer.send(Server.office.set_started(@id, option_id, false))
}

pub fn Job.finish(self) { @roofer.send(Server.office.finish(@id)) }
pub fn Job.reopen(self) { @roofer.send(Server.office.reopen(@id)) }

// Does what it takes for the latest version to stand so. To accept it, `total` is its price with
// the standard shingles and the gutters.
pub fn Job.bring_latest_to(self, standing: Standing, total: Usd = 17135.50) {
  latest = @shown().latest
  match standing {
    :open => {}
    :declined => @decline(latest.number)
    :accepted => @accept(with_gutters(latest.number, total))
    :replaced => @issue(days: 5)
    :withdrawn => @withdraw(latest.number)
    :expired => wait(latest.expires_at - Clock.now())
    :taken_back => @take_back()
  }

  expect @roofer.send(Server.proposals.version(@id, latest.number)).standing == standing
}

// ## Looking

pub fn Job.summary(self) -> Summary { @roofer.send(Server.office.summary(@id)) }
pub fn Job.shown(self) -> Shown { @customer.send(Server.proposals.one(@id)) }
pub fn Job.customer_tab(self) -> BrowserTab { @customer.open_tab("/proposals/{@id}") }
pub fn Job.office_tab(self) -> BrowserTab { @roofer.open_tab("/office/{@id}") }

// ## The draft

pub fn rotten_boards() -> WorkForm {
  WorkForm {
    name: "Replace rotten boards",
    quantity: 6.5,
    unit: "sheets",
    unit_cost: 52,
    unit_price: 94.99,
    needed_by: [roof],
  }
}

pub fn Job.issue_the_rot(self) {
  @roofer.send(Server.drafting.add_work(@id, rotten_boards()))
  @issue(days: 1)
}

pub fn Job.sheet(self) -> Worksheet { @roofer.send(Server.drafting.worksheet(@id)) }

pub fn Job.row(self, work_id: Int) -> WorkRow {
  @sheet().work.first_where(it => it.id == work_id) else panic("it's in the draft")
}

pub fn Job.change_work(self, work_id: Int, change: fn(edit WorkForm)) {
  was = @row(work_id).form
  var now = copy was
  change(edit now)
  _ = @roofer.send(Server.drafting.change_work(@id, work_id, Edit.of(was, now)))
}

pub fn Job.change_option(self, option_id: Int, change: fn(edit OptionForm)) {
  was = @sheet().options.first_where(it => it.id == option_id)?.form else panic("it's in the draft")
  var now = copy was
  change(edit now)
  _ = @roofer.send(Server.drafting.change_option(@id, option_id, Edit.of(was, now)))
}

pub fn Job.set_deposit(self, deposit: Deposit) {
  was = @sheet().wording
  _ = @roofer.send(Server.drafting.reword(@id, Edit.of(was, Wording { ..was, deposit })))
}

pub fn Job.retitle(self, title: Name, address: ShortText) {
  was = @sheet().wording
  _ = @roofer.send(Server.drafting.reword(@id, Edit.of(was, Wording { ..was, title, address })))
}

pub fn Job.reset_draft(self, version: Int) {
  @roofer.send(Server.office.restore(Seen.of(@summary().basis), version))
}

// Removes the other options from the draft, and the work that only they needed.
pub fn Job.cut_down(self, kept: [Int]) {
  for row in @sheet().options {
    if not kept.has(row.id) {
      @roofer.send(Server.drafting.remove_option(@id, Seen.of(row)))
    }
  }

  for row in @sheet().work {
    if row.form.needed_by.is_empty() {
      @roofer.send(Server.drafting.remove_work(@id, Seen.of(row)))
    }
  }
}

// ## What people type and send

// Puts one of these in every field of the draft that takes words, by how long it may be.
pub fn Job.word_the_draft(self, name: Name, short: ShortText, long: LongText) {
  sheet = @sheet()
  wording = Wording { title: name, address: short, terms: long, deposit: :third }
  _ = @roofer.send(Server.drafting.reword(@id, Edit.of(sheet.wording, wording)))
  for row in sheet.options {
    @change_option(row.id, it => {
      it.name = name
      it.description = long
      if it.kind is :alternative(_) { it.kind = :alternative(name) }
    })
  }

  for row in sheet.work {
    @change_work(row.id, it => {
      it.name = name
      it.detail = short
      it.unit = short
    })
  }
}

// Gives both sides and the company this name. `short` is the company's phone and license.
pub fn Job.rename_everyone(self, name: Name, short: ShortText) {
  owner = signed_in("owner")
  details = company.Details { name, phone: short, license: short }
  _ = owner.send(Server.company.update(Edit.of(owner.send(Server.company.details()), details)))
  for side in [copy @customer, copy @roofer] {
    _ = side.send(Server.account.rename(Edit.of(side.send(Server.account.my_name()), name)))
  }
}

// A picture of one pixel.
pub fn photo() -> calls.Upload<12_000_000> {
  png = "iVBORw0KGgoAAAANSUhEUgAAAAEAAAABCAYAAAAfFcSJAAAADUlEQVR42mNk+M9QDwADhgGAWjR9awAAAABJRU5ErkJggg=="
  bytes = codec.from_base64(png) else panic("that's base64")
  calls.Upload { client_file_name: "rot.png", client_content_type: "image/png", bytes }
}

// ## Payments

pub fn Job.recording(
  self,
  direction: Direction,
  amount: Amount,
  note: Str = "",
  may_overpay: Bool = false,
) -> ExportCall<()> {
  date = time.Date { year: 2027, month: 3, day: 1 }
  Server.payments.record(@id, EntryForm { direction, amount, date, note }, may_overpay)
}

pub fn Job.pay(self, amount: Amount, note: Str = "") {
  @roofer.send(@recording(:payment, amount, note: note, may_overpay: true))
}

pub fn Job.refund(self, amount: Amount) { @roofer.send(@recording(:refund, amount)) }

pub fn Job.void(self, number: Int) {
  @roofer.send(Server.payments.void(@id, number, "Check bounced"))
}

// What's paid, the balance and what's due now, which have to be the same for both sides.
pub fn Job.dues(self) -> (Usd, Usd, Usd) {
  dues = @shown().dues else panic("it has been accepted")
  expect @summary().issued?.dues == dues
  (dues.paid, dues.balance, dues.due_now)
}

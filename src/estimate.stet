// The roofers' side of a proposal, which has the costs. Customers never see any of it.
import calls
import unicode
import server/store
import ../share/deposit { Deposit }
import ../share/money { Price, Usd }
import ../share/offer { Line, Offer, Option, Work }
import ../share/words { LongText, Name, ShortText, isolated }
import ./estimate_rules
import ./proposal { Acceptance, Proposal }

// An offer, with its costs by the work's id.
pub type Plan { pub readonly offer: Offer, unit_costs: Map<Int, Price> = Map() }
  // Each piece of work has a cost.
  claim every work in @offer.work { @unit_costs.has(work.line.id) }

pub type Estimate {
  pub readonly draft: Plan,
  pub readonly issued: List<Plan> = [],  // One for each version.
  // An id is never used again, or a revision would take new work for a change to the old.
  pub readonly next_id: Int = 1,
  pub readonly edits: Int = 0,  // How many times it has been saved.
}
  // So the next id is one that no version has, and nor does the draft.
  claim has_ids_below(@draft.offer, @next_id)
  claim every plan in @issued { has_ids_below(plan.offer, @next_id) }
  claim every method { estimate_rules.uses_no_id_again(old self, self) }
  // So a profit is never worked out from one cost while the draft shows another for the same line.
  claim every method {
    if (old self).has_one_cost_for_each_line() { @has_one_cost_for_each_line() }
  }

pub Plan is store.Row
pub Estimate is store.Row

fn has_ids_below(offer: Offer, limit: Int) -> Bool {
  offer.work.all(it => it.line.id < limit) and offer.options.all(it => it.id < limit)
}

spec fn Estimate.has_one_cost_for_each_line(self) -> Bool {
  opaque  // Or each proof about a mutation would lose its way in here.

  every one in @issued {
    agree_on_costs(one, @draft) and every other in @issued { agree_on_costs(one, other) }
  }
}

spec fn agree_on_costs(one: Plan, other: Plan) -> Bool {
  every work in one.offer.work {
    if any it in other.offer.work { it.line == work.line } {
      one.unit_costs.get(work.line.id) == other.unit_costs.get(work.line.id)
    }
  }
}

pub fn Estimate.new(title: Name, terms: LongText, deposit: Deposit) -> Estimate {
  Estimate { draft: Plan { offer: Offer { title, terms, deposit } } }
}

// The same draft, for another job.
pub fn Estimate.unissued(self) -> Estimate { Estimate { ..self, issued: [] } }

pub fn Estimate.count_edit(edit self) { @edits += 1 }

// Whether the draft has anything that the customer hasn't been sent.
pub fn Estimate.has_changes(self) -> Bool {
  not (@issued.last() is some(latest) and latest.offer == @draft.offer)
}

// The offer whose title and address a job goes by. Once it's issued, that's what its customer sees.
pub fn Estimate.heading_for(self, proposal: Proposal) -> read Offer {
  if proposal.versions.is_empty() { @draft.offer } else { proposal.offer_in_force() }
}

pub fn Estimate.cost_of(self, acceptance: Acceptance) -> Usd {
  @issued[acceptance.version - 1].cost(acceptance.chosen)
}

pub fn Plan.unit_cost(self, work_id: Int) -> Price {
  proved require any work in @offer.work { work.line.id == work_id }
  claim never panics

  @unit_costs.get(work_id) else panic("work is saved with its cost")
}

pub fn Plan.cost(self, chosen: [Int]) -> Usd {
  @offer.lines(chosen).sum(line => money.extend(@unit_cost(line.id), line.quantity))
}

// ## Editing the draft

pub fn Estimate.reword(edit self, title: Name, address: ShortText, terms: LongText) {
  @draft.offer = Offer { ..@draft.offer, title, address, terms }
}

pub fn Estimate.set_deposit(edit self, deposit: Deposit) { @draft.offer.deposit = deposit }

// The id to pass for new work or a new option, which is given its own.
pub const no_id_yet = 0

pub fn Estimate.add_work(edit self, take work: Work, unit_cost: Price) {
  claim @draft.offer.work.size == (old @draft).offer.work.size + 1
  claim @draft.offer.work.last()?.line.id == old @next_id

  work.line.id = @next_id
  @next_id += 1
  @draft.put_work(work, unit_cost)
}

// A cost needs no revision, so it's also corrected in each version that has just the same line.
pub fn Estimate.change_work(edit self, take work: Work, unit_cost: Price) {
  // The cost is saved as it was typed, and nothing else in a version is touched.
  claim if succeeds { @draft.unit_costs.get(work.line.id) == unit_cost }
  claim @issued.size == old @issued.size and every i, was in old @issued {
    @issued[i].offer == was.offer and every it in was.offer.work {
      it.line == work.line
        or @issued[i].unit_costs.get(it.line.id) == was.unit_costs.get(it.line.id)
    }
  }

  _ = @draft.work(work.line.id)
  @draft.put_work(work, unit_cost)
  @issued = @issued.map(plan => plan.with_cost(work.line, unit_cost))
}

pub fn Estimate.remove_work(edit self, id: Int) { @draft.remove_work(id) }

// Returns the option's id.
pub fn Estimate.add_option(edit self, take option: Option, work_ids: [Int]) -> Int {
  claim @draft.offer.options.size == (old @draft).offer.options.size + 1
  claim result == old @next_id and @draft.offer.options.last()?.id == result

  option.id = @next_id
  @next_id += 1
  @draft.put_option(option, work_ids)
  @next_id - 1
}

pub fn Estimate.change_option(edit self, take option: Option, work_ids: [Int]) {
  _ = @draft.option(option.id)
  @draft.put_option(option, work_ids)
}

pub fn Estimate.remove_option(edit self, id: Int) { @draft.remove_option(id) }
pub fn Estimate.move_option(edit self, id: Int, before: Int?) { @draft.move_option(id, before) }

// Puts the draft back as a version was.
pub fn Estimate.restore(edit self, version: Int) {
  if not (1 <= version <= @issued.size) { fail calls.not_found("There's no such version.") }
  @draft = copy @issued[version - 1]
}

// ## Editing a plan

pub fn Plan.work(self, id: Int) -> Work {
  @offer.work.first_where(it => it.line.id == id)
    else fail calls.not_found("That work has been removed.")
}

pub fn Plan.option(self, id: Int) -> Option {
  @offer.options.first_where(it => it.id == id)
    else fail calls.not_found("That option has been removed.")
}

// Adds the work, or replaces what has its id. Options that have gone meanwhile are left out.
fn Plan.put_work(edit self, take work: Work, unit_cost: Price) {
  work.needed_by = @offer.chosen_options(work.needed_by).map(it => it.id).sorted()
  @unit_costs[work.line.id] = unit_cost
  match @offer.work.find_where(it => it.line.id == work.line.id) {
    some(at) => @offer.work[at] = work
    none => @offer.work.push(work)
  }
}

fn Plan.with_cost(self, line: Line, unit_cost: Price) -> Plan {
  var plan = copy self
  if @offer.work.any(it => it.line == line) { plan.unit_costs[line.id] = unit_cost }
  plan
}

fn Plan.remove_work(edit self, id: Int) {
  @offer.work.retain(it => it.line.id != id)
  @unit_costs.retain((work_id, _) => work_id != id)
}

// Adds the option, or replaces what has its id.
fn Plan.put_option(edit self, take option: Option, work_ids: [Int]) {
  @set_needs(option.id, work_ids)
  match @offer.options.find_where(it => it.id == option.id) {
    some(at) => @offer.options[at] = option
    none => @offer.options.push(option)
  }
}

// How the other options spell a group's name, so that "shingles" joins "Shingles".
pub fn Plan.group_spelling(self, typed: Name, option_id: Int) -> Name {
  for other in @offer.options {
    if other.id != option_id
        and other.kind is :alternative(group)
        and unicode.name_key(group) == unicode.name_key(typed) {
      return group
    }
  }

  typed
}

fn Plan.remove_option(edit self, id: Int) {
  @set_needs(id, [])
  @offer.options.retain(it => it.id != id)
}

fn Plan.set_needs(edit self, option_id: Int, work_ids: [Int]) {
  @offer.work = @offer.work.map(work => {
    var needed_by = work.needed_by.filter(id => id != option_id)
    if work_ids.has(work.line.id) { needed_by.push(option_id) }
    Work { line: work.line, needed_by: needed_by.sorted() }
  })
}

// Puts an option just before another, or else last.
fn Plan.move_option(edit self, id: Int, before: Int?) {
  moved = @option(id)
  var options = @offer.options.filter(it => it.id != id)
  options.insert(options.find_where(it => it.id == before) else options.size, moved)
  @offer.options = options
}

// ## Issuing

pub fn Estimate.issue(edit self) { @issued.push(copy @draft) }

// What has to be put right before this can be issued.
pub fn Plan.problems(self) -> List<Text> {
  var problems = List<Text>()
  if @offer.work.is_empty() { problems.push("Add some work.") }
  for work in @offer.work {
    if work.needed_by.is_empty() {
      problems.push("No option needs “{isolated(work.line.name)}”.")
    }
  }

  for option in @offer.options {
    if option.kind is :alternative(group) {
      if @offer.options.count(it => it.kind == option.kind) == 1 {
        problems.push("“{isolated(option.name)}” is the only alternative for “{isolated(group)}”.")
      }
    } else if @offer.lines([option.id]).is_empty() {
      problems.push("“{isolated(option.name)}” has no work in it.")
    }
  }

  problems
}

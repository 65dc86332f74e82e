// The roofers' side of a proposal, which has the costs. Customers never see any of it.
import calls
import unicode
import ../share/money { Price, Usd }
import ../share/offer { Offer, Option, Work }
import ../share/words { Name }
import ./proposal { Acceptance }

pub data Plan { offer: Offer, unit_costs: Map<Int, Price> = Map() }  // by the work's id

pub data Estimate {
  draft: Plan,
  issued: List<Plan> = [],  // One for each version.
  // An id is never used again, or a revision would take new work for a change to the old.
  next_id: Int = 1,
  edits: Int = 0,  // How many times it has been saved.
}

pub fn Estimate.new_id(edit self) -> Int {
  @next_id += 1
  @next_id - 1
}

// Whether the draft has anything that the customer hasn't been sent.
pub fn Estimate.has_changes(self) -> Bool {
  not (@issued.last() is some(latest) and latest.offer == @draft.offer)
}

// Costs can be corrected with no revision, while the draft is otherwise as it was last issued.
pub fn Estimate.correct_costs(edit self) {
  if not @has_changes() { @issued[@issued.size - 1] = copy @draft }
}

pub fn Estimate.cost_of(self, acceptance: Acceptance) -> Usd {
  @issued[acceptance.version - 1].cost(acceptance.chosen)
}

pub fn Plan.unit_cost(self, work_id: Int) -> Price {
  @unit_costs.get(work_id) else panic("work is saved with its cost")
}

pub fn Plan.cost(self, chosen: [Int]) -> Usd {
  @offer.lines(chosen).sum(line => money.extend(@unit_cost(line.id), line.quantity))
}

// ## Editing

pub fn Plan.work(self, id: Int) -> Work {
  @offer.work.first_where(it => it.line.id == id)
    else fail calls.not_found("That work has been removed.")
}

pub fn Plan.option(self, id: Int) -> Option {
  @offer.options.first_where(it => it.id == id)
    else fail calls.not_found("That option has been removed.")
}

// Adds the work, or replaces what has its id. Options that have gone meanwhile are left out.
pub fn Plan.put_work(edit self, take work: Work, unit_cost: Price) {
  work.needed_by = @offer.chosen_options(work.needed_by).map(it => it.id).sorted()
  @unit_costs[work.line.id] = unit_cost
  match @offer.work.find_where(it => it.line.id == work.line.id) {
    some(at) => @offer.work[at] = work
    none => @offer.work.push(work)
  }
}

pub fn Plan.remove_work(edit self, id: Int) {
  @offer.work.retain(it => it.line.id != id)
  @unit_costs.retain((work_id, _) => work_id != id)
}

// Adds the option, or replaces what has its id.
pub fn Plan.put_option(edit self, take option: Option, work_ids: [Int]) {
  @set_needs(option.id, work_ids)
  match @offer.options.find_where(it => it.id == option.id) {
    some(at) => @offer.options[at] = option
    none => @offer.options.push(option)
  }
}

// How the other options spell a group's name, so that "shingles" joins "Shingles".
pub fn Plan.group_spelling(self, typed: Name, option_id: Int) -> Name {
  for other in @offer.options {
    if other.id != option_id
        and other.kind is :alternative(group)
        and unicode.name_key(group) == unicode.name_key(typed) {
      return group
    }
  }

  typed
}

pub fn Plan.remove_option(edit self, id: Int) {
  @set_needs(id, [])
  @offer.options.retain(it => it.id != id)
}

fn Plan.set_needs(edit self, option_id: Int, work_ids: [Int]) {
  @offer.work = @offer.work.map(work => {
    var needed_by = work.needed_by.filter(id => id != option_id)
    if work_ids.has(work.line.id) { needed_by.push(option_id) }
    Work { line: work.line, needed_by: needed_by.sorted() }
  })
}

// Puts an option just before another, or else last.
pub fn Plan.move_option(edit self, id: Int, before: Int?) {
  moved = @option(id)
  var options = @offer.options.filter(it => it.id != id)
  options.insert(options.find_where(it => it.id == before) else options.size, moved)
  @offer.options = options
}

// ## Issuing

// What has to be put right before this can be issued.
pub fn Plan.problems(self) -> List<Text> {
  var problems = List<Text>()
  if @offer.work.is_empty() { problems.push("Add some work.") }
  for work in @offer.work {
    if work.needed_by.is_empty() { problems.push("No option needs “{work.line.name}”.") }
  }

  for option in @offer.options {
    if option.kind is :alternative(group) {
      if @offer.options.count(it => it.kind == option.kind) == 1 {
        problems.push("“{option.name}” is the only alternative for “{group}”.")
      }
    } else if @offer.lines([option.id]).is_empty() {
      problems.push("“{option.name}” has no work in it.")
    }
  }

  problems
}

// Writing a proposal's draft. The customer sees none of it until it's issued.
import calls { Edit, Seen }
import text_search
import server/backend { Staff }
import ../share/deposit { Deposit }
import ../share/money { Price, Quantity, Usd }
import ../share/offer { Kind, Line, Offer, Option, Work }
import ../share/words { LongText, Name, ShortText }
import ./access
import ./estimate { Estimate, no_id_yet, Plan }
import ./state { State }

pub data Wording { title: Name, address: ShortText = "", terms: LongText = "", deposit: Deposit }

pub data WorkForm {
  name: Name,
  detail: ShortText = "",
  quantity: Quantity = 1,
  unit: ShortText = "",
  unit_cost: Price,
  unit_price: Price,
  needed_by: List<Int> = [],
}

pub data OptionForm {
  name: Name,
  description: LongText = "",
  kind: Kind = :extra,
  work_ids: List<Int> = [],
}

pub data WorkRow { key id: Int, form: WorkForm, cost: Usd, price: Usd }
pub data OptionRow { key id: Int, form: OptionForm }

pub data Worksheet {
  offer: Offer,
  wording: Wording,
  work: List<WorkRow>,
  options: List<OptionRow>,
  problems: List<Text>,
}

export query worksheet(staff: Staff, db: State, id: Text) -> Worksheet {
  plan = access.estimate(db, staff, id).draft
  Worksheet {
    offer: plan.offer,
    wording: wording_of(plan.offer),
    work: plan.offer.work.map(work => work_row(plan, work)),
    options: plan.offer.options.map(option => option_row(plan, option)),
    problems: access.in_office(db, staff, id).proposal.obstacles_in(plan.offer) + plan.problems(),
  }
}

fn change_estimate<E>(edit db: State, staff: Staff, id: Str, change: fn(edit Estimate) fails E) {
  var estimate = access.estimate(db, staff, id)
  change(edit estimate)
  access.save_estimate(edit db, staff, id, estimate)
}

// ## Wording

fn wording_of(offer: Offer) -> Wording {
  Wording { title: offer.title, address: offer.address, terms: offer.terms, deposit: offer.deposit }
}

export mutation reword(staff: Staff, edit db: State, id: Text, change: Edit<Wording>) -> Wording {
  wording = change.over(wording_of(access.estimate(db, staff, id).draft.offer))
  Wording { title, address, terms, deposit } = wording
  change_estimate(edit db, staff, id, estimate => {
    estimate.reword(title, address, terms)
    estimate.set_deposit(deposit)
  })

  wording
}

// ## Work

fn work_row(plan: Plan, work: Work) -> WorkRow {
  proved require plan.offer.work.has(work)

  Line { id, name, detail, quantity, unit, unit_price } = work.line
  unit_cost = plan.unit_cost(id)
  WorkRow {
    id,
    form: WorkForm {
      name,
      detail,
      quantity,
      unit,
      unit_cost,
      unit_price,
      needed_by: work.needed_by,
    },
    cost: money.extend(unit_cost, quantity),
    price: work.line.amount(),
  }
}

fn saved_work(db: State, staff: Staff, id: Str, work_id: Int) -> WorkRow {
  plan = access.estimate(db, staff, id).draft
  work_row(plan, plan.work(work_id))
}

fn work_from(form: WorkForm, id: Int) -> Work {
  WorkForm { name, detail, quantity, unit, unit_cost: _, unit_price, needed_by } = form
  Work { line: Line { id, name, detail, quantity, unit, unit_price }, needed_by }
}

export mutation add_work(staff: Staff, edit db: State, id: Text, work: WorkForm) {
  change_estimate(edit db, staff, id, estimate => {
    estimate.add_work(work_from(work, no_id_yet), work.unit_cost)
  })
}

export mutation change_work(
  staff: Staff,
  edit db: State,
  id: Text,
  work_id: Int,
  change: Edit<WorkForm>,
) -> WorkForm {
  form = change.over(saved_work(db, staff, id, work_id).form)
  change_estimate(edit db, staff, id, estimate => {
    estimate.change_work(work_from(form, work_id), form.unit_cost)
  })

  saved_work(db, staff, id, work_id).form
}

export mutation remove_work(staff: Staff, edit db: State, id: Text, seen: Seen<WorkRow>) {
  seen.check_unchanged(saved_work(db, staff, id, seen.value.id))
  change_estimate(edit db, staff, id, estimate => estimate.remove_work(seen.value.id))
}

// Work from any proposal whose name matches, once for each price that it's been given.
export query earlier_work(staff: Staff, db: State, search: Text) -> List<WorkForm> {
  var found = List<WorkForm>()
  for id in db.estimates.all().keys() {
    plan = access.estimate(db, staff, id).draft
    for work in plan.offer.work {
      if not text_search.contains(work.line.name, search) { continue }
      form = WorkForm { ..work_row(plan, work).form, quantity: 1, needed_by: [] }
      if found.size < most_suggestions and not found.has(form) { found.push(form) }
    }
  }

  found.sorted_by(it => (Text(it.name), it.unit_price.units))
}

const most_suggestions = 30

// ## Options

fn option_row(plan: Plan, option: Option) -> OptionRow {
  Option { id, name, description, kind } = option
  work_ids = plan.offer.lines([id]).map(line => line.id)
  OptionRow { id, form: OptionForm { name, description, kind, work_ids } }
}

fn saved_option(db: State, staff: Staff, id: Str, option_id: Int) -> OptionRow {
  plan = access.estimate(db, staff, id).draft
  option_row(plan, plan.option(option_id))
}

fn option_from(form: OptionForm, id: Int, plan: Plan) -> Option {
  kind: Kind = match form.kind {
    :alternative(group) => :alternative(plan.group_spelling(group, id))
    else => form.kind
  }

  Option { id, name: form.name, description: form.description, kind }
}

export mutation add_option(staff: Staff, edit db: State, id: Text, option: OptionForm) {
  change_estimate(edit db, staff, id, estimate => {
    _ = estimate.add_option(option_from(option, no_id_yet, estimate.draft), option.work_ids)
  })
}

export mutation change_option(
  staff: Staff,
  edit db: State,
  id: Text,
  option_id: Int,
  change: Edit<OptionForm>,
) -> OptionForm {
  form = change.over(saved_option(db, staff, id, option_id).form)
  change_estimate(edit db, staff, id, estimate => {
    estimate.change_option(option_from(form, option_id, estimate.draft), form.work_ids)
  })

  saved_option(db, staff, id, option_id).form
}

export mutation remove_option(staff: Staff, edit db: State, id: Text, seen: Seen<OptionRow>) {
  seen.check_unchanged(saved_option(db, staff, id, seen.value.id))
  change_estimate(edit db, staff, id, estimate => estimate.remove_option(seen.value.id))
}

export mutation move_option(staff: Staff, edit db: State, id: Text, option_id: Int, before: Int?) {
  change_estimate(edit db, staff, id, estimate => estimate.move_option(option_id, before))
}

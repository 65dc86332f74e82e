// What a customer is offered, and what a choice of options comes to. The page and the server both
// work prices out with this. Customers are sent whole Offers, so no cost belongs in these types.
import json { Json }
import ./choice_rules
import ./deposit { Deposit }
import ./money { Price, Quantity, Usd }
import ./words { LongText, Name, ShortText }

// A piece of work, as it's charged. It keeps its id from one version to the next.
pub data Line {
  key id: Int,
  name: Name,
  detail: ShortText = "",
  quantity: Quantity,
  unit: ShortText = "",
  unit_price: Price,
}

// Work says which options need it, so there's only one of it however many of them are chosen.
pub data Work { line: Line, needed_by: List<Int> }

// A customer picks exactly one of the alternatives that share a group.
pub type Kind = always | extra | alternative(group: Name)

pub data Option { key id: Int, name: Name, description: LongText = "", kind: Kind }

pub data Offer {
  title: Name,
  address: ShortText = "",
  terms: LongText = "",
  options: List<Option> = [],
  work: List<Work> = [],
  deposit: Deposit = :nothing,
} where are_distinct(options.map(it => it.id)) and are_distinct(work.map(it => it.line.id))

pub Line is Json
pub Work is Json
pub Kind is Json
pub Option is Json
pub Offer is Json

pub fn are_distinct(ids: [Int]) -> Bool {
  claim result == (every i in 0..ids.size {
    every j in 0..i { ids[i] != ids[j] }
  })

  for i, id in ids {
    if ids[..i].has(id) { return false }
  }

  true
}

// ## Prices

pub fn Line.amount(self) -> Usd {
  // Every other claim about money is in terms of this, so none would notice a slip here.
  claim -50 < result.units * 100 - @unit_price.units * @quantity.units <= 50

  money.extend(@unit_price, @quantity)
}

pub fn Line.is_lump_sum(self) -> Bool { @quantity == 1 and @unit.is_blank() }

pub fn total_of(lines: [Line]) -> Usd {
  claim result.units == lines.sum(line => line.amount().units)

  lines.sum(line => line.amount())
}

pub fn Work.is_needed(self, chosen: [Int]) -> Bool { @needed_by.any(id => chosen.has(id)) }

// The work that's charged for the chosen options.
pub fn Offer.lines(self, chosen: [Int]) -> List<Line> {
  // Nothing is charged twice, and a piece of work is charged just when a chosen option needs it.
  claim every i in 0..result.size {
    every j in 0..i { result[i].id != result[j].id }
  }

  claim every work in @work {
    result.has(work.line) == (any id in chosen { work.needed_by.has(id) })
  }

  claim every line in result {
    any work in @work { work.line == line }
  }

  @work.filter(work => work.is_needed(chosen)).map(work => copy work.line)
}

pub fn Offer.total(self, chosen: [Int]) -> Usd {
  claim result.units == cents(@work, chosen)

  total_of(@lines(chosen))
}

// How much more the chosen options would come to if each were bought by itself.
pub fn Offer.saving(self, chosen: [Int]) -> Usd {
  @chosen_options(chosen).sum(option => @total([option.id])) - @total(chosen)
}

// What an option adds to the rest of a choice, in which it takes the place of its alternatives.
// Those that are always included come first, and each adds to the ones that are above it.
pub fn Offer.added_by(self, option: Option, chosen: [Int]) -> Usd {
  rest = if option.kind is :always { @included_before(option) } else { @beside(option, chosen) }
  @total(rest + [option.id]) - @total(rest)
}

fn Offer.included_before(self, option: Option) -> List<Int> {
  var ids = List<Int>()
  for it in @options {
    if it.id == option.id { break }
    if it.kind is :always { ids.push(it.id) }
  }

  ids
}

// How many of the chosen options need a piece of work.
pub fn Offer.sharers(self, work_id: Int, chosen: [Int]) -> Int {
  work = @work.first_where(it => it.line.id == work_id) else return 0
  work.needed_by.count(id => chosen.has(id))
}

// Buying options together is never dearer than buying them apart, and an option never lowers a
// price.
pub proof fn sharing_never_costs_more(
  offer: Offer,
  some_ids: [Int],
  other_ids: [Int],
  both: [Int],
) {
  require every id: Int { both.has(id) == (some_ids.has(id) or other_ids.has(id)) }
  claim offer.total(some_ids) <= offer.total(both) <= offer.total(some_ids) + offer.total(other_ids)

  proof sum_le(offer.work, it => it.cents_for(some_ids), it => it.cents_for(both))

  adds_up_by_work(offer.work, some_ids, other_ids, both)
}

spec fn Work.cents_for(self, chosen: [Int]) -> Int {
  if @is_needed(chosen) { @line.amount().units } else { 0 }
}

spec fn cents(work: [Work], chosen: [Int]) -> Int { work.sum(it => it.cents_for(chosen)) }

proof fn adds_up_by_work(work: [Work], some_ids: [Int], other_ids: [Int], both: [Int]) {
  require every id: Int { both.has(id) == (some_ids.has(id) or other_ids.has(id)) }
  claim cents(work, both) <= cents(work, some_ids) + cents(work, other_ids)

  if work.size > 0 {
    adds_up_by_work(work[..work.size - 1], some_ids, other_ids, both)
  }
}

// ## Choices

pub fn Offer.chosen_options(self, chosen: [Int]) -> List<Option> {
  @options.filter(option => chosen.has(option.id))
}

// Whether a customer may accept just these options.
pub fn Offer.allows(self, chosen: [Int]) -> Bool {
  claim result == choice_rules.is_allowed(self, chosen)

  chosen.all(id => @options.any(option => option.id == id))
    and @options.all(option => match option.kind {
      :always => chosen.has(option.id)
      :extra => true
      :alternative(_) => @options.count(it => it.kind == option.kind and chosen.has(it.id)) == 1
    })
}

// The allowed choice that's nearest to the wanted one, which may be for an earlier version. Of
// wanted options that are in one group, a started one stays.
pub fn Offer.settle(self, wanted: [Int], started: [Int] = []) -> List<Int> {
  claim choice_rules.carries_over(self, wanted, started, result)
  claim choice_rules.is_allowed(self, result) and are_distinct(result)
  claim choice_rules.drops_nothing_needlessly(self, wanted, result)
  claim choice_rules.adds_nothing_needlessly(self, wanted, result)

  @options.filter(option => @keeps(option, wanted, started)).map(option => option.id)
}

// So a revision that leaves the accepted choice possible starts from just that choice.
pub proof fn an_allowed_choice_stays(offer: Offer, wanted: [Int]) {
  require choice_rules.is_allowed(offer, wanted)
  claim every id: Int { offer.settle(wanted).has(id) == wanted.has(id) }
}

// With room for the started options, settling gives an allowed choice that has them all.
pub proof fn room_is_enough(offer: Offer, wanted: [Int], started: [Int]) {
  require choice_rules.has_room_for(offer, started) and every id in started { wanted.has(id) }
  claim every id in started { offer.settle(wanted, started: started).has(id) }
}

fn Offer.keeps(self, option: Option, wanted: [Int], started: [Int]) -> Bool {
  match option.kind {
    :always => true
    :extra => wanted.has(option.id)
    :alternative(_) => {
      pick = @options.first_where(
        it => it.kind == option.kind and wanted.has(it.id) and started.has(it.id)
      )?.id else @options.first_where(it => it.kind == option.kind and wanted.has(it.id))?.id
      (pick else @options.first_where(it => it.kind == option.kind)?.id) == option.id
    }
  }
}

// The choice after ticking an option, which unticks its alternatives.
pub fn Offer.with_option(self, chosen: [Int], option: Option) -> List<Int> {
  @settle(@beside(option, chosen) + [option.id])
}

// The chosen options that can stay beside this one.
fn Offer.beside(self, option: Option, chosen: [Int]) -> List<Int> {
  @chosen_options(chosen)
    .filter(
      it => it.id != option.id and not (it.kind is :alternative(_) and it.kind == option.kind)
    )
    .map(it => it.id)
}

pub fn Offer.without_option(self, chosen: [Int], option: Option) -> List<Int> {
  @settle(chosen.filter(id => id != option.id))
}

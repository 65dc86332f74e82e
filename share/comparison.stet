// How one price differs from another, line by line.
import ./choice_rules
import ./deposit { Deposit }
import ./money { Usd }
import ./offer { Line, Offer, total_of }
import ./words { isolated }

// A line that's `kept` is in both prices, and may have changed.
pub type Change = added(Line) | removed(Line) | kept(before: Line, after: Line)

pub fn Change.before(self) -> Line? {
  match self {
    :added(_) => none
    :removed(line) | :kept(line, _) => line
  }
}

pub fn Change.after(self) -> Line? {
  match self {
    :removed(_) => none
    :added(line) | :kept(_, line) => line
  }
}

// The line as it was last worded.
pub fn Change.line(self) -> Line {
  match self {
    :added(line) | :removed(line) | :kept(_, line) => line
  }
}

pub fn Change.is_same(self) -> Bool {
  // So leaving these lines out of a list doesn't change what it adds up to.
  claim if result { @difference() == 0 }

  self is :kept(before, after) and before == after
}

pub fn Change.difference(self) -> Usd {
  match self {
    :added(line) => line.amount()
    :removed(line) => -line.amount()
    :kept(before, after) => after.amount() - before.amount()
  }
}

spec fn net_cents(changes: [Change]) -> Int { changes.sum(it => it.difference().units) }

// Pairs the lines by their ids. They come in the new price's order, and then those that have gone.
pub fn compare(before: [Line], after: [Line]) -> List<Change> {
  // The differences add up to the cent.
  claim net_cents(result) == total_of(after).units - total_of(before).units

  // No line of either price is hidden, and none is made up.
  claim result.filter_map(it => it.after()) == after
  claim is_permutation(result.filter_map(it => it.before()), before)

  // Two lines are only paired if they're the same piece of work.
  claim every change in result {
    if change is :kept(was, now) { was.id == now.id }
  }

  // And the same work is never shown as removed and added again.
  claim every one in result {
    every other in result {
      if one is :added(now) and other is :removed(was) { was.id != now.id }
    }
  }

  var changes = List<Change>(), unpaired: List<Line> = before
  for done, line in after {
    invariant changes.filter_map(it => it.after()) == after[..done]
    invariant is_permutation(changes.filter_map(it => it.before()) + unpaired, before)
    invariant every change in changes {
      change is not :removed(_) and if change is :added(now) { unpaired.all(it => it.id != now.id) }
    }

    match unpaired.find_where(it => it.id == line.id) {
      some(at) => changes.push(:kept(unpaired.remove(at), line))
      none => changes.push(:added(line))
    }
  }

  for done, line in unpaired {
    invariant changes.filter_map(it => it.after()) == after
    invariant is_permutation(changes.filter_map(it => it.before()) + unpaired[done..], before)
    invariant every change in changes {
      match change {
        :added(now) => unpaired.all(it => it.id != now.id)
        :removed(was) => unpaired.has(was)
        :kept(_, _) => true
      }
    }

    changes.push(:removed(line))
  }

  proof differences_add_up(changes)
  proof permutation_sum(changes.filter_map(it => it.before()), before, it => it.amount().units)
  prove cents(changes.filter_map(it => it.before())) == cents(before)
  prove cents(changes.filter_map(it => it.after())) == cents(after)
  prove net_cents(changes) == cents(after) - cents(before)
  changes
}

spec fn cents(lines: [Line]) -> Int { lines.sum(it => it.amount().units) }

proof fn differences_add_up(changes: [Change]) {
  claim net_cents(changes)
    == cents(changes.filter_map(it => it.after())) - cents(changes.filter_map(it => it.before()))

  if changes.size > 0 { differences_add_up(changes[..changes.size - 1]) }
}

// A piece of text, other than a line's, that a revision changes.
pub data Rewording { label: Text, before: Text, after: Text }

// All that a revision does to a customer's accepted choice.
pub data Revision {
  chosen: List<Int>,  // The accepted choice, as near as the new version allows.
  changes: List<Change>,
  options_dropped: List<Text>,
  options_added: List<Text>,
  rewordings: List<Rewording>,
  deposit_before: Deposit,
  deposit_after: Deposit,
}

pub fn revise(
  accepted: Offer,
  accepted_choice: [Int],
  revised: Offer,
  started: [Int] = [],
) -> Revision {
  claim accepted.total(accepted_choice).units + net_cents(result.changes)
    == revised.total(result.chosen).units

  // It starts from an allowed choice, which is the accepted one as far as that's still possible.
  claim choice_rules.is_allowed(revised, result.chosen)
  claim choice_rules.carries_over(revised, accepted_choice, started, result.chosen)
  claim choice_rules.drops_nothing_needlessly(revised, accepted_choice, result.chosen)
  claim choice_rules.adds_nothing_needlessly(revised, accepted_choice, result.chosen)

  // A started option stays, in any version that could be issued.
  claim if choice_rules.has_room_for(revised, started)
      and started.all(id => accepted_choice.has(id)) {
    every id in started { result.chosen.has(id) }
  }

  // Its lines are just those of the accepted price and of the new one.
  claim is_permutation(
    result.changes.filter_map(it => it.before()),
    accepted.lines(accepted_choice),
  )
  claim result.changes.filter_map(it => it.after()) == revised.lines(result.chosen)

  // No option leaves the choice or joins it without being named.
  claim every option in accepted.options {
    if accepted_choice.has(option.id) and not result.chosen.has(option.id) {
      result.options_dropped.has(option.name)
    }
  }

  claim every option in revised.options {
    if result.chosen.has(option.id) and not accepted_choice.has(option.id) {
      result.options_added.has(option.name)
    }
  }

  chosen = revised.settle(accepted_choice, started: started)
  Revision {
    chosen,
    changes: compare(accepted.lines(accepted_choice), revised.lines(chosen)),
    options_dropped: option_names(accepted, accepted_choice.filter(id => not chosen.has(id))),
    options_added: option_names(revised, chosen.filter(id => not accepted_choice.has(id))),
    rewordings: rewordings(accepted, accepted_choice, revised),
    deposit_before: accepted.deposit,
    deposit_after: revised.deposit,
  }
}

fn option_names(offer: Offer, ids: [Int]) -> List<Text> {
  offer.chosen_options(ids).map(option => Text(option.name))
}

fn rewordings(accepted: Offer, accepted_choice: [Int], revised: Offer) -> List<Rewording> {
  var all: List<Rewording> = [
    Rewording { label: "Title", before: accepted.title, after: revised.title },
    Rewording { label: "Address", before: accepted.address, after: revised.address },
  ]

  for was in accepted.chosen_options(accepted_choice) {
    now = revised.options.first_where(it => it.id == was.id) else continue
    all.push(Rewording { label: "Name of {isolated(was.name)}", before: was.name, after: now.name })
    all.push(Rewording {
      label: "Description of {isolated(now.name)}",
      before: was.description,
      after: now.description,
    })
  }

  all.push(Rewording { label: "Terms", before: accepted.terms, after: revised.terms })
  all.filter(it => it.before != it.after)
}

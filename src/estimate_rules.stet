// How an estimate may change, and how it has to match its proposal. src/state.stet holds every
// change to these.
import ../share/offer { Offer }
import ./estimate { Estimate }
import ./proposal { Proposal }

// The book finds an accepted version's costs by its number, and would panic if they were missing.
pub fn has_a_plan_for_each_version(estimate: Estimate, proposal: Proposal) -> Bool {
  estimate.issued.size == proposal.versions.size
    and every i, plan in estimate.issued { plan.offer == proposal.versions[i].offer }
}

// Unless the draft goes back to a version, whatever is new in it has an id that nothing has had.
pub fn uses_no_id_again(before: Estimate, after: Estimate) -> Bool {
  after.next_id >= before.next_id
    and (adds_only_ids_from(before.next_id, before.draft.offer, after.draft.offer)
      or before.issued.any(plan => plan.offer == after.draft.offer))
}

fn adds_only_ids_from(least: Int, before: Offer, after: Offer) -> Bool {
  after.work.all(now => now.line.id >= least or before.work.any(was => was.line.id == now.line.id))
    and after.options.all(now => now.id >= least or before.options.any(was => was.id == now.id))
}

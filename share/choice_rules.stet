// Which options may be chosen together, in the words of NOTES.md. `Offer.allows` is what decides,
// and the claims and the server's rules check it against this. So neither may call the other.
import ./offer { Offer, Option }

pub fn is_allowed(offer: Offer, chosen: [Int]) -> Bool {
  are_offered(offer.options, chosen)
    and has_what_is_always_included(offer.options, chosen)
    and has_a_pick_from_each_group(offer.options, chosen)
    and has_no_rivals(offer.options, chosen)
}

// Whether these are different alternatives in the same group.
pub fn are_rivals(one: Option, other: Option) -> Bool {
  one.kind is :alternative(_) and one.kind == other.kind and one.id != other.id
}

fn are_offered(options: [Option], chosen: [Int]) -> Bool {
  chosen.all(id => options.any(it => it.id == id))
}

fn has_what_is_always_included(options: [Option], chosen: [Int]) -> Bool {
  options.all(it => it.kind is not :always or chosen.has(it.id))
}

fn has_a_pick_from_each_group(options: [Option], chosen: [Int]) -> Bool {
  options.all(option => {
    option.kind is not :alternative(_)
      or options.any(pick => pick.kind == option.kind and chosen.has(pick.id))
  })
}

fn has_no_rivals(options: [Option], chosen: [Int]) -> Bool {
  not options.any(one => {
    chosen.has(one.id) and options.any(other => chosen.has(other.id) and are_rivals(one, other))
  })
}

// Which options may be chosen together, in the words of README.md. `Offer.allows` is what decides,
// and the claims and the server's rules check it against this. So neither may call the other.
import ./offer { Offer, Option }

pub fn is_allowed(offer: Offer, chosen: [Int]) -> Bool {
  are_offered(offer.options, chosen)
    and has_what_is_always_included(offer.options, chosen)
    and has_a_pick_from_each_group(offer.options, chosen)
    and has_no_rivals(offer.options, chosen)
}

// Whether these are different alternatives in the same group.
pub fn are_rivals(one: Option, other: Option) -> Bool {
  one.kind is :alternative(_) and one.kind == other.kind and one.id != other.id
}

fn are_offered(options: [Option], chosen: [Int]) -> Bool {
  chosen.all(id => options.any(it => it.id == id))
}

fn has_what_is_always_included(options: [Option], chosen: [Int]) -> Bool {
  options.all(it => it.kind is not :always or chosen.has(it.id))
}

fn has_a_pick_from_each_group(options: [Option], chosen: [Int]) -> Bool {
  options.all(option => {
    option.kind is not :alternative(_)
      or options.any(pick => pick.kind == option.kind and chosen.has(pick.id))
  })
}

fn has_no_rivals(options: [Option], chosen: [Int]) -> Bool {
  not options.any(one => {
    chosen.has(one.id) and options.any(other => chosen.has(other.id) and are_rivals(one, other))
  })
}

// Whether all of these can be in one allowed choice, as `offer.room_is_enough` proves.
pub fn has_room_for(offer: Offer, started: [Int]) -> Bool {
  are_offered(offer.options, started) and has_no_rivals(offer.options, started)
}

// ## Carrying a choice over

// Whether `chosen` is what becomes of `wanted`, which may be for an earlier version of the offer.
pub spec fn carries_over(offer: Offer, wanted: [Int], started: [Int], chosen: [Int]) -> Bool {
  every i, option in offer.options {
    chosen.has(option.id) == match option.kind {
      :always => true
      :extra => wanted.has(option.id)
      :alternative(_) => if any it in offer.options {
        it.kind == option.kind and wanted.has(it.id) and started.has(it.id)
      } {
        wanted.has(option.id) and started.has(option.id) and every j in 0..i {
          not (offer.options[j].kind == option.kind
            and wanted.has(offer.options[j].id)
            and started.has(offer.options[j].id))
        }
      } else if any it in offer.options { it.kind == option.kind and wanted.has(it.id) } {
        wanted.has(option.id) and every j in 0..i {
          not (offer.options[j].kind == option.kind and wanted.has(offer.options[j].id))
        }
      } else {
        every j in 0..i { offer.options[j].kind != option.kind }
      }
    }
  }
}

// A wanted option that's still offered only gives way to a rival that was wanted too.
pub spec fn drops_nothing_needlessly(offer: Offer, wanted: [Int], chosen: [Int]) -> Bool {
  every option in offer.options {
    if wanted.has(option.id) and not chosen.has(option.id) {
      any rival in offer.options {
        are_rivals(option, rival) and wanted.has(rival.id) and chosen.has(rival.id)
      }
    }
  }
}

// An option that wasn't wanted is only added if it's always included, or to fill an empty group.
pub spec fn adds_nothing_needlessly(offer: Offer, wanted: [Int], chosen: [Int]) -> Bool {
  every option in offer.options {
    if chosen.has(option.id) and not wanted.has(option.id) {
      option.kind is not :extra and every rival in offer.options {
        not (are_rivals(option, rival) and wanted.has(rival.id))
      }
    }
  }
}

// Marking options as started, so that no later choice drops them.
part of proposal

// An option that was marked as started, with the name that it had then.
pub data StartMark { option_id: Int, name: Name, done: Stamp, undone: Stamp? = none }

pub fn StartMark.stands(self) -> Bool { @undone is none }

// A revision may have renamed the option since.
fn StartMark.name_in(self, offer: Offer) -> Name {
  offer.options.first_where(it => it.id == @option_id)?.name else @name
}

// The ids of the options that are started.
pub fn Proposal.started(self) -> List<Int> {
  @starts.filter(it => it.stands()).map(it => it.option_id)
}

// Why no choice from this offer could have all the started options, if none could.
pub fn Proposal.obstacles_in(self, offer: Offer) -> List<Text> {
  claim result.is_empty() == choice_rules.has_room_for(offer, @started())

  removed = @starts
    .filter(start => start.stands() and not offer.options.any(it => it.id == start.option_id))
    .map(
      it => "“{isolated(it.name_in(@offer_in_force()))}” has been started, so it can't be removed."
    )
  kept = offer.chosen_options(@started())
  removed + kept.filter_map(option => {
    :alternative(group) = option.kind else return none
    first = try kept.first_where(it => it.kind == option.kind)
    if first.id == option.id { return none }
    "“{isolated(first.name)}” and “{isolated(option.name)}” have both been started, so they can't both be alternatives for “{isolated(group)}”."
  })
}

pub fn Proposal.mark_started(edit self, option_id: Int, done: Stamp) {
  claim if history_rules.has_room(old self, done.at) { history_rules.has_room(self, done.at) }

  @check_in_progress()
  chosen = @agreement()?.chosen else fail calls.invalid(never_accepted)
  option = @offer_in_force().chosen_options(chosen).first_where(it => it.id == option_id)
    else fail calls.invalid("That option isn't in the accepted choice, so it can't be started.")
  if @started().has(option_id) { return }

  var marked = copy self
  marked.starts.push(StartMark { option_id, name: option.name, done })
  if @has_open_version(done.at)
      and not marked.obstacles_in(@open_offer(@versions.size, done.at)).is_empty() {
    fail calls.invalid(
      "Version {@versions.size} is open, and couldn't be accepted with “{isolated(option.name)}” started. Withdraw it first."
    )
  }

  self = marked
}

pub fn Proposal.unmark_started(edit self, option_id: Int, undone: Stamp) {
  claim if history_rules.has_room(old self, undone.at) { history_rules.has_room(self, undone.at) }

  @check_in_progress()
  @starts = @starts.map(it => {
    if it.stands() and it.option_id == option_id { StartMark { ..it, undone } } else { copy it }
  })
}

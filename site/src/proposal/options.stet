// The options to choose from, each with what it adds to the rest of the choice.
import ../../../share/offer { Kind, Offer, Option }
import ../../../share/words { isolated }
import ../formats { StartedBadge, usd }

pub view OptionCards(
  offer: Offer,
  chosen: List<Int>,
  started: List<Int> = [],
  is_locked: Bool,
  on.change: List<Int>,
) {
  for kind in kinds_in_order(offer) key heading(kind) + label_of(kind) {
    <fieldset class="options" disabled={is_locked}>
      <legend>{isolated(heading(kind))} <small>{label_of(kind)}</small></legend>
      for option in offer.options if option.kind == kind {
        <OptionCard
          offer={offer}
          option={option}
          chosen={chosen}
          started={started}
          on.change={on.change(value)}
        />
      }
    </fieldset>
  }
}

fn kinds_in_order(offer: Offer) -> List<Kind> {
  var kinds = List<Kind>()
  for option in offer.options {
    if not kinds.has(option.kind) { kinds.push(copy option.kind) }
  }

  kinds
}

fn heading(kind: Kind) -> Text {
  match kind {
    :always => "The job"
    :extra => "Extras"
    :alternative(group) => group
  }
}

table label_of(kind: Kind) -> Text {
  :always         => "Always included"
  :extra          => "Check any that you'd like"
  :alternative(_) => "Choose one"
}

view OptionCard(
  offer: Offer,
  option: Option,
  chosen: List<Int>,
  started: List<Int>,
  on.change: List<Int>,
) {
  live is_chosen = chosen.has(option.id)
  live is_started = started.has(option.id)
  live alone = offer.total([option.id])
  live added = offer.added_by(option, chosen)

  <label class="option" class.chosen={@is_chosen}>
    if option.kind is :alternative(_) {
      <input
        type="radio"
        name="group-{offer.options.find_where(it => it.kind == option.kind) else 0}"
        aria-label={option.name}
        checked={@is_chosen}
        disabled={offer.chosen_options(started).any(it => it.kind == option.kind)}
        on.change={on.change(offer.with_option(chosen, option))}
      />
    } else {
      <input
        type="checkbox"
        aria-label={option.name}
        checked={@is_chosen}
        disabled={option.kind is :always or @is_started}
        on.change={on.change(
          if checked {
            offer.with_option(chosen, option)
          } else {
            offer.without_option(chosen, option)
          }
        )}
      />
    }
    <strong>
      {isolated(option.name)} if @is_started { <StartedBadge/> }
    </strong>
    <span class="about">
      if not option.description.is_blank() { <span class="typed">{option.description}</span> }
      <small>{formats.dotted(offer.lines([option.id]).map(line => Text(line.name)))}</small>
      if @added < @alone {
        <small class="sharing">
          "{usd(@alone - @added)} less than by itself, since it shares work with your other choices."
        </small>
      }
    </span>
    <span class="price">
      if option.kind is :always { "{usd(@added)}" } else { "+{usd(@added)}" }
    </span>
  </label>
}

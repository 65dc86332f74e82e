// Where the roofers say how far an accepted job has got.
import ../../../share/offer { Option }
import ../../../src/office
import ../../../src/proposals { Agreement, Shown }
import ../formats { StartedBadge }

pub view Progress(shown: Shown, agreement: Agreement) {
  <div class="card stack progress">
    <h2>"Progress"</h2>
    <ul class="list">
      for option in agreement.offer.chosen_options(agreement.chosen) {
        <OptionProgress shown={shown} option={option}/>
      }
    </ul>
    <small class="muted">
      "The customer can't drop a started option, and the deposit is due from the first."
    </small>
  </div>
}

view OptionProgress(shown: Shown, option: Option) {
  live is_started = shown.started.has(option.id)

  <li>
    <div class="titled">
      <span>
        {option.name} if @is_started { <StartedBadge/> }
      </span>
    </div>
    if @is_started {
      <button
        class="small ghost"
        aria-label="Undo the start of {option.name}"
        on.click={await Server.office.set_started(shown.id, option.id, false)}
      >
        "Undo"
      </button>
    } else {
      <button
        class="small"
        aria-label="Mark as started: {option.name}"
        on.click={await Server.office.set_started(shown.id, option.id, true)}
      >
        "Mark as started"
      </button>
    }
  </li>
}

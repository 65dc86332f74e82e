// Where the roofers say how far an accepted job has got.
import widgets/dialog
import ../../../share/offer { Option }
import ../../../share/words { isolated }
import ../../../src/office
import ../../../src/proposals { Agreement, Shown }
import ../formats { StartedBadge }

pub view Progress(shown: Shown, agreement: Agreement) {
  live is_finished = shown.status is :finished | :paid

  action finish() {
    skip if running

    if await dialog.confirm(
      "Finish this job?",
      detail: "The whole balance will be due, and {isolated(shown.customer)} will be told that it's finished.",
      accept: "Finish it",
    ) {
      await Server.office.finish(shown.id)
    }
  }

  <div class="card stack progress">
    <h2>"Progress"</h2>
    <ul class="list">
      for option in agreement.offer.chosen_options(agreement.chosen) {
        <OptionProgress shown={shown} option={option} is_locked={@is_finished}/>
      }
    </ul>
    if @is_finished {
      <small class="muted">"To change a mark or issue a revision, reopen the job."</small>
      <button on.click={await Server.office.reopen(shown.id)}>"Reopen the job"</button>
    } else {
      <small class="muted">
        "The customer can't drop a started option. The deposit is due once any is started."
      </small>
      <button on.click={finish()}>"Finish the job"</button>
    }
  </div>
}

view OptionProgress(shown: Shown, option: Option, is_locked: Bool) {
  live is_started = shown.started.has(option.id)

  <li>
    <div class="titled">
      <span>
        {isolated(option.name)} if @is_started { <StartedBadge/> }
      </span>
    </div>
    if @is_started {
      <button
        class="small ghost"
        aria-label="Undo the start of {option.name}"
        disabled={is_locked}
        on.click={await Server.office.set_started(shown.id, option.id, false)}
      >
        "Undo"
      </button>
    } else {
      <button
        class="small"
        aria-label="Mark as started: {option.name}"
        disabled={is_locked}
        on.click={await Server.office.set_started(shown.id, option.id, true)}
      >
        "Mark as started"
      </button>
    }
  </li>
}

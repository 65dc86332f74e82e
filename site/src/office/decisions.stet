// What a roofer can do with a proposal as a whole.
import calls
import icons { Icon }
import locale
import router
import widgets/dialog
import widgets/menus
import widgets/toasts
import ../../../share/comparison
import ../../../share/words { isolated }
import ../../../src/drafting { Worksheet }
import ../../../src/office { Summary }
import ../../../src/proposals { Shown }
import ../formats { usd }
import ../layout { DialogButtons, Field }
import ../proposal/revision { RevisionDetails }
import ./start_dialog { StartDialog }

pub view Decisions(summary: Summary, sheet: Worksheet, on.reset_draft, on.issue) {
  var is_issuing = false
  var is_copying = false

  // The version that the dialog opened with. A newer one mustn't get the time in its place.
  var extending: Int? = none
  live decision = calls.deciding_on(summary.basis)
  live latest = summary.basis.versions
  live is_taken_back = summary.status is :taken_back
  live is_in_progress = summary.status is not (:taken_back | :finished | :paid)

  action withdraw() {
    skip if running

    number = @latest
    detail =
      "The customer won't be able to accept it. Any price that they've accepted still stands."
    if await dialog.confirm(
      "Withdraw version {number}?",
      detail: detail,
      accept: "Withdraw",
      is_destructive: true,
    ) {
      await Server.office.withdraw(summary.basis.id, number)
    }
  }

  action take_back() {
    skip if running

    if await dialog.confirm(
      "Take this proposal back from {isolated(summary.customer)}?",
      detail: "They won't see any of it again, and won't be told. You'll keep the record, and can copy it for another customer. This can't be undone.",
      accept: "Take it back",
      is_destructive: true,
    ) {
      await Server.office.take_back(summary.basis.id)
    }
  }

  action restore(number: Int) {
    skip if running

    if await dialog.confirm(
      "Replace the draft with version {number}?",
      accept: "Replace",
      is_destructive: true,
    ) {
      await Server.office.restore(@decision.seen, number)
      on.reset_draft()
    }
  }

  action delete() {
    skip if running

    if await dialog.confirm(
      "Delete “{isolated(summary.title)}”?",
      accept: "Delete",
      is_destructive: true,
    ) {
      await Server.office.delete(@decision.seen)
      router.replace("/")
    }
  }

  <div class="row screen-only">
    <menus.Menu class="icon" aria-label="More">
      view label() { <Icon name={icons.ellipsis}/> }
      <menus.MenuItem on.click={@is_copying = true}>"Copy for another job"</menus.MenuItem>
      for number in reverse 1..=@latest key number {
        <menus.MenuItem on.click={restore(number)}>
          "Reset the draft to version {number}"
        </menus.MenuItem>
      }
      if @is_in_progress and summary.issued?.latest.standing is some(:open | :declined | :expired) {
        <menus.MenuItem on.click={@extending = @latest}>"Give more time"</menus.MenuItem>
      }
      if summary.issued?.latest.standing is some(:open | :declined) {
        <menus.MenuItem on.click={withdraw()}>"Withdraw version {@latest}"</menus.MenuItem>
      }
      if @latest > 0 and summary.basis.acceptances == 0 and not @is_taken_back {
        <menus.MenuItem on.click={take_back()}>"Take back this proposal"</menus.MenuItem>
      }
      if @latest == 0 {
        <menus.MenuItem on.click={delete()}>"Delete this draft"</menus.MenuItem>
      }
    </menus.Menu>
    if @is_in_progress {
      <button class.primary={summary.has_changes} on.click={@is_issuing = true}>
        <Icon name={icons.send}/>
        if @latest == 0 { "Issue proposal" } else { "Issue revision" }
      </button>
    }
  </div>
  if @is_issuing {
    <IssueDialog
      summary={summary}
      sheet={sheet}
      on.close={@is_issuing = false}
      on.issue={on.issue()}
    />
  }
  if @extending is some(number) and summary.issued is some(shown) {
    <MoreTimeDialog shown={shown} number={number} on.close={@extending = none}/>
  }
  if @is_copying {
    <StartDialog copy_of={summary.basis.id} on.close={@is_copying = false}/>
  }
}

view IssueDialog(summary: Summary, sheet: Worksheet, on.close, on.issue) {
  live decision = calls.deciding_on(summary.basis)

  <dialog.AlertDialog class="wide-dialog" aria-label="Issue" on.close={on.close()}>
    <form
      on.submit={
        await Server.office.issue(@decision.seen, form)
        toasts.show("It's on its way to {isolated(summary.customer)}.", kind: :success)
        on.issue()
        on.close()
      }
    >
      <h2>"Issue version {summary.basis.versions + 1} to {isolated(summary.customer)}"</h2>
      for i, problem in sheet.problems key i { <p class="alert danger">{problem}</p> }
      if not summary.has_changes {
        <p class="alert">"The draft hasn't changed. Issuing it again lets them choose afresh."</p>
      }
      <div><label>"A note to go with it" <textarea name="note" autofocus></textarea></label></div>
      <Field label="Days that it stays open" name="days" inputmode="numeric" value="30" required/>
      if summary.issued is some(shown) and shown.agreements.last() is some(agreement) {
        revision =
          comparison.revise(agreement.offer, agreement.chosen, sheet.offer, started: shown.started)
        <RevisionDetails label="What changes for them" revision={revision}/>
        <p>
          if revision.chosen.is_empty() {
            "None of the options that they accepted is left. Their accepted price of {usd(agreement.total)} stands until they pick another option and accept."
          } else {
            "Their price would go from {usd(agreement.total)} to {usd(sheet.offer.total(revision.chosen))}, if they accept."
          }
        </p>
      }
      <DialogButtons action="Issue it" on.cancel={on.close()}/>
    </form>
  </dialog.AlertDialog>
}

view MoreTimeDialog(shown: Shown, number: Int, on.close) {
  live deadline = locale.date_time(shown.latest.expires_at)

  <dialog.AlertDialog class="form-dialog" aria-label="More time" on.close={on.close()}>
    <form
      key="{shown.id} {number}"
      on.submit={
        await Server.office.give_more_time(shown.id, number, form)
        toasts.show("{isolated(shown.customer)} has more time.", kind: :success)
        on.close()
      }
    >
      <h2>"Give {isolated(shown.customer)} more time for version {number}"</h2>
      if shown.latest.number == number {
        match shown.latest.standing {
          :open | :declined => <p>"It's open until {@deadline}."</p>
          :expired => <p>"It expired on {@deadline}."</p>
          else => {}
        }
      }
      <Field label="Days from now" name="days" inputmode="numeric" value="14" required autofocus/>
      <small class="muted">
        "They'll be mailed that they have more time. The draft isn't sent."
      </small>
      <DialogButtons action="Give the time" on.cancel={on.close()}/>
    </form>
  </dialog.AlertDialog>
}

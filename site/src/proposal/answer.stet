// Accepting or declining the latest version.
import locale
import widgets/dialog
import widgets/toasts
import ../../../src/proposals { Choice, Shown }
import ../formats { signed, usd }
import ../layout { DialogButtons, Field }
import ./bill { DepositTerms, NewBalance }

pub view Answer(shown: Shown, chosen: List<Int>) {
  // The choice as it was reviewed. A mark can change `chosen`, but mustn't change what's signed.
  var signing: List<Int>? = none
  live is_revision = not shown.agreements.is_empty()

  action decline() {
    skip if running

    number = shown.latest.number
    detail = "We'll tell the roofer. You can still change your mind until it expires."
    if await dialog.confirm("Decline version {number}?", detail: detail, accept: "Yes, decline") {
      await Server.proposals.decline(shown.id, number)
    }
  }

  if shown.may_answer {
    if chosen.is_empty() {
      <p class="alert warning" role="status">"Choose at least one option to accept."</p>
    }
    <button class="primary" disabled={chosen.is_empty()} on.click={@signing = chosen}>
      "Review and accept"
    </button>
    if shown.latest.standing is :open {
      <button class="ghost" on.click={decline()}>
        if @is_revision { "Keep my accepted price" } else { "Decline" }
      </button>
    }
  }
  <small class="muted">"Open until {locale.date_time(shown.latest.expires_at)}."</small>
  if @signing is some(reviewed) {
    <Signing shown={shown} chosen={reviewed} on.close={@signing = none}/>
  }
}

// Its screen starts over with each new version, so this can't come to show one that wasn't read.
view Signing(shown: Shown, chosen: List<Int>, on.close) {
  live offer = shown.latest.offer
  live choice = Choice { version: shown.latest.number, chosen, total: @offer.total(chosen) }

  <dialog.Dialog class="form-dialog" aria-label="Accept" on.close={on.close()}>
    <form
      on.submit={
        await Server.proposals.accept(shown.id, @choice, form)
        toasts.show("Thank you. Your price is agreed.", kind: :success)
      }
    >
      <h2>"Accept version {@choice.version} for {usd(@choice.total)}"</h2>
      <ul class="chosen-options">
        for option in @offer.chosen_options(chosen) { <li>{option.name}</li> }
      </ul>
      if shown.agreements.last() is some(was) {
        <p>
          "This replaces the {usd(was.total)} that you accepted, a difference of {signed(@choice.total - was.total)}."
        </p>
      }
      if shown.dues is some(dues) { <NewBalance price={@choice.total} paid={dues.paid}/> }
      <DepositTerms deposit={@offer.deposit} price={@choice.total}/>
      <p class="muted">
        "You're agreeing to this work and its terms. The price then stands, unless you accept a revision."
      </p>
      <Field
        label="Type your name to sign"
        name="signature"
        required
        autocomplete="name"
        autofocus
      />
      <DialogButtons action="Accept and sign" on.cancel={on.close()}/>
    </form>
  </dialog.Dialog>
}

// Recording a payment or a refund, and voiding one.
import icons { Icon }
import locale
import widgets/dialog
import ../../../share/money { Usd }
import ../../../src/ledger { Direction, Dues }
import ../../../src/payments { EntryForm }
import ../../../src/proposals { Payment, Shown }
import ../formats { owed, usd }
import ../layout { DialogButtons, Field }
import ../proposal/payments as payments_view { Payments }

type Doing = nothing | recording(Direction) | voiding(Payment)

pub view OfficePayments(shown: Shown, dues: Dues) {
  var doing = Doing.nothing

  <Payments dues={dues} payments={shown.payments} may_void on.void={@doing = :voiding(value)}>
    <div class="row">
      <button on.click={@doing = :recording(:payment)}>
        <Icon name={icons.plus}/>"Record a payment"
      </button>
      <button class="ghost" on.click={@doing = :recording(:refund)}>"Record a refund"</button>
    </div>
  </Payments>
  match @doing {
    :nothing => {}
    :recording(direction) => <RecordDialog
      id={shown.id}
      direction={direction}
      dues={dues}
      on.close={@doing = :nothing}
    />
    :voiding(payment) => <VoidDialog id={shown.id} payment={payment} on.close={@doing = :nothing}/>
  }
}

view RecordDialog(id: Text, direction: Direction, dues: Dues, on.close) {
  var today = locale.local_date(Clock.now()) else panic("a device knows its own time zone")

  fn record(entry: EntryForm) {
    is_overpayment = entry.direction is :payment and entry.amount > dues.balance
    if is_overpayment and not await confirm_overpayment(entry.amount, dues.balance) { return }
    await Server.payments.record(id, entry, is_overpayment)
    await on.close()
  }

  <dialog.AlertDialog
    class="form-dialog"
    aria-label="Record a {direction.name}"
    on.close={on.close()}
  >
    // allow(unchecked-edit): it only adds an entry, and suggests today's date.
    <form key="{id} {direction.name}" on.submit={await record(form)}>
      <h2>"Record a {direction.name}"</h2>
      <p class="muted">
        "Paid: {usd(dues.paid)} · Balance: {owed(dues.balance)} · Due now: {usd(dues.due_now)}"
      </p>
      <input type="hidden" name="direction" value={direction.name}/>
      <div class="fields">
        <Field
          label="Amount"
          name="amount"
          inputmode="decimal"
          autocomplete="off"
          required
          autofocus
        />
        <Field label="Date" name="date" type="date" value="{@today}" required/>
      </div>
      <Field label="Note (optional)" name="note" autocomplete="off"/>
      <small class="muted">"The customer sees this note."</small>
      <DialogButtons action="Record it" on.cancel={on.close()}/>
    </form>
  </dialog.AlertDialog>
}

fn confirm_overpayment(amount: Usd, balance: Usd) -> Bool {
  await dialog.confirm(
    "Record more than the balance?",
    detail: "A payment of {usd(amount)} would leave a credit of {usd(amount - balance)}.",
    accept: "Record it anyway",
  )
}

view VoidDialog(id: Text, payment: Payment, on.close) {
  <dialog.AlertDialog class="form-dialog" aria-label="Void" on.close={on.close()}>
    <form
      key="{id} {payment.number}"
      on.submit={
        await Server.payments.void(id, payment.number, form)
        on.close()
      }
    >
      <h2>
        "Void the {payment.direction.name} of {usd(payment.amount)} on {locale.date(payment.date)}"
      </h2>
      <Field label="Reason" name="reason" autocomplete="off" required autofocus/>
      <small class="muted">
        "It stays in the list, marked as void, and the customer sees the reason. This can't be undone."
      </small>
      <DialogButtons action="Void it" on.cancel={on.close()}/>
    </form>
  </dialog.AlertDialog>
}

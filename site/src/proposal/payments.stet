// What's been paid on an accepted job, and what's left to pay.
import fields
import locale
import extra/data_table
import ../../../share/money { Usd }
import ../../../share/words { isolated }
import ../../../src/ledger { Dues }
import ../../../src/proposals { Payment }
import ../formats { owed, usd }

// `children` goes beside the heading.
pub view Payments(
  dues: Dues,
  payments: List<Payment>,
  children: view() = view() {},
  may_void: Bool = false,
  on.void: Payment,
) {
  <div class="stack payments screen-only">
    <div class="row"><h2>"Payments"</h2>children()</div>
    <dl class="stats dues">
      <div><dt>"Paid"</dt><dd>{usd(dues.paid)}</dd></div>
      <div><dt>"Balance"</dt><dd>{owed(dues.balance)}</dd></div>
      <div><dt>"Due now"</dt><dd>{usd(dues.due_now)}</dd></div>
    </dl>
    if payments.is_empty() {
      <p class="muted">"No payments have been recorded."</p>
    } else {
      <EntryTable payments={payments} may_void={may_void} on.void={on.void(value)}/>
    }
  </div>
}

data Row { number: Int, entry: Text, date: Text, amount: Usd }
Row is fields.Fields

fn Row.new(payment: Payment) -> Row {
  Row {
    number: payment.number,
    entry: payment.direction.label,
    date: locale.date(payment.date),
    amount: payment.amount,
  }
}

view EntryTable(payments: List<Payment>, may_void: Bool, on.void: Payment) {
  live rows = payments.map(it => Row(it))
  live columns = [
    data_table.column("entry", "Entry", sortable: false, cell_class: "wrap"),
    data_table.column("date", "Date", sortable: false, width: 128),
    data_table.column("amount", "Amount", sortable: false, width: 136),
  ]
  live table = data_table.table(@rows, row => "{row.number}", @columns, is_paged: false)

  <data_table.Table table={@table} label="Payments and refunds">
    view cell(row, field) {
      payment = payments.get(row.number) else return
      match field {
        "entry" => <div class="titled">
          <span class="row">
            <span>{row.entry}</span>
            if payment.void_reason is not none {
              <span class="badge danger">"Void"</span>
            } else if may_void {
              <button
                class="link"
                aria-label="Void entry {row.number + 1}"
                on.click={on.void(payment)}
              >
                "Void entry"
              </button>
            }
          </span>
          if not payment.note.is_blank() { <small class="typed">{payment.note}</small> }
          if payment.void_reason is some(reason) {
            <small class="typed">"Voided: {isolated(reason)}"</small>
          }
        </div>
        "date" => "{row.date}"
        else => <span class.void={payment.void_reason is not none}>
          if payment.direction is :refund { "−" }
          {usd(row.amount)}
        </span>
      }
    }
  </data_table.Table>
}

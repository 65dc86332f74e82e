// The roofers' first screen, which lists every proposal.
import icons { Icon }
import locale
import extra/data_table { DataTable, FilterOption }
import ../../../share/status { Status }
import ../../../src/book { BookRow }
import ../formats { StatusBadge, margin, owed, usd }
import ./start_dialog { StartDialog }

pub view Book() {
  live rows = Server.book.list()
  var is_starting = false

  <header>
    <h1>"Proposal book"</h1>
    <button class="primary" on.click={@is_starting = true}>
      <Icon name={icons.plus}/>"New proposal"
    </button>
  </header>
  if @rows is some(rows) { <Totals rows={rows}/> }
  <Rows rows={@rows}/>
  if @is_starting { <StartDialog on.close={@is_starting = false}/> }
}

view Totals(rows: List<BookRow>) {
  live price = rows.sum(it => it.price else 0)
  live profit = rows.sum(it => it.profit else 0)

  <dl class="stats">
    <div><dt>"Drafts"</dt><dd>{rows.count(it => it.status is :draft)}</dd></div>
    <div>
      <dt>"With customers"</dt><dd>{rows.count(it => it.status is :waiting | :revised)}</dd>
    </div>
    <div><dt>"Accepted work"</dt><dd>{usd(@price)}</dd></div>
    <div>
      <dt>"Expected profit"</dt>
      <dd>{usd(@profit)}</dd>
      if @price > 0 { <dd>"{margin(@profit, @price)} margin"</dd> }
    </div>
    <div><dt>"Due now"</dt><dd>{usd(rows.sum(it => it.due_now else 0))}</dd></div>
  </dl>
}

view Rows(rows: List<BookRow>?) {
  live statuses = Status.all.map(it => FilterOption { value: it.name, label: it.label })
  live columns = [
    data_table.column("title", "Job", also_shows: ["address"]),
    data_table.column("customer", "Customer"),
    data_table.column("status", "Status", options: @statuses),
    data_table.column("issued_at", "Issued"),
    data_table.column("price", "Accepted price"),
    data_table.column("profit", "Profit"),
    data_table.column("balance", "Balance"),
    data_table.column("due_now", "Due now"),
  ]
  live table = data_table.table(rows, it => it.id, @columns)

  <DataTable
    table={@table}
    label="Proposals"
    empty="No proposals yet. Start one with “New proposal”."
  >
    view cell(row, field) {
      match field {
        "title" => <div class="titled">
          <a class="row-link" href="/office/{row.id}">{row.title}</a>
          <small>{row.address}</small>
        </div>
        "customer" => <div>
          <div>{row.customer}</div>
          if row.needs_reply { <span class="status warning">"Needs a reply"</span> }
        </div>
        "status" => <StatusBadge status={row.status}/>
        "issued_at" => if row.issued_at is some(at) { "{locale.moment_date(at)}" } else { "–" }
        "price" => if row.price is some(price) { "{usd(price)}" } else { "–" }
        "balance" => if row.balance is some(balance) { "{owed(balance)}" } else { "–" }
        "due_now" => if row.due_now is some(due) { "{usd(due)}" } else { "–" }
        else => if row.profit is some(profit) { "{usd(profit)}" } else { "–" }
      }
    }
  </DataTable>
}

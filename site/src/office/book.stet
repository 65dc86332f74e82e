// The roofers' first screen, which lists every proposal.
import icons { Icon }
import locale
import extra/data_table { DataTable, FilterOption }
import ../../../share/status { Status }
import ../../../src/book { Entry }
import ../formats { StatusBadge, margin, owed, usd }
import ./start_dialog { StartDialog }

pub view Book() {
  live entries = Server.book.list()
  var is_starting = false

  <header>
    <h1>"Proposal book"</h1>
    <button class="primary" on.click={@is_starting = true}>
      <Icon name={icons.plus}/>"New proposal"
    </button>
  </header>
  if @entries is some(entries) { <Totals entries={entries}/> }
  <Entries entries={@entries}/>
  if @is_starting { <StartDialog on.close={@is_starting = false}/> }
}

view Totals(entries: List<Entry>) {
  live price = entries.sum(it => it.price else 0)
  live profit = entries.sum(it => it.profit else 0)

  <dl class="stats">
    <div><dt>"Drafts"</dt><dd>{entries.count(it => it.status is :draft)}</dd></div>
    <div>
      <dt>"With customers"</dt><dd>{entries.count(it => it.status is :waiting | :revised)}</dd>
    </div>
    <div><dt>"Accepted work"</dt><dd>{usd(@price)}</dd></div>
    <div>
      <dt>"Expected profit"</dt>
      <dd>{usd(@profit)}</dd>
      if @price > 0 { <dd>"{margin(@profit, @price)} margin"</dd> }
    </div>
    <div><dt>"Due now"</dt><dd>{usd(entries.sum(it => it.due_now else 0))}</dd></div>
  </dl>
}

view Entries(entries: List<Entry>?) {
  live statuses = Status.all.map(it => FilterOption { value: it.name, label: it.label })
  live columns = [
    data_table.column("title", "Job", also_shows: ["address"]),
    data_table.column("customer", "Customer"),
    data_table.column("status", "Status", options: @statuses),
    data_table.column("issued_at", "Issued"),
    data_table.column("price", "Accepted price"),
    data_table.column("profit", "Profit"),
    data_table.column("balance", "Balance"),
    data_table.column("due_now", "Due now"),
  ]
  live table = data_table.table(entries, it => it.id, @columns)

  <DataTable
    table={@table}
    label="Proposals"
    empty="No proposals yet. Start one with “New proposal”."
  >
    view cell(entry, field) {
      match field {
        "title" => <div class="titled">
          <a class="row-link" href="/office/{entry.id}">{entry.title}</a>
          <small>{entry.address}</small>
        </div>
        "customer" => <div>
          <div>{entry.customer}</div>
          if entry.needs_reply { <span class="status warning">"Needs a reply"</span> }
        </div>
        "status" => <StatusBadge status={entry.status}/>
        "issued_at" => if entry.issued_at is some(at) { "{locale.moment_date(at)}" } else { "–" }
        "price" => if entry.price is some(price) { "{usd(price)}" } else { "–" }
        "balance" => if entry.balance is some(balance) { "{owed(balance)}" } else { "–" }
        "due_now" => if entry.due_now is some(due) { "{usd(due)}" } else { "–" }
        else => if entry.profit is some(profit) { "{usd(profit)}" } else { "–" }
      }
    }
  </DataTable>
}

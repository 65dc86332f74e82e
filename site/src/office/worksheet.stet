// A draft's work, options and terms, each of which opens a dialog to change it.
import fields
import icons { Icon }
import locale
import extra/data_table
import extra/sortable { Sortable }
import ../../../share/money { Usd }
import ../../../share/words { isolated }
import ../../../src/drafting { OptionRow, WorkRow, Worksheet }
import ../formats { margin, usd }
import ./option_dialogs { EditOption, NewOption }
import ./wording_dialog { EditWording }
import ./work_dialogs { EditWork, NewWork }

type Editing = nothing | new_work | work(Int) | new_option | option(Int) | wording

pub view Editor(id: Text, sheet: Worksheet) {
  var editing = Editing.nothing
  live has_lost_its_row = match @editing {
    :work(work_id) => not sheet.work.any(it => it.id == work_id)
    :option(option_id) => not sheet.options.any(it => it.id == option_id)
    else => false
  }

  // Whoever removed the row, a reset can bring it back, and that mustn't open its dialog again.
  task close_with_row {
    run while @has_lost_its_row

    @editing = :nothing
  }

  <div class="beside">
    <div class="stack sheet">
      <div class="row">
        <h2>"Work"</h2>
        <button class="end" on.click={@editing = :new_work}>
          <Icon name={icons.plus}/>"Add work"
        </button>
      </div>
      <WorkTable sheet={sheet} on.open={@editing = :work(value)}/>
      <div class="row">
        <h2>"Terms"</h2>
        <button class="ghost end" on.click={@editing = :wording}>
          <Icon name={icons.pencil}/>"Edit title and terms"
        </button>
      </div>
      <p class="deposit"><strong>"Deposit: "</strong>{sheet.wording.deposit.label}</p>
      <p class="typed muted">{sheet.wording.terms}</p>
    </div>
    <div class="stack">
      <div class="row">
        <h2>"Options"</h2>
        <button class="end" on.click={@editing = :new_option}>
          <Icon name={icons.plus}/>"Add option"
        </button>
      </div>
      <OptionList id={id} sheet={sheet} on.open={@editing = :option(value)}/>
    </div>
  </div>

  match @editing {
    :nothing => {}
    :new_work => <NewWork id={id} sheet={sheet} on.close={@editing = :nothing}/>
    :work(work_id) => if sheet.work.first_where(it => it.id == work_id) is some(row) {
      <EditWork id={id} sheet={sheet} row={row} on.close={@editing = :nothing}/>
    }
    :new_option => <NewOption id={id} sheet={sheet} on.close={@editing = :nothing}/>
    :option(option_id) => if sheet.options.first_where(it => it.id == option_id) is some(row) {
      <EditOption id={id} sheet={sheet} row={row} on.close={@editing = :nothing}/>
    }
    :wording => <EditWording id={id} wording={sheet.wording} on.close={@editing = :nothing}/>
  }
}

data TableRow { id: Int, name: Text, options: List<Text>, quantity: Text, cost: Usd, price: Usd }
TableRow is fields.Fields

fn table_row(sheet: Worksheet, row: WorkRow) -> TableRow {
  TableRow {
    id: row.id,
    name: row.form.name,
    options: sheet.offer.chosen_options(row.form.needed_by).map(it => isolated(it.name)),
    quantity: "{locale.number(row.form.quantity)} {isolated(row.form.unit)}".trim(),
    cost: row.cost,
    price: row.price,
  }
}

view WorkTable(sheet: Worksheet, on.open: Int) {
  live rows = sheet.work.map(row => table_row(sheet, row))
  live columns = [
    data_table.column("name", "Work", cell_class: "wrap"),
    data_table.column(
      "quantity",
      "Quantity",
      sortable: false,
      width: 112,
      numeric: true,
      cell_class: "wrap",
    ),
    data_table.column("cost", "Our cost", width: 108),
    data_table.column("price", "Price", width: 108),
    data_table.column("margin", "Margin", width: 72, numeric: true, has_data: false),
  ]
  live table = data_table.table(@rows, row => "{row.id}", @columns, is_paged: false)

  <data_table.Table
    table={@table}
    label="Work"
    empty="List each piece of work once, however many options need it."
  >
    view cell(row, field) {
      match field {
        "name" => <div class="titled">
          <button class="link work-name" aria-label="Edit {row.name}" on.click={on.open(row.id)}>
            {isolated(row.name)}
            <Icon name={icons.pencil}/>
          </button>
          <small>
            if row.options.size > 1 { <span class="badge hue-1">"Shared"</span> " " }
            if row.options.is_empty() { <span class="warning">"Not in any option"</span> }
            {row.options.join(", ")}
          </small>
        </div>
        "quantity" => "{row.quantity}"
        "cost" => <span class="muted">{usd(row.cost)}</span>
        "price" => "{usd(row.price)}"
        else => <span class.danger={row.price < row.cost}>
          {margin(row.price - row.cost, row.price)}
        </span>
      }
    }
  </data_table.Table>
}

view OptionList(id: Text, sheet: Worksheet, on.open: Int) {
  // A row stays where it's dropped while that's being saved.
  live options = {
    var rows = copy sheet.options
    for call in Server.drafting.move_option.pending {
      at = rows.find_where(it => it.id == call.args.option_id) else continue
      moved = rows.remove(at)
      rows.insert(rows.find_where(it => it.id == call.args.before) else rows.size, moved)
    }

    rows
  }

  if sheet.options.is_empty() {
    <p class="empty">"An option is something that the customer can choose, such as new gutters."</p>
  }
  <Sortable
    class="option-list"
    items={@options}
    id={row => row.id}
    name={row => Text(row.form.name)}
    label="Options"
    by_handle_only
    on.move={Server.drafting.move_option(id, value.id, value.before)}
  >
    view row(option) {
      <div class="titled">
        <button
          class="link work-name"
          aria-label="Edit {option.form.name}"
          on.click={on.open(option.id)}
        >
          {isolated(option.form.name)}
          <Icon name={icons.pencil}/>
        </button>
        <small>{how_chosen(option)}</small>
      </div>
      <span class="number end">{usd(sheet.offer.total([option.id]))}</span>
    }
  </Sortable>
  if not sheet.options.is_empty() {
    <small class="muted">
      "Each price is for that option alone. Customers never see your costs."
    </small>
  }
}

fn how_chosen(option: OptionRow) -> Text {
  match option.form.kind {
    :always => "Always included"
    :extra => "Extra"
    :alternative(group) => "Alternative for {isolated(group)}"
  }
}

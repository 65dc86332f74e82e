// The lines that differ between two prices, and what those differences add up to.
import fields
import extra/data_table
import ../../../share/comparison { Change }
import ../../../share/money { Usd }
import ../../../share/offer { Line }
import ../../../share/words { isolated }
import ../formats { particulars, signed, usd, workings }

table Verdict | label: Str | tone: Literal {
  added       | "Added"    | "warning"
  removed     | "Removed"  | "success"
  changed     | "Changed"  | "hue-1"
}

data Row {
  id: Int,
  name: Text,
  verdict: Verdict,
  notes: List<Text>,
  before: Usd?,
  after: Usd?,
  difference: Usd,
}

Row is fields.Fields

fn Row.new(change: Change) -> Row {
  (verdict, notes): (Verdict, List<Text>) = match change {
    :added(line) => (:added, particulars(line))
    :removed(line) => (:removed, particulars(line))
    :kept(before, after) => (:changed, alterations(before, after))
  }

  Row {
    id: change.line().id,
    name: change.line().name,
    verdict,
    notes,
    before: change.before().map(it => it.amount()),
    after: change.after().map(it => it.amount()),
    difference: change.difference(),
  }
}

fn alterations(before: Line, after: Line) -> List<Text> {
  var notes = List<Text>()
  if before.name != after.name { notes.push("Was called “{isolated(before.name)}”") }
  if before.detail != after.detail {
    notes.push("“{isolated(before.detail)}” → “{isolated(after.detail)}”")
  }

  if workings(before) != workings(after) and not (before.is_lump_sum() and after.is_lump_sum()) {
    notes.push("{workings(before)} → {workings(after)}")
  }

  notes
}

pub fn net(changes: [Change]) -> Usd { changes.sum(it => it.difference()) }

pub view ChangeTable(label: Str, changes: List<Change>) {
  live rows = changes.filter(it => not it.is_same()).map(it => Row(it))
  live columns = [
    data_table.column("name", "Work", sortable: false, cell_class: "wrap"),
    data_table.column("before", "Before", sortable: false, width: 116),
    data_table.column("after", "After", sortable: false, width: 116),
    data_table.column("difference", "Difference", sortable: false, width: 116),
  ]
  live table = data_table.table(@rows, row => "{row.id}", @columns, is_paged: false)

  <div class="card stack changes" role="group" aria-label={label}>
    <h2>{label}</h2>
    if @rows.is_empty() {
      <p class="muted">"None of this work changes, and nor does its price."</p>
    } else {
      <data_table.Table table={@table} label={label} cell={Cell}/>
      <p class="net">
        <span>"Together"</span> <strong class="number">{signed(net(changes))}</strong>
      </p>
    }
  </div>
}

view Cell(row: Row, field: Text) {
  match field {
    "name" => <div class="titled">
      <span>
        {isolated(row.name)} " " <span class="badge {row.verdict.tone}">{row.verdict.label}</span>
      </span>
      for i, note in row.notes key i { <small>{note}</small> }
    </div>
    "before" => <span class="muted">
      if row.before is some(amount) { "{usd(amount)}" } else { "–" }
    </span>
    "after" => if row.after is some(amount) { "{usd(amount)}" } else { "–" }
    else => <strong>{signed(row.difference)}</strong>
  }
}

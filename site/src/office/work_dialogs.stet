// Adding a piece of work to a draft, and changing or removing one.
import calls
import editing { Draft }
import widgets/combobox
import widgets/dialog
import ../../../share/money
import ../../../share/words { isolated }
import ../../../src/drafting { WorkForm, WorkRow, Worksheet }
import ../formats { margin, usd }
import ../layout { DialogButtons, Field }

pub view NewWork(id: Text, sheet: Worksheet, on.close) {
  var draft = Draft<WorkForm>.blank()

  fn copy_from(earlier: WorkForm) {
    @draft.name.set(earlier.name)
    @draft.detail.set(earlier.detail)
    @draft.unit.set(earlier.unit)
    @draft.unit_cost.set(earlier.unit_cost)
    @draft.unit_price.set(earlier.unit_price)
  }

  <dialog.AlertDialog class="form-dialog" aria-label="Add work" on.close={on.close()}>
    <form
      edits={edit @draft}
      key={id}
      on.submit={
        await Server.drafting.add_work(id, form)
        on.close()
      }
    >
      <h2>"Add work"</h2>
      <EarlierWork on.pick={copy_from(value)}/>
      <WorkFields work={edit @draft} sheet={sheet}/>
      <DialogButtons action="Add" on.cancel={on.close()}/>
    </form>
  </dialog.AlertDialog>
}

view EarlierWork(on.pick: WorkForm) {
  var search = ""
  live found = Server.drafting.earlier_work(@search)

  <combobox.Combobox
    aria-label="Reuse earlier work"
    placeholder="Search the work in other proposals, to reuse its prices"
    text={@search}
    options={@found else []}
    on.input={@search = value}
    on.pick={
      @search = ""
      on.pick(value)
    }
  >
    view row(work) {
      {formats.dotted([Text(work.name), usd(work.unit_price), Text(work.unit)])}
    }
  </combobox.Combobox>
}

pub view EditWork(id: Text, sheet: Worksheet, row: WorkRow, on.close) {
  var draft = Draft.of(row.form)
  live decision = calls.deciding_on(row)

  <dialog.AlertDialog class="form-dialog" aria-label="Edit work" on.close={on.close()}>
    <form
      edits={edit @draft}
      key={row.id}
      on.submit={
        await Server.drafting.change_work(id, row.id, form)
        on.close()
      }
    >
      <h2>"Edit work"</h2>
      <WorkFields work={edit @draft} sheet={sheet}/>
      <DialogButtons action="Save" on.cancel={on.close()}>
        <button
          type="button"
          class="ghost danger end"
          on.click={
            if await dialog.confirm(
              "Remove “{isolated(row.form.name)}”?",
              accept: "Remove",
              is_destructive: true,
            ) {
              await Server.drafting.remove_work(id, @decision.seen)
            }
          }
        >
          "Remove work"
        </button>
      </DialogButtons>
    </form>
  </dialog.AlertDialog>
}

view WorkFields(edit work: Draft<WorkForm>, sheet: Worksheet) {
  <Field label="Name" value={edit @work.name} required autofocus/>
  <Field label="Detail for the customer" value={edit @work.detail}/>
  <div class="fields">
    <Field label="Quantity" inputmode="decimal" value={edit @work.quantity} required/>
    <Field label="Unit" value={edit @work.unit}/>
    <Field label="Our cost each" inputmode="decimal" value={edit @work.unit_cost} required/>
    <Field label="Price each" inputmode="decimal" value={edit @work.unit_price} required/>
  </div>
  <output class="muted">
    if @work.quantity.value() is some(quantity)
        and @work.unit_price.value() is some(unit_price)
        and @work.unit_cost.value() is some(unit_cost) {
      (price, cost) = (money.extend(unit_price, quantity), money.extend(unit_cost, quantity))
      "The customer pays {usd(price)}. It costs us {usd(cost)}, for a margin of {margin(price - cost, price)}."
    } else {
      "Your cost is private. The customer sees only the price."
    }
  </output>
  if not sheet.options.is_empty() {
    <fieldset class="ticks">
      <legend>"Options that need it"</legend>
      for option in sheet.options {
        <label>
          <input type="checkbox" value={option.id} checked={edit @work.needed_by}/>
          {isolated(option.form.name)}
        </label>
      }
    </fieldset>
  }
}

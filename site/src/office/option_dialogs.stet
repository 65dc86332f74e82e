// Adding an option to a draft, and changing or removing one.
import calls
import editing { Draft }
import widgets/dialog
import ../../../share/words { isolated }
import ../../../src/drafting { OptionForm, OptionRow, Worksheet }
import ../layout { DialogButtons, Field }

pub view NewOption(id: Text, sheet: Worksheet, on.close) {
  var draft = Draft<OptionForm>.blank()

  <dialog.AlertDialog class="form-dialog" aria-label="Add option" on.close={on.close()}>
    <form
      edits={edit @draft}
      key={id}
      on.submit={
        await Server.drafting.add_option(id, form)
        on.close()
      }
    >
      <h2>"Add option"</h2>
      <OptionFields option={edit @draft} sheet={sheet}/>
      <DialogButtons action="Add" on.cancel={on.close()}/>
    </form>
  </dialog.AlertDialog>
}

pub view EditOption(id: Text, sheet: Worksheet, row: OptionRow, on.close) {
  var draft = Draft.of(row.form)
  live decision = calls.deciding_on(row)

  <dialog.AlertDialog class="form-dialog" aria-label="Edit option" on.close={on.close()}>
    <form
      edits={edit @draft}
      key={row.id}
      on.submit={
        await Server.drafting.change_option(id, row.id, form)
        on.close()
      }
    >
      <h2>"Edit option"</h2>
      <OptionFields option={edit @draft} sheet={sheet}/>
      <DialogButtons action="Save" on.cancel={on.close()}>
        <button
          type="button"
          class="ghost danger end"
          on.click={
            if await dialog.confirm(
              "Remove “{isolated(row.form.name)}”?",
              detail: "Its work stays in the draft.",
              accept: "Remove",
              is_destructive: true,
            ) {
              await Server.drafting.remove_option(id, @decision.seen)
            }
          }
        >
          "Remove option"
        </button>
      </DialogButtons>
    </form>
  </dialog.AlertDialog>
}

view OptionFields(edit option: Draft<OptionForm>, sheet: Worksheet) {
  <Field label="Name" value={edit @option.name} required autofocus/>
  <div><label>"Description" <textarea value={edit @option.description}></textarea></label></div>
  <div class="fields">
    <label>
      "How it's chosen"
      <select value={edit @option.kind}>
        <option value="extra">"An optional extra"</option>
        <option value="always">"Always included"</option>
        <option value="alternative">"One of several alternatives"</option>
      </select>
    </label>
    if @option.kind.alternative.is_on() {
      <Field
        label="Alternative for"
        placeholder="such as Shingles"
        value={edit @option.kind.alternative}
        required
      />
    }
  </div>
  if not sheet.work.is_empty() {
    <fieldset class="ticks">
      <legend>"Work that it needs"</legend>
      for row in sheet.work {
        <label>
          <input type="checkbox" value={row.id} checked={edit @option.work_ids}/>
          {isolated(row.form.name)}
        </label>
      }
    </fieldset>
  }
}

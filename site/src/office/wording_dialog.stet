// Changing a draft's title, address, deposit and terms.
import editing { Draft }
import widgets/dialog
import ../../../share/deposit { Deposit }
import ../../../src/drafting { Wording }
import ../layout { DialogButtons, Field }

pub view EditWording(id: Text, wording: Wording, on.close) {
  var draft = Draft.of(wording)

  <dialog.AlertDialog class="form-dialog" aria-label="Title and terms" on.close={on.close()}>
    <form
      edits={edit @draft}
      key={id}
      on.submit={
        await Server.drafting.reword(id, form)
        on.close()
      }
    >
      <h2>"Title and terms"</h2>
      <Field label="Job" value={edit @draft.title} required autofocus/>
      <Field label="Address" value={edit @draft.address}/>
      <label>
        "Deposit"
        <select value={edit @draft.deposit}>
          for deposit in Deposit.all { <option value={deposit.name}>{deposit.label}</option> }
        </select>
      </label>
      <div><label>"Terms" <textarea value={edit @draft.terms}></textarea></label></div>
      <DialogButtons action="Save" on.cancel={on.close()}/>
    </form>
  </dialog.AlertDialog>
}

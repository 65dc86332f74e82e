// Starts a proposal, for a customer who has an account or for one who is invited now.
import calls
import router
import text_search
import widgets/combobox
import widgets/dialog
import ../../../share/words { Name, ShortText, isolated }
import ../../../src/book { Source }
import ../../../src/people
import ../layout { DialogButtons, Field }

// `copy_of` is the id of a proposal to start from.
pub view StartDialog(copy_of: Text? = none, on.close) {
  var is_new_customer = false
  var source: Source = if copy_of is some(id) { :copy_of(id) } else { :reroof }

  action start(customer_id: Text?, name: Name?, email: Text?, title: Name, address: ShortText) {
    skip if running

    customer = match (name, email) {
      (some(new_name), some(new_email)) =>
        await Server.people.invite(new_name, new_email, :customer)
      else => customer_id else fail calls.invalid("Choose a customer.")
    }

    id = await Server.book.start(@source, customer, title, address)
    router.push("/office/{id}")
  }

  <dialog.Dialog class="form-dialog" aria-label="New proposal" on.close={on.close()}>
    <form on.submit={start(form)}>
      <h2>
        if copy_of is none { "New proposal" } else { "Copy this proposal" }
      </h2>
      <Field label="Job" name="title" required autofocus/>
      <Field label="Address" name="address" autocomplete="off"/>
      <div class="segmented" role="group" aria-label="Who it's for">
        <button
          type="button"
          aria-pressed={not @is_new_customer}
          on.click={@is_new_customer = false}
        >
          "Existing customer"
        </button>
        <button type="button" aria-pressed={@is_new_customer} on.click={@is_new_customer = true}>
          "New customer"
        </button>
      </div>
      if @is_new_customer {
        <div class="fields">
          <Field label="Their name" name="name" required autocomplete="off"/>
          <Field label="Their email" name="email" type="email" required autocomplete="off"/>
        </div>
        <small class="muted">
          "We'll email them a link to choose a password. They won't see your draft."
        </small>
      } else {
        <CustomerField/>
      }
      if copy_of is none {
        <label>
          <input
            type="checkbox"
            checked={@source is :reroof}
            on.change={@source = if checked { :reroof } else { :blank }}
          />
          "Start with the options and work of a typical re-roof"
        </label>
      }
      <DialogButtons action="Start the draft" on.cancel={on.close()}/>
    </form>
  </dialog.Dialog>
}

view CustomerField() {
  live everyone = Server.people.list()
  var search = ""
  live options = @everyone.map(
    found => found
      .filter(it => it.role is :customer and not it.is_disabled)
      .map(it => combobox.Option {
        value: it.id,
        label: "{isolated(it.name)} ({isolated(it.email)})",
      })
      .filter(it => text_search.contains(it.label, @search))
  )

  <div>
    <label>
      "Customer"
      <combobox.SearchableSelect
        name="customer_id"
        options={@options}
        placeholder="Search by name or email"
        required
        on.search={@search = value}
      />
    </label>
  </div>
}

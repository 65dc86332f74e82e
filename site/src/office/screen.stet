// One proposal, as the roofers see it.
import ../../../src/drafting
import ../../../src/office
import ../formats { StatusBadge }
import ../layout { Shell }
import ./worksheet { Editor }

view OfficeScreen(id: Text) at "/office/{id}" in Shell {
  live summary = await Server.office.summary(id)
  live sheet = await Server.drafting.worksheet(id)

  <title>{@summary.title}</title>
  <main class="flow">
    <header>
      <hgroup>
        <h1>{@summary.title}</h1>
        <p class="row">
          <span>{formats.dotted([copy @summary.customer, copy @summary.address])}</span>
          <StatusBadge status={@summary.status}/>
        </p>
      </hgroup>
    </header>
    <Editor id={id} sheet={@sheet}/>
  </main>
}

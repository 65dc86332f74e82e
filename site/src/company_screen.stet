// Where an owner sets the details that customers see.
import editing { Draft }
import widgets/toasts
import ../../src/company
import ./layout { Field, Shell }

view CompanyScreen() at "/company" in Shell {
  live details = await Server.company.details()
  var draft = Draft.of(@details)

  <title>"Company"</title>
  <main class="flow narrow">
    <hgroup><h1>"Company"</h1><p>"Customers see these details on every proposal."</p></hgroup>
    <form
      class="card"
      edits={edit @draft}
      key={1}
      on.submit={
        await Server.company.update(form)
        toasts.show("The company's details are saved.", kind: :success)
      }
    >
      <Field label="Company name" value={edit @draft.name} required/>
      <Field label="Phone" type="tel" value={edit @draft.phone}/>
      <Field label="License number" value={edit @draft.license}/>
      <footer><button class="primary">"Save"</button></footer>
    </form>
  </main>
}

// Any one version as it was issued, to look at.
import ../../../share/words { isolated }
import ../../../src/proposals
import ../layout { Shell }
import ./chooser { Chooser }
import ./screen { Note }

view VersionScreen(id: Text, number: Int) at "/proposals/{id}/versions/{number}" in Shell {
  live issue = await Server.proposals.version(id, number)

  <title>"{isolated(@issue.offer.title)}, version {number}"</title>
  <main class="flow">
    <header>
      <hgroup>
        <h1>"{isolated(@issue.offer.title)}, version {number}"</h1><p>{@issue.offer.address}</p>
      </hgroup>
      <a class="button" href="/proposals/{id}">"Back to the proposal"</a>
    </header>
    <p class="alert">
      "This is a record of what was offered. Trying options here doesn't change anything."
    </p>
    <Chooser offer={@issue.offer}>
      <Note issue={@issue}/>
      view footer(_) {}
    </Chooser>
  </main>
}

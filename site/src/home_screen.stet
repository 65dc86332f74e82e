// The first screen, which depends on who is signed in.
import ../../src/account
import ./office/book { Book }
import ./layout { Shell }
import ./proposal/list { MyProposals }

view Home() at "/" in Shell {
  live is_roofer = await Server.account.is_roofer()

  <main class="flow">
    if @is_roofer { <Book/> } else { <MyProposals/> }
  </main>
}

// The first screen.
import ./layout { Shell }

view Home() at "/" in Shell {
  <main class="flow"><h1>"Proposals"</h1></main>
}

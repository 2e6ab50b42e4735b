// The shared list of circumstances.
import ../../src/circumstances
import ./layout { Shell }

view CircumstancesScreen() at "/" in Shell {
  live list = await Server.circumstances.list()

  <header>
    <h1>"Circumstances"</h1>
  </header>
  <ul class="list">
    for circumstance in @list { <li>{circumstance.wording.name}</li> }
  </ul>
}

// The shared list of circumstances.
import ../../src/circumstances
import ./layout { Layout }

view CircumstancesScreen() at "/" in Layout {
  live list = await Server.circumstances.list()

  <header>
    <h1>"Circumstances"</h1>
    <button on.click={Server.sign_out("/")}>"Sign out"</button>
  </header>
  <ul class="list">
    for circumstance in @list { <li>{circumstance.wording.name}</li> }
  </ul>
}

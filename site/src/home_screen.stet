// The first screen, with the tables where this person has a seat.
import ../../src/tables
import ./layout { Layout }

view Home() at "/" in Layout {
  live codes = await Server.tables.mine()

  <button on.click={Server.sign_out("/")}>"Sign out"</button>
  <button class="primary" on.click={_ = await Server.tables.open()}>"Open a table"</button>
  <ul class="list">
    for code in @codes { <li>{code}</li> }
  </ul>
}

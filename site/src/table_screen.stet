// One table. It's an invitation until this person has a seat, and then it's the game.
import ../../share/sight { Invitation }
import ../../src/tables
import ./layout { Shell }
import ./lobby { Lobby }
import ./wording { list_of }

view TableScreen(code: Text) at "/tables/{code}" in Shell {
  live visit = await Server.tables.visit(code)

  <title>"Table {code} · Knot or Nothing"</title>
  match @visit {
    :invited(invitation) => <InvitationCard code={code} invitation={invitation}/>
    :seated(sight) => <main><Lobby code={code} sight={sight}/></main>
  }
}

view InvitationCard(code: Text, invitation: Invitation) {
  <main class="invitation stage dark stack">
    <p class="eyebrow">"Table {code}"</p>
    <h1>"Play with {list_of(invitation.names)}"</h1>
    if invitation.has_room {
      <button class="primary" on.click={await Server.tables.sit(code)}>"Take a seat"</button>
    } else {
      <p class="muted">"This table is full."</p>
    }
  </main>
}

// One table. It's an invitation until this person has a seat, and then it's the game.
import tab
import ../../share/sight { Invitation, Sight }
import ../../src/tables
import ./game_view { GameView }
import ./layout { Shell }
import ./talk_panel { TalkPanel }
import ./wording { list_of }

view TableScreen(code: Text) at "/tables/{code}" in Shell {
  live visit = await Server.tables.visit(code)

  <title>"Table {code} · Knot or Nothing"</title>
  match @visit {
    :invited(invitation) => <InvitationCard code={code} invitation={invitation}/>
    :seated(sight) => <Table code={code} sight={sight}/>
  }
}

view Table(code: Text, sight: Sight) {
  var is_typing = false

  // A hidden tab stops following changes, but its title still has to say whose move it is.
  task check_while_hidden {
    run while not tab.visible

    loop {
      await sleep(10s)
      Server.refresh()
    }
  }

  if sight.must_move_now() { <title>"Your move · Knot or Nothing"</title> }
  <div class="table">
    <div class="game"><GameView code={code} sight={sight} is_typing={@is_typing}/></div>
    <TalkPanel code={code} my_id={sight.my_id} is_typing={edit @is_typing}/>
  </div>
}

view InvitationCard(code: Text, invitation: Invitation) {
  <main class="invitation stage stack">
    <p class="eyebrow">"Table {code}"</p>
    <h1>"Play with {list_of(invitation.names)}"</h1>
    if invitation.has_room {
      <button class="primary" on.click={await Server.tables.sit(code)}>"Take a seat"</button>
    } else {
      <p class="muted">"This table is full."</p>
    }
  </main>
}

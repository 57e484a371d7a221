// The end of a game.
import icons { Icon }
import extra/data_table
import ../../share/records { Standing }
import ../../share/showdown { Showdown }
import ../../share/sight { Sight }
import ../../src/playing
import ./lobby { LeaveButton }
import ./wording { chips_text, list_of }

pub view FinalScores(code: Text, sight: Sight, on.move_on) {
  <Scores showdowns={sight.showdowns}>
    if not sight.is_at_showdown() {
      <p class="muted">
        "The game was ended during rope {sight.showdowns.size + 1}, which doesn't count."
      </p>
    }
    <div class="row">
      if sight.am_host() {
        <button
          class="primary"
          on.click={
            on.move_on()
            await Server.playing.play_again(code, sight.chapter())
          }
        >
          "Play again"
        </button>
      } else {
        <p class="muted">"{sight.host_name()} can start another game."</p>
      }
      <LeaveButton code={code}/>
    </div>
  </Scores>
}

// The children go under the table.
pub view Scores(showdowns: List<Showdown>, children: view()) {
  live standings = records.standings(showdowns)
  live columns = [
    data_table.column("place", "#", sortable: false, width: 48, numeric: true),
    data_table.column("name", "Player", sortable: false),
    data_table.column("chips", "Chips", numeric: true),
    data_table.column("right_bets", "Right bets", numeric: true),
    data_table.column("bluffs", "Bluffs", numeric: true),
    data_table.column("bluffs_caught", "Bluffs caught", numeric: true),
  ]
  live table = data_table.table(@standings, standing => standing.id, @columns)

  <section class="card stack scores">
    <h2 class="row centered winner"><Icon name={icons.trophy}/>{announcement(@standings)}</h2>
    if not @standings.is_empty() {
      <data_table.Table table={@table} label="Final scores" cards={false}/>
    }
    children()
  </section>
}

pub fn announcement(standings: [Standing]) -> Text {
  winners = standings.filter(standing => standing.place == 1)
  first = winners.first() else return "Nobody wins, since nobody bet"
  verb = if winners.size == 1 { "wins" } else { "share the win" }
  "{list_of(winners.map(winner => winner.name))} {verb} with {chips_text(first.chips)}"
}

// How the host ends a game early, between ropes or during one.
import widgets/dialog
import ../../share/records
import ../../share/sight { Sight }
import ../../src/playing
import ./final_scores { announcement }

pub view EndGameButton(code: Text, sight: Sight, ...button) {
  action end_early() {
    skip if running

    // This is read first, so that the answer is only good for the table that was asked about.
    seen = sight.chapter()
    if await dialog.confirm("End the game here?", detail: what_happens(sight), accept: "End it") {
      await Server.playing.end_early(code, seen)
    }
  }

  if sight.seats.any(seat => seat.has_bet) {
    <small class="muted">"You can end the game once the bets are paid."</small>
  } else {
    <button on.click={end_early()} ...>"End the game"</button>
  }
}

fn what_happens(sight: Sight) -> Text {
  ending = if sight.showdowns.is_empty() {
    "This game has no scores yet, so everyone goes back to the lobby."
  } else {
    "{announcement(records.standings(sight.showdowns))}."
  }

  if not sight.is_rope_in_play() { return ending }
  "This rope is put away unseen, with everyone's cards, and doesn't count. {ending}"
}

// Choosing and locking a bet, once the rope has been pulled.
import icons { Icon }
import ../../share/bets { Bet, Stake, max_stake, odds }
import ../../share/rope { Outcome }
import ../../share/sight { Sight }
import ../../src/playing
import ./wording { chips_text, list_of, outcome_text }

pub view BetPanel(code: Text, sight: Sight) {
  <section class="card betting">
    if sight.my_bet is some(bet) {
      <h2><Icon name={icons.lock}/>"{chips_text(bet.stake)} on {outcome_text(bet.outcome)}"</h2>
      <p class="muted" role="status">"Waiting for {list_of(sight.awaited_names())}."</p>
    } else if sight.am_away() {
      <p class="muted">"You'll sit this rope out unless you come back."</p>
    } else {
      <BetForm code={code} sight={sight}/>
    }
  </section>
}

view BetForm(code: Text, sight: Sight) {
  var outcome: Outcome? = none
  var stake: Stake = 1
  live bet = @outcome.map(chosen => Bet { outcome: chosen, stake: @stake })

  <div class="choices" role="group" aria-label="Your bet">
    for choice in Outcome.all {
      <button
        class="plain choice"
        aria-label="Bet on {outcome_text(choice)}"
        aria-pressed={@outcome == choice}
        on.click={@outcome = choice}
      >
        <b>
          if choice == :knot { "Knot" } else { "Nothing" }
        </b>
        <span>
          if choice == :knot { "Some loops are left" } else { "The rope comes clean" }
        </span>
        <small>"Pays {odds(choice)} to 1"</small>
      </button>
    }
  </div>
  <StakePicker most={sight.my_seat()?.chips else 0} stake={edit @stake}/>
  <p class="terms muted" role="status">{terms(@bet)}</p>
  <button
    class="primary"
    disabled={@bet is none}
    on.click={if @bet is some(bet) { await Server.playing.bet(code, sight.progress, bet) }}
  >
    <Icon name={icons.lock}/>
    "Lock my bet"
  </button>
}

view StakePicker(most: Int, edit stake: Stake) {
  <div class="stakes" role="group" aria-label="Your stake">
    for amount in 1..=max_stake {
      <button
        class="plain chip"
        aria-label="Stake {chips_text(amount)}"
        aria-pressed={@stake == amount}
        disabled={amount > most}
        on.click={@stake = amount}
      >
        "{amount}"
      </button>
    }
  </div>
}

fn terms(bet: Bet?) -> Text {
  placed = bet else return "Choose a side and a stake. Nobody sees them until every bet is locked."
  "Win {chips_text(bets.gain(placed, placed.outcome))} if you're right, or lose {placed.stake}."
}

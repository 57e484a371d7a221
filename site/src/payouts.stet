// Everyone's bet on a pulled rope, and what it won or lost.
import ../../share/showdown { Payout, Showdown }
import ./wording { outcome_text, signed }

// Until `is_paid`, only the bets are shown, so as not to spoil the ending.
pub view Payouts(shown: Showdown, my_id: Str, is_paid: Bool) {
  <ul class="payouts" aria-label="Bets">
    for payout in shown.payouts {
      <li class.won={is_paid and payout.gain > 0} class.lost={is_paid and payout.gain < 0}>
        <div>
          <b>
            if payout.player_id == my_id { "You" } else { {payout.name} }
          </b>
          <small class="bet">{bet_text(payout)}</small>
        </div>
        if is_paid and payout.bet is not none { <span class="gain">{signed(payout.gain)}</span> }
      </li>
    }
  </ul>
}

fn bet_text(payout: Payout) -> Text {
  bet = payout.bet else return "sat out"
  "{bet.stake} on {outcome_text(bet.outcome)}"
}

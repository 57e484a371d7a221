// Everyone's bet and challenge on a pulled rope, and what they won or lost.
import ../../share/showdown { Payout, Showdown }
import ./numbered { Numbered }
import ./wording { outcome_text, signed }

// Until `is_paid`, only the bets and the challenges are shown, so as not to spoil the ending.
pub view Payouts(shown: Showdown, my_id: Str, is_paid: Bool) {
  <ul class="payouts" aria-label="Bets">
    for payout in shown.payouts {
      has_played =
        payout.bet is not none or shown.payouts.any(it => it.challenges(payout.player_id))
      <li class.won={is_paid and payout.gain > 0} class.lost={is_paid and payout.gain < 0}>
        <div>
          <Numbered number={shown.number_of(payout.player_id)}>
            <b>{shown.name_or_you(payout.player_id, my_id)}</b>
          </Numbered>
          <small class="bet">{bet_text(payout)}</small>
        </div>
        if is_paid and has_played { <span class="gain">{signed(payout.gain)}</span> }
      </li>
    }
  </ul>
  if shown.payouts.any(payout => payout.challenge() is not none) {
    <Challenges shown={shown} my_id={my_id} is_paid={is_paid}/>
  }
}

view Challenges(shown: Showdown, my_id: Str, is_paid: Bool) {
  <ul class="payouts challenges" aria-label="Challenges">
    for payout in shown.payouts {
      challenge = payout.challenge() else continue
      is_right = shown.has_caught_bluff(payout)
      challenger = shown.name_or_you(payout.player_id, my_id)
      rival = if challenge.rival_id == my_id { "you" } else { shown.name_of(challenge.rival_id) }
      <li class.won={is_paid and is_right} class.lost={is_paid and not is_right}>
        <div>
          <span class="challenge">"{challenger} challenged {rival} for {challenge.amount}"</span>
          if is_paid {
            <b class="result">
              "{if is_right { "Right" } else { "Wrong" }}, {payout.challenge_gain.abs()} paid"
            </b>
          }
        </div>
      </li>
    }
  </ul>
}

fn bet_text(payout: Payout) -> Text {
  bet = payout.bet else return "sat out"
  "{bet.stake} on {outcome_text(bet.outcome)}"
}

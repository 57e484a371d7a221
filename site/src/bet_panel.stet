// Choosing and locking a bet and any challenge, once the rope has been pulled.
import icons { Icon }
import ../../share/bets { Bet, Challenge, Stake, max_challenge, max_stake, odds }
import ../../share/records { ropes_claimed_in, ropes_lied_in }
import ../../share/rope { Outcome }
import ../../share/sight { Sight }
import ../../src/playing
import ./numbered { Numbered }
import ./wording { chips_text, list_of, outcome_text }

pub view BetPanel(code: Text, sight: Sight) {
  <section class="card betting">
    if sight.my_bet is some(bet) {
      <h2><Icon name={icons.lock}/>"{chips_text(bet.stake)} on {outcome_text(bet.outcome)}"</h2>
      if bet.challenge is some(challenge) {
        <p>
          "You challenge {sight.name_of(challenge.rival_id)} for {chips_text(challenge.amount)}."
        </p>
      }
      <p class="muted" role="status">"Waiting for {list_of(sight.awaited_names())}."</p>
    } else if sight.am_away() {
      <p class="muted">"You'll sit this rope out unless you come back."</p>
    } else {
      <BetForm code={code} sight={sight}/>
    }
  </section>
}

view BetForm(code: Text, sight: Sight) {
  var outcome: Outcome? = none
  var stake: Stake = 1
  var challenge: Challenge? = none
  live bet = @outcome.map(chosen => Bet { outcome: chosen, stake: @stake, challenge: @challenge })
  live chips = sight.my_seat()?.chips else 0

  <div class="halves">
    <div class="half">
      <div class="choices" role="group" aria-label="Your bet">
        for choice in Outcome.all {
          <button
            class="plain choice"
            aria-label="Bet on {outcome_text(choice)}"
            aria-pressed={@outcome == choice}
            on.click={@outcome = choice}
          >
            <b>
              if choice == :knot { "Knot" } else { "Nothing" }
            </b>
            <span>
              if choice == :knot { "Some loops are left" } else { "The rope comes clean" }
            </span>
            <small>"Pays {odds(choice)} to 1"</small>
          </button>
        }
      </div>
      <StakePicker most={@chips - (@challenge?.amount else 0)} stake={edit @stake}/>
      <p class="terms muted" role="status">{terms(@bet)}</p>
    </div>
    <ChallengePicker sight={sight} most={@chips - @stake} challenge={edit @challenge}/>
  </div>
  <button
    class="primary"
    disabled={@bet is none}
    on.click={if @bet is some(bet) { await Server.playing.bet(code, sight.progress, bet) }}
  >
    <Icon name={icons.lock}/>
    "Lock my bet"
  </button>
}

view StakePicker(most: Int, edit stake: Stake) {
  <div class="stakes" role="group" aria-label="Your stake">
    for amount in 1..=max_stake {
      <button
        class="plain chip"
        aria-label="Stake {chips_text(amount)}"
        aria-pressed={@stake == amount}
        disabled={amount > most}
        on.click={@stake = amount}
      >
        "{amount}"
      </button>
    }
  </div>
}

// `most` is what the stake leaves.
view ChallengePicker(sight: Sight, most: Int, edit challenge: Challenge?) {
  live rivals = sight.claimants()

  if @rivals.is_empty() { return }
  <div class="half challenging">
    <h2>"Challenge a bluff?"</h2>
    <div class="choices rivals" role="group" aria-label="Your challenge">
      <button class="plain choice" aria-pressed={@challenge is none} on.click={@challenge = none}>
        <b>"No challenge"</b>
      </button>
      for rival in @rivals {
        <button
          class="plain choice rival"
          aria-pressed={@challenge?.rival_id == rival.id}
          disabled={most < 1}
          on.click={@challenge = Challenge {
            rival_id: rival.id,
            amount: @challenge?.amount else 1,
          }}
        >
          <Numbered number={sight.number_of(rival.id)}><b>{rival.name}</b></Numbered>
          <span>{record_text(sight, rival.id)}</span>
        </button>
      }
    </div>
    <div class="amount">
      if @challenge is some(challenge) {
        <div class="stakes" role="group" aria-label="Your challenge's chips">
          for amount in 1..=max_challenge {
            <button
              class="plain chip"
              aria-label="Challenge for {chips_text(amount)}"
              aria-pressed={challenge.amount == amount}
              disabled={amount > most}
              on.click={@challenge = Challenge { ..challenge, amount }}
            >
              "{amount}"
            </button>
          }
        </div>
      }
      <p class="terms muted" role="status">{challenge_terms(sight, @challenge, most)}</p>
    </div>
  </div>
}

fn record_text(sight: Sight, id: Str) -> Text {
  claimed = ropes_claimed_in(sight.showdowns, id)
  if claimed == 0 { return "No record yet" }
  "Lied in {ropes_lied_in(sight.showdowns, id)} of {claimed} ropes"
}

// A liar may have too little to pay in full.
fn challenge_terms(sight: Sight, challenge: Challenge?, spare_chips: Int) -> Text {
  if spare_chips < 1 { return "Your stake leaves no chip to challenge with." }
  made = challenge else return "Name a rival who you think has lied on this rope."
  name = sight.name_of(made.rival_id)
  "Win up to {chips_text(made.amount)} if {name} lied, or pay {name} {made.amount} if not."
}

fn terms(bet: Bet?) -> Text {
  placed = bet else return "Choose a side and a stake. Nobody sees them until every bet is locked."
  "Win {chips_text(bets.gain(placed, placed.outcome))} if you're right, or lose {placed.stake}."
}

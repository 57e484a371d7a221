// The rules, for visitors and for players in the middle of a game.
import icons { Icon }
import widgets/dialog
import ../../share/bets { max_challenge, max_stake, odds }
import ../../share/cards { Card }
import ../../share/house_rules { hand_size, loops_to_pull, max_loops, starting_chips }
import ./loop_art { LoopArt }

pub view Rules() {
  <div class="rules">
    <ol>
      <li>
        <h3>"Tie"</h3>
        <p>
          "You hold {hand_size} cards. On your turn, tie one anywhere on the rope. Everyone sees its color, but only you know which way it faces. Say what you like about it."
        </p>
      </li>
      <li>
        <h3>"Pull"</h3>
        <p>
          "Once {loops_to_pull} loops are down, you may pull instead of tying. At {max_loops}, you have to."
        </p>
      </li>
      <li>
        <h3>"Bet"</h3>
        <p>
          "Everyone secretly stakes up to {max_stake} chips. A knot pays {odds(:knot)} to 1, and a clean rope pays {odds(:clean)} to 1. You start with {starting_chips}, and are given one if you go broke. Of those who have bet, the richest at the end wins."
        </p>
      </li>
      <li>
        <h3>"Challenge"</h3>
        <p>
          "With your bet, you may secretly challenge one rival who said “left” or “right” on this rope, for 1 to {max_challenge} chips on top of your stake. If any of their claims was false, they pay you that much. If not, you pay them."
        </p>
      </li>
      <li>
        <h3>"Undo"</h3>
        <p>
          "Neighbors cancel if they share a color and face opposite ways. Then the loops on either side meet, and may cancel too. If any are left, it's a knot."
        </p>
      </li>
      <li>
        <h3>"Pay"</h3>
        <p>
          "Bets are paid first, then wrong challenges, and then caught liars pay, even if they sat out. A liar who has too little hands it out round the table, a chip at a time, and the rest is forgiven."
        </p>
      </li>
    </ol>
    <ul class="examples">
      <Example
        first={Card { color: :red, direction: :left }}
        second={Card { color: :red, direction: :right }}
      >
        "These cancel"
      </Example>
      <Example
        first={Card { color: :blue, direction: :left }}
        second={Card { color: :blue, direction: :left }}
      >
        "Same way: stuck"
      </Example>
      <Example
        first={Card { color: :gold, direction: :left }}
        second={Card { color: :blue, direction: :right }}
      >
        "Two colors: stuck"
      </Example>
    </ul>
    <p class="tip">
      "A clean rope takes teamwork, and makes its believers rich. One lie will spoil it, but two lies can cancel out."
    </p>
  </div>
}

view Example(first: Card, second: Card, children: view()) {
  <li>
    <span class="pair">
      <LoopArt color={first.color} direction={first.direction}/>
      <LoopArt color={second.color} direction={second.direction}/>
    </span>
    <small>children()</small>
  </li>
}

pub view RulesButton() {
  var is_open = false

  <button class="ghost" aria-label="How to play" on.click={@is_open = true}>
    <Icon name={icons.book_open}/>
    <span class="wide-only">"How to play"</span>
  </button>
  if @is_open {
    <dialog.Dialog class="rules-dialog" aria-label="The rules" on.close={@is_open = false}>
      <div class="stack">
        <div class="row">
          <h2>"How to play"</h2>
          <button class="ghost icon end" aria-label="Close" on.click={@is_open = false}>
            <Icon name={icons.x}/>
          </button>
        </div>
        <Rules/>
      </div>
    </dialog.Dialog>
  }
}

// What a visitor sees: the game in action, its rules, and the way in.
import router
import ../../share/cards { Card, Color, Direction }
import ../../share/showdown { Loop, Patter, Payout, Showdown }
import ./how_to_play { Rules }
import ./sign_in { SignInForm }
import ./undoing { Undoing }

pub view Welcome() {
  <main class="welcome">
    <hgroup>
      <h1>"Knot or Nothing"</h1>
      if router.segments() is ["tables", _] {
        <p>"You've been invited to a table. Sign in or create an account to take your seat."</p>
      } else {
        <p>"A bluffing game for two to six friends and one magician's rope."</p>
      }
    </hgroup>
    <SignInForm/>
    <Undoing title="A rope is pulled" shown={example} my_id="" starts_at_end={false}/>
    <section class="card how" aria-label="How to play"><Rules/></section>
  </main>
}

// Two lies that cancel out, in a rope that comes clean.
const example = Showdown {
  rope: [
    example_loop("Ann", :red, :left, said: :left),
    example_loop("Bo", :gold, :right, said: :left),
    example_loop("Cy", :blue, :left, said: :left),
    example_loop("Ann", :blue, :right, said: :right),
    example_loop("Cy", :gold, :left, said: :right),
    example_loop("Bo", :red, :right, said: :right),
  ],
  outcome: :clean,
  payouts: ["Ann", "Bo", "Cy"].map(name => Payout {
    player_id: name,
    name,
    bet: none,
    gain: 0,
    chips: 0,
  }),
}

fn example_loop(name: Str, color: Color, direction: Direction, said: Direction? = none) -> Loop {
  Loop {
    number: 1,
    card: Card { color, direction },
    player_id: name,
    patter: Patter { direction: said },
  }
}

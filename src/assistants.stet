// The magician's assistants, who fill empty seats so that one or two people can have a game.
import calls
import random
import sha256
import ../share/sight { Sight }
import ./game { Game, Player }
import ./moves { Move }
import ./seating
import ./tactics

// There's one for each seat but the host's. Slyness is how often they lie.
table Assistant | title: Str | slyness: F64 {
  pip           | "Pip"      | 0.1
  vesper        | "Vesper"   | 0.35
  mabel         | "Mabel"    | 0.05
  otto          | "Otto"     | 0.15
  zelda         | "Zelda"    | 0.25
}

// No account's id has a colon in it.
fn Assistant.id(self) -> Text { "assistant:{@name}" }

pub fn names() -> List<Text> { Assistant.all.map(assistant => copy assistant.title) }

// Long enough for people to follow each move.
const thinking_time = 2s

pub fn add(edit game: Game) {
  seating.check_not_begun(game)
  next = Assistant.all.first_where(assistant => not game.has_player(assistant.id()))
    else fail calls.invalid("This table is full.")
  seating.sit(edit game, Player { id: next.id(), name: next.title, is_assistant: true })
}

// The assistant that the table is waiting for, if any.
pub fn next_to_move(game: Game) -> read Player? {
  game.players.first_where(player => player.is_assistant and game.awaits(player))
}

// Assistants bet one after another. Nothing that a person does puts their moves off.
pub fn next_move_at(game: Game) -> Moment? {
  assistant = try next_to_move(game)
  ahead = game.players.count(player => player.is_assistant and player.bet is not none)
  game.moved_at + (thinking_time * (ahead + 1) - assistant.waited)
}

// Chance is drawn from `secret`, so nobody who doesn't know that can work out the move.
pub fn choose_move(sight: Sight, secret: Str) -> Move {
  // This also spares the proofs of `State.rules` from following the tactics.
  claim result is :tie(_, _) | :pull(_) | :bet(_, _)

  var rng = random.new(sha256.sha256(secret).load_le64(0))
  if sight.phase is :betting(_) {
    return :bet(sight.progress, tactics.choose_bet(sight, edit rng))
  }

  me = Assistant.all.first_where(assistant => assistant.id() == sight.my_id)
    else panic("only an assistant is played for")
  match tactics.choose_turn(sight, me.slyness, edit rng) {
    some(tying) => :tie(sight.progress, tying)
    none => :pull(sight.progress)
  }
}

// A game at one table, as it's saved. It holds every player's secrets, so it's never sent as it is.
import ../share/cards { Card }
import ../share/house_rules { GameLength, starting_chips }
import ../share/sight { Patter, Phase, Progress }

pub data Player { id: Text, name: Text, chips: Int = starting_chips, hand: List<Card> = [] }

// A card on the rope. Loops are numbered from 1, in the order that they were tied.
pub data Loop { number: Int, card: Card, player_id: Text, patter: Patter }

pub data Game {
  players: List<Player>,  // in the order that they sat down, which is the order of play
  length: GameLength = 5,
  phase: Phase = :gathering,
  rope: List<Loop> = [],
  deck: List<Card> = [],  // what's left after the deal
  deal_count: Int = 0,
  moved_at: Moment,
}

pub fn Game.new(opener_id: Str, name: Str, now: Moment) -> Game {
  Game { players: [Player { id: opener_id, name }], moved_at: now }
}

pub fn Game.has_player(self, id: Str) -> Bool { @players.any(player => player.id == id) }

// The position of someone who is known to be at the table.
pub fn Game.seat_of(self, id: Str) -> Size {
  @players.find_where(player => player.id == id) else panic("access.stet checks for a seat")
}

// The host is whoever has been at the table longest.
pub fn Game.host(self) -> read Player? { @players.first() }

pub fn Game.is_host(self, id: Str) -> Bool { @host()?.id == id }

pub fn Game.is_turn_of(self, id: Str) -> Bool { @phase is :tying(turn_id) and turn_id == id }

pub fn Game.is_rope_in_play(self) -> Bool { @phase is :tying(_) | :betting(_) }

pub fn Game.progress(self) -> Progress { Progress { deal: @deal_count, loops: @rope.size } }

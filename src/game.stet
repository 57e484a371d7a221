// A game at one table, as it's saved.
import ../share/house_rules { GameLength, starting_chips }

pub data Player { id: Text, name: Text, chips: Int = starting_chips }

pub data Game { players: List<Player>, length: GameLength = 5, moved_at: Moment }

pub fn Game.new(opener_id: Str, name: Str, now: Moment) -> Game {
  Game { players: [Player { id: opener_id, name }], moved_at: now }
}

pub fn Game.has_player(self, id: Str) -> Bool { @players.any(player => player.id == id) }

// The host is whoever has been at the table longest.
pub fn Game.host(self) -> read Player? { @players.first() }

pub fn Game.is_host(self, id: Str) -> Bool { @host()?.id == id }

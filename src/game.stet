// A game at one table, as it's saved.

pub data Player { id: Text, name: Text }

pub data Game { players: List<Player>, moved_at: Moment }

pub fn Game.new(opener_id: Str, name: Str, now: Moment) -> Game {
  Game { players: [Player { id: opener_id, name }], moved_at: now }
}

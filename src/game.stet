// A game at one table, as it's saved. It holds every player's secrets, so it's never sent as it is.
import server/store
import ../share/bets { Bet }
import ../share/cards { Card }
import ../share/house_rules { GameLength, starting_chips }
import ../share/showdown { Loop, Showdown }
import ../share/sight { Chapter, Phase, Progress, chapter_of }
import ./entitlement { is_hosting }

pub type Chips = Int where it >= 0

pub data Player {
  id: Text,
  name: Text,
  chips: Chips = starting_chips,
  hand: List<Card> = [],
  bet: Bet? = none,
  is_away: Bool = false,
  is_assistant: Bool = false,
  waited: Duration = 0s,  // how much of their minute they had used by the game's `moved_at`
} where (bet?.at_risk() else 0) <= chips

// Whether a pulled rope has to wait for this player.
pub fn Player.owes_bet(self) -> Bool { @bet is none and not @is_away }

pub data Game {
  players: List<Player>,  // in the order that they sat down, which is the order of play
  length: GameLength = 5,
  phase: Phase = :gathering,
  rope: List<Loop> = [],
  stock: List<Card> = [],          // six cards for each seat in this rope, taken or not
  showdowns: List<Showdown> = [],  // the ropes of this game that have been paid out
  last_game: List<Showdown> = [],  // those of the game before, until this one has one
  deal_count: Int = 0,
  dropped_count: Int = 0,  // how many ropes have been dropped since the last showdown
  moved_at: Moment,
}

// The stock was first called the deck. It's still saved under that name, so that older stores open.
pub Game is store.Row { stock as "deck" }

pub fn Game.new(opener_id: Str, name: Str, now: Moment) -> Game {
  Game { players: [Player { id: opener_id, name }], moved_at: now }
}

pub fn Game.has_player(self, id: Str) -> Bool { @players.any(player => player.id == id) }

// The position of someone who is known to be at the table.
pub fn Game.seat_of(self, id: Str) -> Size {
  @players.find_where(player => player.id == id) else panic("access.stet checks for a seat")
}

pub fn Game.player(self, id: Str) -> read Player { @players[@seat_of(id)] }

// The host is the person who has been at the table longest. While they're away, the next stands in.
pub fn Game.host(self) -> read Player? {
  claim match result {
    none => every player in @players { player.is_assistant }
    some(host) => @players.has(host)
      and not host.is_assistant
      and if any player in @players { not player.is_assistant and not player.is_away } {
        is_hosting(self, host.id)
      }
  }

  @players.first_where(player => not player.is_assistant and not player.is_away)
    else @players.first_where(player => not player.is_assistant)
}

pub fn Game.is_host(self, id: Str) -> Bool { @host()?.id == id }

pub fn Game.is_turn_of(self, id: Str) -> Bool { @phase == :tying(id) }

pub fn Game.is_rope_in_play(self) -> Bool { @phase is :tying(_) | :betting(_) }

pub fn Game.is_under_way(self) -> Bool { @phase is not :gathering | :over }

pub fn Game.progress(self) -> Progress { Progress { deal: @deal_count, loops: @rope.size } }

pub fn Game.chapter(self) -> Chapter { chapter_of(@phase, @deal_count) }

// Whether a game that's under way can't go on until this player moves.
pub fn Game.awaits(self, player: Player) -> Bool {
  match @phase {
    :gathering | :over => false
    :tying(turn_id) => turn_id == player.id
    :betting(_) => player.owes_bet()
    :between_ropes => @is_host(player.id)
  }
}

// A rope that has been pulled and paid out. Every player may see all of it.
import ./bets { Bet, Challenge, max_challenge }
import ./cards { Card, Direction }
import ./naming
import ./rope { Outcome }
import ./words { Words }

// What a player says about their loop. None of it has to be true.
pub data Patter { direction: Direction? = none, words: Words = "" }

// A card on the rope. Loops are numbered from 1, in the order that they were tied.
pub data Loop { number: Int, card: Card, player_id: Text, patter: Patter }

// Whether its player said that it faced the other way.
pub fn Loop.is_bluff(self) -> Bool { @patter.direction == @card.direction.opposite() }

pub fn has_lied(rope: [Loop], id: Str) -> Bool {
  rope.any(tied => tied.player_id == id and tied.is_bluff())
}

pub type ChallengeGain = Int where -max_challenge <= it <= max_challenge

pub data Payout {
  key player_id: Text,
  name: Text,
  bet: Bet?,
  gain: Int,   // their whole change in chips
  chips: Int,  // once they've been paid
  // what their own challenge took from its rival, or lost to them
  challenge_gain: ChallengeGain = 0,
}

pub fn Payout.challenge(self) -> read Challenge? { @bet?.challenge }

pub fn Payout.challenges(self, id: Str) -> Bool { @challenge()?.rival_id == id }

pub data Showdown { rope: List<Loop>, outcome: Outcome, payouts: List<Payout> }

pub fn Showdown.cards(self) -> List<Card> { @rope.map(tied => tied.card) }

pub fn Showdown.payout_to(self, id: Str) -> read Payout? {
  @payouts.first_where(payout => payout.player_id == id)
}

// Whether this player's challenge was right, even if the liar had nothing to pay it with.
pub fn Showdown.has_caught_bluff(self, payout: Payout) -> Bool {
  payout.challenge() is some(challenge) and has_lied(@rope, challenge.rival_id)
}

// A player's seat when this rope was shown, counting from 1.
pub fn Showdown.number_of(self, id: Str) -> Int {
  1 + (@payouts.find_where(payout => payout.player_id == id) else panic("every seat is paid"))
}

pub fn Showdown.name_of(self, id: Str) -> Text { @payout_to(id)?.name else "Someone" }

pub fn Showdown.name_or_you(self, id: Str, my_id: Str) -> Text {
  naming.name_or_you(@name_of(id), id == my_id)
}

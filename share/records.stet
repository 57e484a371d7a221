// What the ropes so far say about each player.
import fields
import ./showdown { Payout, Showdown, has_lied }

// `claims` counts the loops whose direction they named, and `bluffs` those that they lied about.
pub data Honesty { claims: Int, bluffs: Int }

pub fn honesty(showdowns: [Showdown], player_id: Str) -> Honesty {
  theirs = showdowns.flat_map(shown => shown.rope.filter(tied => tied.player_id == player_id))
  Honesty {
    claims: theirs.count(tied => tied.patter.direction is not none),
    bluffs: theirs.count(tied => tied.is_bluff()),
  }
}

pub fn ropes_lied_in(showdowns: [Showdown], player_id: Str) -> Int {
  showdowns.count(shown => has_lied(shown.rope, player_id))
}

pub fn ropes_claimed_in(showdowns: [Showdown], player_id: Str) -> Int {
  showdowns.count(shown => honesty([shown], player_id).claims > 0)
}

pub data Standing {
  id: Text,
  place: Int,
  name: Text,
  chips: Int,
  right_bets: Int,
  bluffs: Int,
  bluffs_caught: Int,
}

pub Standing is fields.Fields

// Those who bet on any of these ropes, richest first. Equal chips share a place.
pub fn standings(showdowns: [Showdown]) -> List<Standing> {
  // Nobody is in the scores of a game in which they didn't bet, so nobody wins one.
  claim every standing in result { took_a_risk(showdowns, standing.id) }

  // Everyone else is, with the chips that they ended on.
  claim if showdowns.last() is some(ended) {
    every payout in ended.payouts {
      not took_a_risk(showdowns, payout.player_id) or any it in result { is_for(it, payout) }
    }
      and every standing in result {
        any it in ended.payouts { is_for(standing, it) }
      }
  }

  // Only someone who is in the scores puts a player down a place.
  claim every standing in result {
    standing.place == 1 + result.count(other => other.chips > standing.chips)
  }

  last = showdowns.last() else return []
  placed = showdowns.flat_map(shown => shown.payouts.filter(payout => payout.bet is not none))
  scored = last.payouts.filter(payout => placed.any(it => it.player_id == payout.player_id))
  scored.sorted_by(payout => -payout.chips).map(payout => Standing {
    id: payout.player_id,
    place: 1 + scored.count(other => other.chips > payout.chips),
    name: payout.name,
    chips: payout.chips,
    right_bets: showdowns.count(
      shown => shown.payout_to(payout.player_id)?.bet?.outcome == shown.outcome
    ),
    bluffs: honesty(showdowns, payout.player_id).bluffs,
    bluffs_caught: showdowns.count(shown => {
      shown.payout_to(payout.player_id) is some(theirs) and shown.has_caught_bluff(theirs)
    }),
  })
}

spec fn took_a_risk(showdowns: [Showdown], id: Str) -> Bool {
  any shown in showdowns {
    any payout in shown.payouts { payout.player_id == id and payout.bet is not none }
  }
}

spec fn is_for(standing: Standing, payout: Payout) -> Bool {
  (standing.id, standing.name, standing.chips) == (payout.player_id, payout.name, payout.chips)
}

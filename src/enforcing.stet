// What `State.rules` uses to test a change, and to hold it to a rule.
part of state

// What a rule's proof may assume. Most need the games to have been sound before the change, which
// `State.invariants` ensures, so a new rule about games takes that.
type Premise = nothing | sound_games(before: read State)

// Has a rule both checked on every save, and proved of every mutation and job. This has to be
// called straight from `State.rules`, since the prover doesn't pass the proof up through another
// helper.
fn Premise.enforce(self, edit tx: saved_state.Tx, name: Literal, holds: Bool) {
  tx.guard_rule(name, holds)

  // Only the tests that break a rule on purpose skip its proof.
  if not tx.skips_proof {
    proved require if self is not :sound_games(before) or before.is_valid() { holds }
  }
}

// Tests each game that a change has edited, leaving out one that's just been opened or cleared
// away.
fn each_move(before: State, after: State, rule: fn(Game, Game) -> Bool) -> Bool {
  after.games.all_changes(before.games, (_, old_game, new_game) => {
    was = old_game else return true
    now = new_game else return true
    rule(was, now)
  })
}

fn opens_fairly(before: State, after: State, tx: saved_state.Tx) -> Bool {
  after.games.all_changes(before.games, (_, old_game, new_game) => {
    now = new_game else return true
    old_game is not none or fair_seats.opens_fairly(now, tx.user_id, tx.now)
  })
}

fn goes_fairly(before: State, after: State, tx: saved_state.Tx) -> Bool {
  after.games.all_changes(before.games, (_, old_game, new_game) => {
    was = old_game else return true
    new_game is not none or fair_seats.goes_fairly(was, tx.user_id, tx.now)
  })
}

// Someone who was already at more keeps those seats, and an assistant can be at any number.
fn limits_tables(before: State, after: State) -> Bool {
  after.games.all_changes(before.games, (_, old_game, new_game) => {
    now = new_game else return true
    now.players.all(player => {
      player.is_assistant
        or old_game?.has_player(player.id) == true
        or after.games.count_by(it => it.player, player.id) <= 30
    })
  })
}

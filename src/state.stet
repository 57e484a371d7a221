// What the server saves, and the rules that it follows. Rows are held in memory, and each change is
// synced to a log on disk before the reply is sent.
part access

import calls
import server/backend { User }
import server/members
import server/saved_state
import server/store
import ../share/sight { Visit }
import ./game { Game }
import ./moves { Move }
import ./seeing

pub data GameIndexes { player: store.Index<Text> }

pub GameIndexes is store.Indexes<Text, Game> {
  fn add_keys(edit self, _code: Text, game: Game) {
    for player in game.players { @player.add(player.id) }
  }
}

// A game holds everyone's secrets, so that table is private. Only access.stet can reach it.
pub type State {
  pub names: store.Table<Text, Text> = store.Table(),                           // by user id
  games: store.Table<Text, Game, store.InMemory, GameIndexes> = store.Table(),  // by table code
}

pub State is store.Tables

pub const database = saved_state.Database<State>.new()

// Users sign in with a name, and their session is in a cookie.
pub const store_options: saved_state.Options = saved_state.Options {
  members: members.Options { token_transport: :cookie, names: :words },
}

pub State is saved_state.Stored {
  keeps_members = true

  // This runs after every change, whichever mutation, job or sign-up made it. If a rule is broken,
  // nothing is saved. To add a rule, copy one of these, and test it in state.tests.
  fn rules(before: State, after: State, edit tx: saved_state.Tx) {
    // A new table won't compile until it's listed here. Give it a rule, or write `name: _`.
    State { names, games: _ } = after

    only_own_name = names.all_changes(before.names, (member_id, _, _) => member_id == tx.user_id)
    tx.guard_rule("nobody sets someone else's name", only_own_name)
  }
}

pub fn State.name_of(self, user_id: Str) -> Text {
  @names.get(user_id) else panic("joining saves a name")
}

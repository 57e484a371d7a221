// Who may see and do what. State's games are private, so every query and mutation goes through
// these functions, and none of them is ever handed a Game.
part of state

// The codes of the tables where this user has a seat.
pub fn State.codes_of(self, user: User) -> List<Text> {
  @games.all_with_key(it => it.player, user.id).keys()
}

pub fn State.open_table(edit self, tx: saved_state.Tx, code: Str) {
  if @games.has(code) {
    fail calls.invalid("That table couldn't be opened. Please try again.")
  }

  @games.insert(code, Game(tx.user_id, @name_of(tx.user_id), tx.now))
}

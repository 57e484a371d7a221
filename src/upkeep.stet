// What the server does at a table by itself.
part of state

// Makes the move that an assistant owes, under the same checks and rules as anyone's.
fn move_for_assistant(edit db: State, edit tx: saved_state.Tx, operator: Operator, code: Str) {
  claim before saved_state.Tx.act_for(_, _, id) {
    (old db).games.row(code) is some(was)
      and any player in was.players { player.id == id and player.is_assistant }
  }

  game = db.game(code)
  assistant = assistants.next_to_move(game) else panic("a table is only due if it awaits one")
  tx.act_for(operator, assistant.id)
  move = assistants.choose_move(seeing.sight(game, assistant.id), tx.new_id())
  db.make_move(tx, code, move)
}

// Plays for the assistants at every table, until the server stops.
pub fn run_assistants(operator: Operator) {
  jobs.when_due(
    database,
    db => db.games.times(it => it.assistant_moves),
    (db, tx, code) => {
      move_for_assistant(edit db, edit tx, operator, code) catch e {
        fail error.other("an assistant's move was refused: {e}")
      }
    },
  )
}

fn clear_abandoned(edit db: State, tx: saved_state.Tx, code: Str) {
  game = db.games.get(code) else return
  if tx.now < game.moved_at + idle_limit { panic("a table is only due once it's abandoned") }
  db.clear_table(code)
}

// Clears away each table that has been abandoned, until the server stops.
pub fn run_clearing() {
  jobs.when_due(
    database,
    db => db.games.times(it => it.abandoned),
    (db, tx, code) => clear_abandoned(edit db, tx, code),
  )
}

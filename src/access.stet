// Who may see and do what. State's games are private, so every query and mutation goes through
// these functions, and none of them is ever handed a Game.
part of state

// This keeps one account from filling the server.
const max_tables_each = 30

fn State.game(self, code: Str) -> Game {
  @games.get(code) else fail calls.not_found("There's no table with that code.")
}

// ## Seeing

// The tables where this user has a seat, with their codes.
pub fn State.sights_of(self, user: User) -> List<(Text, Sight)> {
  claim every code: Text {
    result.map(it => it.0).has(code) == (@games.row(code)?.has_player(user.id) == true)
  }

  claim every i in 0..result.size {
    every j in 0..i { result[j].0 < result[i].0 }
  }

  claim every (code, sight) in result {
    @games.row(code) is some(game) and sight == seeing.sight(game, user.id)
  }

  rows = @games.all_with_key(it => it.player, user.id).to_list()
  rows.map(((code, game)) => (copy code, seeing.sight(game, user.id)))
}

pub fn State.visit(self, user: User, code: Str) -> Visit {
  game = @game(code)
  if game.has_player(user.id) {
    :seated(seeing.sight(game, user.id))
  } else {
    :invited(seeing.invitation(game))
  }
}

// Someone who has no seat is shown no talk. That isn't refused, since their page may still be
// asking when they lose their seat.
pub fn State.remarks_for(self, user: User, code: Str) -> List<Remark> {
  if @games.get(code)?.has_player(user.id) != true { return [] }
  @talk.all().under(code).values()
}

// ## Doing

type Mover = anyone | any_player | player_on_turn | host

table who_may(move: Move) -> Mover {
  :sit(_)                                        => :anyone
  :bet(_, _)                                     => :any_player
  :set_away(_) or :go_on or :leave               => :any_player
  :tie(_, _) or :pull(_)                         => :player_on_turn
  :add_assistant or :remove(_) or :set_length(_) => :host
  :start_rope(_, _) or :end_early(_) or :play_again(_) => :host
}

fn check_seated(game: Game, id: Str) {
  if not game.has_player(id) { fail calls.forbidden("You don't have a seat at this table.") }
}

fn check_may(game: Game, id: Str, move: Move) {
  claim if soundness.is_sound(game) { succeeds == entitlement.is_entitled(game, id, move) }

  mover = who_may(move)
  if mover == :anyone { return }
  check_seated(game, id)
  if move is not :set_away(_) | :leave and game.player(id).is_away {
    fail calls.forbidden("You're marked as away. Come back to the table first.")
  }

  if mover == :host and not game.is_host(id) { fail calls.forbidden("Only the host can do that.") }
  if move is :remove(other_id)
      and game.players[..game.seat_of(id)].any(it => it.id == other_id and not it.is_assistant) {
    fail calls.forbidden("You can't remove someone who sat down before you.")
  }

  if mover == :player_on_turn and not game.is_turn_of(id) {
    fail calls.forbidden("It isn't your turn.")
  }
}

fn after_move(take game: Game, id: Str, move: Move, now: Moment) -> Game {
  check_may(game, id, move)
  moves.apply(edit game, id, move, now)
  game
}

fn State.is_at_table_limit(self, id: Str) -> Bool {
  @games.count_by(it => it.player, id) >= max_tables_each
}

pub fn State.open_table(edit self, tx: saved_state.Tx, code: Str) {
  if @is_at_table_limit(tx.user_id) {
    fail calls.invalid("You're at {max_tables_each} tables already. Leave one to open another.")
  }

  if @games.has(code) {
    fail calls.invalid("That table couldn't be opened. Please try again.")
  }

  @games.insert(code, Game(tx.user_id, @name_of(tx.user_id), tx.now))
}

// Makes a move as the caller. A table goes when its last player does.
pub fn State.make_move(edit self, tx: saved_state.Tx, code: Str, move: Move) {
  // A move is accepted exactly when it's legal, and is saved as it was asked for. That there's an
  // assistant left to add is only tested.
  spec is_seat_too_many =
    move is :sit(_) and (old @games).rows_with(it => it.player, tx.user_id).size() >= 30
  claim if (old @games).row(code) is some(was)
      and soundness.is_sound(was)
      and soundness.has_person(was) {
    if succeeds {
      not is_seat_too_many and is_legal(was, tx.user_id, move, tx.now) and match @games.row(code) {
        some(now) => does_as_asked(was, now, tx.user_id, move, tx.now)
        none => move == :leave or move == :remove(tx.user_id)
      }
    } else {
      is_seat_too_many or not is_legal(was, tx.user_id, move, tx.now) or move == :add_assistant
    }
  }

  // Any remark that it adds is the caller's.
  claim every key: (Text, Int) {
    if @talk.row(key) is some(remark) {
      remark.author_id == tx.user_id or (old @talk).row(key)?.author_id == remark.author_id
    }
  }

  game = after_move(@game(code), tx.user_id, move, tx.now)
  if move is :sit(_) and @is_at_table_limit(tx.user_id) {
    fail calls.invalid("You're at {max_tables_each} tables already. Leave one to sit at another.")
  }

  prove if @games.row(code) is some(was) and soundness.is_sound(was) and soundness.has_person(was) {
    does_as_asked(was, game, tx.user_id, move, tx.now)
      and (game.host() is not none or move == :leave or move == :remove(tx.user_id))
  }

  @save_move(code, tx.user_id, move, game)
}

fn State.save_move(edit self, code: Str, id: Str, move: Move, take game: Game) {
  if moves.as_others_see(move, game) is some(deed) {
    add_remark(edit @talk, code, id, game.player(id).name, deed)
  }

  if game.host() is none { @clear_table(code) } else { @games.put(code, game) }
}

pub fn State.say(edit self, tx: saved_state.Tx, code: Str, message: Message) {
  claim succeeds
    == (@games.row(code) is some(it) and any player in it.players { player.id == tx.user_id })

  game = @game(code)
  check_seated(game, tx.user_id)
  add_remark(edit @talk, code, tx.user_id, game.player(tx.user_id).name, :said(message))
}

fn State.clear_table(edit self, code: Str) {
  @games.remove(code)
  clear_talk(edit @talk, code)
}

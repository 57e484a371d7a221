// What the server saves, and the rules that it follows. Rows are held in memory, and each change is
// synced to a log on disk before the reply is sent.
part access
part enforcing
part secrecy
part secrecy_lemmas
part talk_log
part upkeep

import calls
import error
import server/backend { User }
import server/jobs
import server/members
import server/saved_state { Operator }
import server/store
import ../share/remarks { Deed, Remark }
import ../share/rope
import ../share/sight { Invitation, Sight, Visit }
import ../share/words { Message }
import ./account
import ./assistants
import ./betting
import ./dealing
import ./entitlement
import ./fair_challenges
import ./fair_hands
import ./fair_order
import ./fair_play
import ./fair_seats
import ./fair_time
import ./game { Game, Player }
import ./late_moves  // so that it's proved
import ./legal_moves { does_as_asked, is_legal }
import ./moves { Move }
import ./no_jams  // so that it's proved
import ./seeing
import ./soundness
import ./tables
import ./talk
import ./waiting

// A table is cleared away once nobody has moved there for 30 days.
const idle_limit = 720h

pub data Abandoned {}

pub data GameIndexes {
  player: store.Index<Text>,
  assistant_moves: store.Due,
  abandoned: store.Due<Abandoned>,
}

pub GameIndexes is store.Indexes<Text, Game> {
  fn add_keys(edit self, _code: Text, game: Game) {
    claim every id: Text {
      @player.has(id) == ((old @player).has(id) or game.has_player(id))
    }

    for player in game.players { @player.add(player.id) }
    @assistant_moves.add(assistants.next_move_at(game))
    @abandoned.add(game.moved_at + idle_limit)
  }
}

// A game holds everyone's secrets, so games and their talk are private. Only this module can reach
// them.
pub type State {
  pub names: store.Table<Text, Text> = store.Table(),  // by user id
  games: store.Table<Text, Game, store.InMemory, GameIndexes> = store.Table(),  // by table code
  talk: store.Table<(Text, Int), Remark> = store.Table(),  // by table code and number
}

pub State is store.Tables

pub const database = saved_state.Database<State>.new()

// Users sign in with a name, and their session is in a cookie.
pub const store_options: saved_state.Options = saved_state.Options {
  members: members.Options { token_transport: :cookie, names: :words },
}

pub State is saved_state.Stored {
  keeps_members = true

  // This runs after every change, whichever mutation, job or sign-up made it. If a rule is broken,
  // nothing is saved. Each rule is one call of `enforce`, which has it proved as well.
  fn rules(before: State, after: State, edit tx: saved_state.Tx) {
    State { names, games: _, talk } = after
    (always, if_sound) = (Premise.nothing, Premise.sound_games(before))

    always.enforce(
      edit tx,
      "nobody sets someone else's name",
      names.all_changes(before.names, (member_id, _, _) => member_id == tx.user_id),
    )
    always.enforce(
      edit tx,
      "nobody speaks in someone else's name",
      talk.all_new_values(before.talk, remark => remark.author_id, id => id == tx.user_id),
    )

    // These rest on `fair_moves.keeps_basics`.
    always.enforce(
      edit tx,
      "only the host starts a rope",
      each_move(before, after, (was, now) => fair_play.only_host_starts(was, now, tx.user_id)),
    )
    always.enforce(
      edit tx,
      "a loop is only tied in turn, from the hand, and is never moved",
      each_move(before, after, (was, now) => fair_play.ties_in_turn(was, now, tx.user_id)),
    )
    always.enforce(
      edit tx,
      "a rope is only pulled in turn, with six loops on it",
      each_move(before, after, (was, now) => fair_play.pulls_in_turn(was, now, tx.user_id)),
    )
    always.enforce(
      edit tx,
      "a bet is only placed by its player, and never changes",
      each_move(before, after, (was, now) => fair_play.keeps_bets(was, now, tx.user_id)),
    )
    always.enforce(
      edit tx,
      "a rope is only shown when every bet is locked",
      each_move(before, after, fair_play.shows_after_bets),
    )
    always.enforce(
      edit tx,
      "chips only move by what the bets and challenges pay",
      each_move(before, after, fair_play.pays_fairly),
    )

    // These rest on the other lists in fair_moves.stet.
    if_sound.enforce(
      edit tx,
      "seats only change when someone sits down, leaves or is removed",
      each_move(before, after, (was, now) => fair_seats.keeps_seats(was, now, tx.user_id)),
    )
    if_sound.enforce(
      edit tx,
      "someone is only marked as away by choice, or once their time is up",
      each_move(
        before,
        after,
        (was, now) => fair_seats.marks_away_fairly(was, now, tx.user_id, tx.now),
      ),
    )
    if_sound.enforce(
      edit tx,
      "a minute runs while the table waits, and only play refills it",
      each_move(before, after, (was, now) => fair_time.keeps_time(was, now, tx.now)),
    )
    if_sound.enforce(
      edit tx,
      "a game follows its course",
      each_move(before, after, (was, now) => fair_order.follows_its_course(was, now, tx.user_id)),
    )
    if_sound.enforce(
      edit tx,
      "every deal is counted, and so is a dropped rope",
      each_move(before, after, fair_order.counts_deals),
    )
    if_sound.enforce(
      edit tx,
      "only the host sets a game's length, in the lobby",
      each_move(before, after, (was, now) => fair_order.keeps_length(was, now, tx.user_id)),
    )
    if_sound.enforce(
      edit tx,
      "earlier ropes are kept until the next game",
      each_move(before, after, fair_order.keeps_earlier_ropes),
    )
    if_sound.enforce(
      edit tx,
      "the last game is kept until another rope is shown",
      each_move(before, after, fair_order.keeps_last_game),
    )
    if_sound.enforce(
      edit tx,
      "the turn goes round the table in order",
      each_move(before, after, fair_order.passes_turn_in_order),
    )
    if_sound.enforce(
      edit tx,
      "a hand is dealt once, and only loses the cards that are tied",
      each_move(before, after, (was, now) => fair_hands.keeps_hands(was, now, tx.user_id)),
    )
    if_sound.enforce(
      edit tx,
      "nobody bets before the pull",
      each_move(before, after, fair_play.bets_after_pull),
    )
    if_sound.enforce(
      edit tx,
      "everyone starts with ten chips, and keeps what they end with",
      each_move(before, after, fair_play.starts_with_ten_chips),
    )
    if_sound.enforce(
      edit tx,
      "a challenge is paid by whoever was wrong, as far as they can",
      each_move(before, after, fair_challenges.settles_challenges),
    )

    if_sound.enforce(
      edit tx,
      "a table opens as a lobby with only its opener in it",
      opens_fairly(before, after, tx),
    )
    if_sound.enforce(
      edit tx,
      "a table only goes with its last person, or once it's abandoned",
      goes_fairly(before, after, tx),
    )
    if_sound.enforce(edit tx, "nobody takes a seat at a 31st table", limits_tables(before, after))

    // So no change is ever refused by the guards in `invariants`.
    if not tx.skips_proof {
      proved require if before.is_valid() { after.is_valid() }
    }
  }

  // A release doesn't start on rows that break these.
  fn invariants(before: State, after: State, edit checks: saved_state.Checks) {
    are_sound =
      after.games.all_new_values(before.games, game => game, game => soundness.is_sound(game))
    checks.guard_rule("every game is sound", are_sound)

    have_people =
      after.games.all_new_values(before.games, game => game, game => soundness.has_person(game))
    checks.guard_rule("every table has a person at it", have_people)

    have_sound_challenges = after.games.all_new_values(
      before.games,
      game => game,
      game => soundness.has_sound_challenges(game),
    )
    checks.guard_rule("every challenge names a rival who has made a claim", have_sound_challenges)

    proved require if before.is_valid() and checks.have_passed() { after.is_valid() }
  }
}

spec fn State.is_valid(self) -> Bool {
  every code: Text {
    if @games.row(code) is some(game) {
      soundness.is_sound(game)
        and soundness.has_person(game)
        and soundness.has_sound_challenges(game)
    }
  }
}

pub proof fn new_state_is_valid() { claim State {}.is_valid() }

pub fn State.name_of(self, user_id: Str) -> Text {
  @names.get(user_id) else panic("joining saves a name")
}

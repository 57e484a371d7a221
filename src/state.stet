// What the server saves, and the rules that it follows. Rows are held in memory, and each change is
// synced to a log on disk before the reply is sent.
part access
part secrecy
part secrecy_lemmas
part upkeep

import calls
import error
import server/backend { User }
import server/jobs
import server/members
import server/saved_state { Operator }
import server/store
import ../share/remarks { Deed, Remark }
import ../share/rope
import ../share/sight { Invitation, Sight, Visit }
import ../share/words { Message }
import ./account
import ./assistants
import ./betting
import ./dealing
import ./entitlement
import ./fair_challenges
import ./fair_hands
import ./fair_order
import ./fair_play
import ./fair_seats
import ./fair_time
import ./game { Game, Player }
import ./late_moves  // so that it's proved
import ./legal_moves { does_as_asked, is_legal }
import ./moves { Move }
import ./no_jams  // so that it's proved
import ./seeing
import ./soundness
import ./tables
import ./talk
import ./waiting

// A table is cleared away once nobody has moved there for 30 days.
const idle_limit = 720h

pub data Abandoned {}

pub data GameIndexes {
  player: store.Index<Text>,
  assistant_moves: store.Due,
  abandoned: store.Due<Abandoned>,
}

pub GameIndexes is store.Indexes<Text, Game> {
  fn add_keys(edit self, _code: Text, game: Game) {
    claim every id: Text {
      @player.has(id) == ((old @player).has(id) or game.has_player(id))
    }

    for player in game.players { @player.add(player.id) }
    @assistant_moves.add(assistants.next_move_at(game))
    @abandoned.add(game.moved_at + idle_limit)
  }
}

// A game holds everyone's secrets, so games and their talk are private. Only this module can reach
// them.
pub type State {
  pub names: store.Table<Text, Text> = store.Table(),  // by user id
  games: store.Table<Text, Game, store.InMemory, GameIndexes> = store.Table(),  // by table code
  talk: store.Table<(Text, Int), Remark> = store.Table(),  // by table code and number
}

pub State is store.Tables

pub const database = saved_state.Database<State>.new()

// Users sign in with a name, and their session is in a cookie.
pub const store_options: saved_state.Options = saved_state.Options {
  members: members.Options { token_transport: :cookie, names: :words },
}

pub State is saved_state.Stored {
  keeps_members = true

  // This runs after every change, whichever mutation, job or sign-up made it. If a rule is broken,
  // nothing is saved.
  fn rules(before: State, after: State, edit tx: saved_state.Tx) {
    State { names, games: _, talk } = after

    only_own_name = names.all_changes(before.names, (member_id, _, _) => member_id == tx.user_id)
    kept_only_own_name = tx.keeps_rule("nobody sets someone else's name", only_own_name)
    proved require kept_only_own_name

    only_own_words =
      talk.all_new_values(before.talk, remark => remark.author_id, id => id == tx.user_id)
    kept_only_own_words = tx.keeps_rule("nobody speaks in someone else's name", only_own_words)
    proved require kept_only_own_words

    only_host_starts =
      each_move(before, after, (was, now) => fair_play.only_host_starts(was, now, tx.user_id))
    kept_only_host_starts = tx.keeps_rule("only the host starts a rope", only_host_starts)
    proved require kept_only_host_starts

    ties_in_turn =
      each_move(before, after, (was, now) => fair_play.ties_in_turn(was, now, tx.user_id))
    kept_ties_in_turn =
      tx.keeps_rule("a loop is only tied in turn, from the hand, and is never moved", ties_in_turn)
    proved require kept_ties_in_turn

    pulls_in_turn =
      each_move(before, after, (was, now) => fair_play.pulls_in_turn(was, now, tx.user_id))
    kept_pulls_in_turn =
      tx.keeps_rule("a rope is only pulled in turn, with six loops on it", pulls_in_turn)
    proved require kept_pulls_in_turn

    keeps_bets = each_move(before, after, (was, now) => fair_play.keeps_bets(was, now, tx.user_id))
    kept_keeps_bets =
      tx.keeps_rule("a bet is only placed by its player, and never changes", keeps_bets)
    proved require kept_keeps_bets

    shows_after_bets = each_move(before, after, (was, now) => fair_play.shows_after_bets(was, now))
    kept_shows_after_bets =
      tx.keeps_rule("a rope is only shown when every bet is locked", shows_after_bets)
    proved require kept_shows_after_bets

    pays_fairly = each_move(before, after, (was, now) => fair_play.pays_fairly(was, now))
    kept_pays_fairly =
      tx.keeps_rule("chips only move by what the bets and challenges pay", pays_fairly)
    proved require kept_pays_fairly

    // The proofs of the rest start from sound games.
    keeps_seats =
      each_move(before, after, (was, now) => fair_seats.keeps_seats(was, now, tx.user_id))
    tx.guard_rule("seats only change when someone sits down, leaves or is removed", keeps_seats)

    marks_away_fairly = each_move(
      before,
      after,
      (was, now) => fair_seats.marks_away_fairly(was, now, tx.user_id, tx.now),
    )
    tx.guard_rule(
      "someone is only marked as away by choice, or once their time is up",
      marks_away_fairly,
    )

    keeps_time = each_move(before, after, (was, now) => fair_time.keeps_time(was, now, tx.now))
    tx.guard_rule("a minute runs while the table waits, and only play refills it", keeps_time)

    follows_its_course =
      each_move(before, after, (was, now) => fair_order.follows_its_course(was, now, tx.user_id))
    tx.guard_rule("a game follows its course", follows_its_course)

    counts_deals = each_move(before, after, (was, now) => fair_order.counts_deals(was, now))
    tx.guard_rule("every deal is counted, and so is a dropped rope", counts_deals)

    keeps_length =
      each_move(before, after, (was, now) => fair_order.keeps_length(was, now, tx.user_id))
    tx.guard_rule("only the host sets a game's length, in the lobby", keeps_length)

    keeps_earlier_ropes =
      each_move(before, after, (was, now) => fair_order.keeps_earlier_ropes(was, now))
    tx.guard_rule("earlier ropes are kept until the next game", keeps_earlier_ropes)

    keeps_last_game = each_move(before, after, (was, now) => fair_order.keeps_last_game(was, now))
    tx.guard_rule("the last game is kept until another rope is shown", keeps_last_game)

    passes_turn_in_order =
      each_move(before, after, (was, now) => fair_order.passes_turn_in_order(was, now))
    tx.guard_rule("the turn goes round the table in order", passes_turn_in_order)

    keeps_hands =
      each_move(before, after, (was, now) => fair_hands.keeps_hands(was, now, tx.user_id))
    tx.guard_rule("a hand is dealt once, and only loses the cards that are tied", keeps_hands)

    bets_after_pull = each_move(before, after, (was, now) => fair_play.bets_after_pull(was, now))
    tx.guard_rule("nobody bets before the pull", bets_after_pull)

    starts_with_ten_chips =
      each_move(before, after, (was, now) => fair_play.starts_with_ten_chips(was, now))
    tx.guard_rule(
      "everyone starts with ten chips, and keeps what they end with",
      starts_with_ten_chips,
    )

    settles_challenges =
      each_move(before, after, (was, now) => fair_challenges.settles_challenges(was, now))
    tx.guard_rule(
      "a challenge is paid by whoever was wrong, as far as they can",
      settles_challenges,
    )

    opens_fairly = after.games.all_changes(before.games, (_, old_game, new_game) => {
      now = new_game else return true
      old_game is not none or fair_seats.opens_fairly(now, tx.user_id, tx.now)
    })

    tx.guard_rule("a table opens as a lobby with only its opener in it", opens_fairly)

    goes_fairly = after.games.all_changes(before.games, (_, old_game, new_game) => {
      was = old_game else return true
      new_game is not none or fair_seats.goes_fairly(was, tx.user_id, tx.now)
    })

    tx.guard_rule("a table only goes with its last person, or once it's abandoned", goes_fairly)

    // Someone who was already at more keeps those seats, and an assistant can be at any number.
    limits_tables = after.games.all_changes(before.games, (_, old_game, new_game) => {
      now = new_game else return true
      now.players.all(player => {
        player.is_assistant
          or old_game?.has_player(player.id) == true
          or after.games.count_by(it => it.player, player.id) <= 30
      })
    })

    tx.guard_rule("nobody takes a seat at a 31st table", limits_tables)

    if not tx.skips_proof {
      proved require if before.is_valid() { keeps_seats }
      proved require if before.is_valid() { marks_away_fairly }
      proved require if before.is_valid() { keeps_time }
      proved require if before.is_valid() { follows_its_course }
      proved require if before.is_valid() { counts_deals }
      proved require if before.is_valid() { keeps_length }
      proved require if before.is_valid() { keeps_earlier_ropes }
      proved require if before.is_valid() { keeps_last_game }
      proved require if before.is_valid() { passes_turn_in_order }
      proved require if before.is_valid() { keeps_hands }
      proved require if before.is_valid() { bets_after_pull }
      proved require if before.is_valid() { starts_with_ten_chips }
      proved require if before.is_valid() { settles_challenges }
      proved require if before.is_valid() { opens_fairly }
      proved require if before.is_valid() { goes_fairly }
      proved require if before.is_valid() { limits_tables }

      // So no change is ever refused by the guards in `invariants`.
      proved require if before.is_valid() { after.is_valid() }
    }
  }

  // A release doesn't start on rows that break these.
  fn invariants(before: State, after: State, edit checks: saved_state.Checks) {
    are_sound =
      after.games.all_new_values(before.games, game => game, game => soundness.is_sound(game))
    checks.guard_rule("every game is sound", are_sound)

    have_people =
      after.games.all_new_values(before.games, game => game, game => soundness.has_person(game))
    checks.guard_rule("every table has a person at it", have_people)

    have_sound_challenges = after.games.all_new_values(
      before.games,
      game => game,
      game => soundness.has_sound_challenges(game),
    )
    checks.guard_rule("every challenge names a rival who has made a claim", have_sound_challenges)

    proved require if before.is_valid() and checks.have_passed() { after.is_valid() }
  }
}

spec fn State.is_valid(self) -> Bool {
  every code: Text {
    if @games.row(code) is some(game) {
      soundness.is_sound(game)
        and soundness.has_person(game)
        and soundness.has_sound_challenges(game)
    }
  }
}

pub proof fn new_state_is_valid() { claim State {}.is_valid() }

// Tests each game that a change has edited, leaving out one that's just been opened or cleared
// away.
fn each_move(before: State, after: State, rule: fn(Game, Game) -> Bool) -> Bool {
  after.games.all_changes(before.games, (_, old_game, new_game) => {
    was = old_game else return true
    now = new_game else return true
    rule(was, now)
  })
}

pub fn State.name_of(self, user_id: Str) -> Text {
  @names.get(user_id) else panic("joining saves a name")
}

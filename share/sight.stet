// A game as one player sees it. This is all that their page is sent.
import time
import ./bets { Bet }
import ./cards { Card, Color, Direction }
import ./house_rules { GameLength }
import ./naming
import ./showdown { Patter, Showdown }

pub type Phase = gathering | tying(turn_id: Text) | betting(puller_id: Text) | between_ropes | over

// A card to tie, and where. Gap 0 is before the first loop.
pub data Tying { card: Card, gap: Int, patter: Patter = Patter {} }

// Which rope is in play at a table, and how many loops it has.
pub data Progress { deal: Int, loops: Int }

// The stretch of a table's life between two turning points, which it never comes back to. A turning
// point is when a rope is started, shown or dropped, a game is ended, or the table goes to its
// lobby.
pub type Chapter = rope(deal: Int) | between_ropes(deal: Int) | scores(deal: Int) | lobby(deal: Int)

pub fn chapter_of(phase: Phase, deal: Int) -> Chapter {
  match phase {
    :tying(_) | :betting(_) => :rope(deal)
    :between_ropes => :between_ropes(deal)
    :over => :scores(deal)
    :gathering => :lobby(deal)
  }
}

// `direction` is none for a rival's loop.
pub data SeenLoop {
  key number: Int,
  color: Color,
  direction: Direction?,
  player_id: Text,
  patter: Patter,
}

pub data Seat {
  key id: Text,
  name: Text,
  chips: Int,
  is_host: Bool,
  is_assistant: Bool,
  has_bet: Bool,
  is_away: Bool,
  is_awaited: Bool,
  time_left: time.Milliseconds?,  // at `moved_at`, until others may go on without them
}

pub data Sight {
  my_id: Text,
  seats: List<Seat>,
  length: GameLength,
  phase: Phase,
  progress: Progress,
  rope: List<SeenLoop>,
  hand: List<Card>,
  my_bet: Bet?,
  showdowns: List<Showdown>,
  last_game: List<Showdown>,  // the game before's, until this one has a showdown
  dropped_count: Int,         // how many ropes have been dropped since the last showdown
  moved_at: Moment,
}

pub fn Sight.my_seat(self) -> read Seat? { @seats.first_where(seat => seat.id == @my_id) }

pub fn Sight.am_host(self) -> Bool { @my_seat()?.is_host == true }

pub fn Sight.am_away(self) -> Bool { @my_seat()?.is_away == true }

pub fn Sight.am_awaited(self) -> Bool { @my_seat()?.is_awaited == true }

pub fn Sight.chapter(self) -> Chapter { chapter_of(@phase, @progress.deal) }

// Whether this person's own time is running, as a host's is outside a game too.
pub fn Sight.am_timed(self) -> Bool { @my_seat() is some(seat) and seat.time_left is not none }

pub fn Sight.is_my_turn(self) -> Bool { @phase == :tying(@my_id) and not @am_away() }

pub fn Sight.name_of(self, id: Str) -> Text {
  @seats.first_where(seat => seat.id == id)?.name else "Someone"
}

pub fn Sight.name_or_you(self, id: Str) -> Text { naming.name_or_you(@name_of(id), id == @my_id) }

// The number that a player is shown with on a rope that's in play.
pub fn Sight.number_of(self, id: Str) -> Int {
  1 + (@seats.find_where(seat => seat.id == id) else panic("only a player is numbered"))
}

// The seats are in the order that they were taken.
pub fn Sight.sat_down_before_me(self, id: Str) -> Bool {
  @seats.first_where(seat => seat.id == id or seat.id == @my_id)?.id != @my_id
}

pub fn Sight.host_name(self) -> Text { @seats.first_where(seat => seat.is_host)?.name else "" }

pub fn Sight.awaited_names(self) -> List<Text> {
  @seats.filter(seat => seat.is_awaited).map(seat => seat.name)
}

// The people whose time is up once this long has passed since the last move.
pub fn Sight.overdue_names(self, pause: Duration) -> List<Text> {
  @seats.filter(seat => seat.time_left is some(left) and left <= pause).map(seat => seat.name)
}

// The rivals who have claimed left or right on this rope, and so can be challenged.
pub fn Sight.claimants(self) -> List<Seat> {
  @seats.filter(seat => {
    seat.id != @my_id
      and @rope.any(tied => tied.player_id == seat.id and tied.patter.direction is not none)
  })
}

// The turn rests with someone who is away if everyone is, but they can't move until they're back.
pub fn Sight.must_move_now(self) -> Bool { @am_awaited() and not @am_away() }

// Whether play is still at the last rope that was shown.
pub fn Sight.is_at_showdown(self) -> Bool {
  @phase is :between_ropes | :over and @dropped_count == 0
}

pub fn Sight.is_rope_in_play(self) -> Bool { @phase is :tying(_) | :betting(_) }

// Tells one showdown from the next, since each deal has at most one.
pub fn Sight.last_shown_deal(self) -> Int {
  @progress.deal - @dropped_count - (if @is_rope_in_play() { 1 } else { 0 })
}

// This game's shown ropes, or the last game's until this one has any.
pub fn Sight.latest_ropes(self) -> [Showdown] {
  if @showdowns.is_empty() { @last_game } else { @showdowns }
}

// What someone who has the table's code sees before they sit down.
pub data Invitation { names: List<Text>, has_room: Bool }

pub type Visit = seated(Sight) | invited(Invitation)

// A game as one player sees it. This is all that their page is sent.
import ./house_rules { GameLength }

pub data Seat { key id: Text, name: Text, chips: Int, is_host: Bool }

pub data Sight { my_id: Text, seats: List<Seat>, length: GameLength }

pub fn Sight.am_host(self) -> Bool { @seats.any(seat => seat.is_host and seat.id == @my_id) }

pub fn Sight.host_name(self) -> Text { @seats.first_where(seat => seat.is_host)?.name else "" }

// What someone who has the table's code sees before they sit down.
pub data Invitation { names: List<Text>, has_room: Bool }

pub type Visit = seated(Sight) | invited(Invitation)

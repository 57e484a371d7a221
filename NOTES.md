# Notes

## Open questions about the spec
None.

## Rules that must always hold
Who may see and do what:
- **A visitor** can read how to play, create an account and sign in.
- **Anyone who is signed in** can open a table. With a table's code they can see who is at it, and
  take a free seat. They see nothing else of it, and can do nothing else there.
- **A player** sees the color and place of every loop, what was said about it, and everyone's chips.
  They see their own cards, their own loops' directions, and their own bet and challenge.
- **The host** is a player who also starts each rope, and arranges the table before a game. They see
  no more than anyone else. Nobody is in charge of the site as a whole.

The game:
1. Nobody learns which way a rival's loop faces, what a rival has bet, or whether a rival has lied on
   this rope or challenged anyone, until every bet is locked. Not even a refusal tells them.
   Nobody ever sees a rival's hand, and seeing other hands tells nothing about it.
2. Only the host starts a rope, and never while one is in play.
3. Only the player whose turn it is ties a loop or pulls, and they can only tie a card that they hold.
4. A loop that's on the rope is never moved, turned or taken off until the rope is undone, or is dropped
   whole when the host ends the game.
5. Nobody pulls before six loops are down.
6. A locked bet is never changed or taken back, and nobody bets for someone else. A challenge is
   locked with the bet, and is never added, changed or withdrawn later.
7. Two loops cancel only if they're neighbors, share a color and face opposite ways. Canceling goes
   on until no such pair is left, and the rope is clean only if nothing remains.
8. While a table lasts, every right bet is paid once, every wrong bet loses just its stake, and
   nobody owes chips.
9. Nobody is passed over before their time is up. Someone is only marked as away by their own choice,
   or once a game has waited a whole minute for them, or as the host of a table that has no game under
   way and has had no move for three minutes. In a game, nothing but play moving on gives them more
   time.
10. A challenge is settled once, and only moves chips between its two players. It never makes or
    destroys a chip. In a rope without challenges, only the bets move chips.
11. Only the host, or whoever stands in while they're away, ends a game early.
12. Nobody ever learns which way a rival's loop faced on a dropped rope. It counts toward no score or
    record, and a tie, a pull, a bet or an ending that was sent for it is refused, even once another
    rope has started. Stepping away, coming back and going on are judged by the table as it is when
    they arrive.
13. A late request never ends or starts a game or a rope that its sender didn't mean.
14. Nobody wins a game in which they didn't bet.

## Other rules that a player would notice
- A table seats two to six. A game is three, five or seven ropes, and the most chips wins. A tie is
  shared. A game's scores leave out anyone who had no bet on any of its shown ropes, also in the lobby
  and when the host is asked about ending. If that leaves nobody, they say that nobody wins.
- Everyone gets six new cards for each rope, and draws no more. Each hand, a latecomer's too, is from a
  freshly shuffled deck of its own, which has six of each of the six cards. A rope that was saved
  before that was so finishes on its one deck.
- The host starts a rope by dealing, and it begins empty. The first seat leads a game's first rope.
  Each later one is led by the next player after whoever tied the first loop of the last, skipping
  anyone who is away.
- A rope holds twelve loops. After that, the only move is to pull.
- With a loop, a player may claim that it's left or right, and add up to 80 characters. Neither has
  to be true.
- Everyone starts with 10 chips, and stakes 1 to 5, but no more than they have. Someone who has none
  is given one when the next rope starts.
- A right bet on a knot pays 1 to 1, and one on a clean rope pays 3 to 1.
- With their bet, a player may challenge one rival for 1 to 3 chips. The rival must have claimed left
  or right for a loop on this rope, and may be an assistant or away. Typed words aren't claims. The
  stake and the challenge together can't exceed the player's chips. A challenge that breaks these
  rules is refused with the reason, and the bet stays open.
- A challenge is right if any of that rival's claims on this rope was false, whatever the verdict.
- A showdown first pays the bets. Then each wrong challenger pays the amount to the rival that they
  named. Then each caught liar pays each challenger's amount, but only from what they held before
  any liar paid. If that's too little, they hand it all out a chip at a time, round the table from
  the seat after their own, skipping anyone who is owed no more. The rest is forgiven.
- Someone who sits a rope out still pays or collects when they're challenged.
- The bet form offers the rivals who can be challenged, with nobody chosen. It offers only the stakes
  and challenges that the player can afford together, and says what each could win or lose.
- A player's record, on their seat and in the bet form, is how many of this game's shown ropes they
  lied in, out of those in which they made a claim. If there are none, the form says "No record yet".
- While a rope comes undone, everyone sees who challenged whom, and for how much. Results and chips
  wait for the verdict. Then each challenge shows whether it was right and what was really paid, and
  each player's gain is their whole change in chips. A replay shows those as soon as it opens.
- In the final scores, "Bluffs caught" counts a player's right challenges, even those that were paid
  nothing. "Right bets" counts bets alone.
- A bet that was locked before there were challenges has none.
- Everything fits a screen 320 pixels wide. A rope that's too long for one line is drawn running on
  from the end of each line to the start of the next.
- A player's seat has their whole name and a number, counting from 1 in the order of play. The same
  number is on their loops, their choice in the bet form and their bet at a showdown, so it tells
  them apart where their name is cut short. While a finished game's last rope is shown, its players
  keep their numbers even if one leaves, and a newcomer has the next.
- In a window of 1280 by 800, the rope and the whole bet form fit together, with six players.
- People sign in with the name that others see, which is unique whatever its case. There's no email,
  so a lost password can't be reset.
- A new account's name can't be an assistant's or "You", or have two spaces in a row. Names in other
  scripts may look alike.
- A table's code is all that anyone needs to sit down, even after being removed. A new one is ten
  consonants, and an older one of six still works.
- A friend can sit down in the middle of a game, and is dealt in at once, with 10 chips.
- A seat can only be given up before a game or after it. In between, a player can step away, and
  come back when they like. Their turns are skipped and they needn't bet, but a locked bet stands.
- Each person has their own minute for each turn, each bet, and each start of a rope after the first.
  It runs only while the table waits for them, and pauses while they're away. It's only refilled
  when a loop is tied, or a rope is started, pulled or shown. In a game that was saved before there
  were such minutes, each counts from the last move.
- In a game, a player who is present, and whom the table isn't waiting for, may go on without the
  awaited people whose minute is up. That marks just those people as away, and is refused if there are
  none. Someone who is away when a rope is shown, and hasn't bet, sits it out.
- Minutes go by the server's clock, even while it's down.
- After a game and in the lobby, once the table has had no move for three minutes, any other present
  person may go on without the host. Talk isn't a move, but sitting down, leaving, stepping away,
  coming back and going on are. That marks just the host as away, so the next person stands in, until
  the host presses "I'm back". No title says "Your move" there.
- A stand-in can't remove a person who sat down before them, but can remove any assistant.
- The host is whoever has been at the table longest and isn't away. They can end a game between
  ropes, or during one, whoever's turn it is, but not from the first locked bet until that rope's
  showdown. The page asks first and says what will happen, and the talk says who ended it. A host who
  is still watching the last rope is offered that once they've caught up.
- Ending a game during a rope drops that rope, with everyone's cards. It isn't shown and has no
  replay. The final scores, and the chips on the seats, are those of the last showdown. If the game
  has had none, the table goes straight to its lobby, with the same seats and length.
- A tie, a pull and a bet are each sent for one rope. An ending, a start or "Play again" is refused,
  with the reason, if since the table that its sender saw a rope was started, shown or dropped, the
  game was ended, or the table went to its lobby. Nothing else makes it stale.
- Someone who is watching a rope come undone keeps it, and its controls, if the table moves on. They're
  told so, and whether it's their move. They follow when they press Catch up, or five seconds after
  the verdict and payouts first appeared, and a later rope's showdown takes its place at once.
- Someone who had just reached the verdict when the table moved on also keeps it for the rest of its
  five seconds. The host who moves the table on follows at once.
- The undoing, and those five seconds, wait while the tab is hidden.
- When a table's undoing starts, or is watched again, the page scrolls to its rope and headline. They
  stay in view through the verdict, unless the player scrolls away.
- Someone is typing while the talk's field has the focus and isn't empty. The page doesn't scroll
  then, and an undoing that's out of view waits at its start until they stop, or scroll to it.
- The notices that the table has moved on, that it's still waiting for someone, or that the player is
  away, come after the game. They stay at the window's edge wherever the page is scrolled.
- A table's title begins "Your move" while it's waiting for its reader, unless they're away. In a
  hidden tab, that comes or goes within 15 seconds.
- The lobby shows everyone who has a seat the last game's final scores, until the next game starts.
  It shows them again if that game is ended before its first showdown.
- Players can talk at any time. A table keeps its last 150 remarks, which anyone who sits down can read.
- Before a game, the host can remove players, and fill free seats with assistants, whom the server
  plays. They see only what a person in their seat would, follow the same rules, and never host. A
  table goes when its last person leaves.
- An assistant who has a chip to spare after its stake challenges a rival who has lied in more than
  half of this game's earlier ropes, and of those the one who has lied in most. It risks all that it
  can spare, up to 3, if that was every rope and there have been at least two, and otherwise 1.
- An assistant takes two seconds over a move, and several bet two seconds apart. Nobody can put that off.
- A table is cleared away 30 days after its last move, and any locked bets go unpaid.
- Someone who is at 30 tables can't open another or sit at one, until they leave one.

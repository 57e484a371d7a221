# Notes
SPEC.md and README.md say how the game is played. These are the rest of its rules.

## Open questions about the spec
None.

## Rules that must always hold
Who may see and do what:
- **A visitor** can read how to play, create an account and sign in.
- **Anyone who is signed in** can open a table. With a table's code they can see who is at it, and
  take a free seat. They see nothing else of it, and can do nothing else there.
- **A player** sees the color and place of every loop, what was said about it, and everyone's chips.
  They see their own cards, their own loops' directions, and their own bet and challenge.
- **The host** is a player who also arranges the table before a game. Only they, or whoever stands in
  while they're away, start a rope or end a game early. They see no more than anyone else. Nobody is
  in charge of the site as a whole.

Secrets:

1. Nobody learns which way a rival's loop faces, what a rival has bet, or whether a rival has lied on
   this rope or challenged anyone, until every bet is locked. Not even a refusal tells them, and if
   the rope is dropped, they never learn it.
2. Nobody ever sees a rival's hand, and seeing other hands tells nothing about it.

The rope:

3. A rope is never started while one is in play, or pulled before six loops are down.
4. Only the player whose turn it is ties a loop or pulls, and they can only tie a card that they hold.
5. A loop that's on the rope is never moved, turned or taken off until the rope is undone, or is
   dropped whole when the host ends the game. A dropped rope counts toward no score or record.
6. Two loops cancel only if they're neighbors, share a color and face opposite ways. Canceling goes
   on until no such pair is left, and the rope is clean only if nothing remains.

Chips:

7. A locked bet is never changed or taken back, and nobody bets for someone else. A challenge is
   locked with the bet, and is never added, changed or withdrawn later.
8. While a table lasts, every right bet is paid once, every wrong bet loses just its stake, and
   nobody owes chips.
9. A challenge is settled once, and only moves chips between its two players. It never makes or
   destroys a chip. In a rope without challenges, only the bets move chips.
10. Nobody wins a game in which they didn't bet.

Time:

11. Nobody is passed over before their time is up, and someone is only marked as away by that or by
    their own choice.
    - In a game, each person has their own minute for each turn, each bet, and each start of a rope
      after the first. It runs only while the table waits for them, and pauses while they're away.
      Nothing refills it but a loop being tied, or a rope being started, pulled or shown.
    - After a game and in the lobby, only the host is timed, and has three minutes from the table's
      last move. Talk isn't a move, but sitting down, leaving, stepping away, coming back and going
      on are.
    - Both go by the server's clock, even while it's down.
12. A late request never acts on a rope or a game that its sender didn't mean.
    - A tie, a pull and a bet are each sent for one rope, and are refused on any other.
    - An ending, a start or "Play again" is refused, with the reason, if since the table that its
      sender saw a rope was started, shown or dropped, the game was ended, or the table went to its
      lobby. Nothing else makes it stale.
    - Any other move is judged by the table as it is when the move arrives.

## Other rules that a player would notice
### Accounts and tables
- People sign in with the name that others see, which is unique whatever its case. A new name can't
  be an assistant's or "You", or have two spaces in a row. Names in other scripts may look alike.
- A table's code is all that anyone needs to sit down, even after being removed. A new one is ten
  consonants.
- Someone who is at 30 tables can't open another or sit at one, until they leave one.
- A table goes when its last person leaves. It's also cleared away 30 days after its last move, and
  any locked bets then go unpaid.
- Players can talk at any time. A table keeps its last 150 remarks, which anyone who sits down can read.

### Seats and the host
- The host is the person who has been at the table longest and isn't away. In the lobby they can add
  assistants, and remove any assistant or any person who sat down after them.
- A friend can sit down in the middle of a game, and is dealt in at once, with 10 chips. A seat can
  only be given up before a game or after it.
- A player's seat has their whole name and a number, counting from 1 in the order of play. The same
  number is on their loops, their choice in the bet form and their bet at a showdown, so it tells
  them apart where their name is cut short. While a finished game's last rope is shown, its players
  keep their numbers even if one leaves, and a newcomer has the next.

### Being away, and going on
- A player can step away, and come back when they like. Their turns are skipped and they needn't bet,
  but a locked bet stands. Someone who is away when a rope is shown, and hasn't bet, sits it out.
- A player who is present, and whose own time isn't running, may go on without the people whose time
  is up (rule 11). That marks just those people as away, until they press "I'm back", and is refused
  if there are none.
- A table's title begins "Your move" while a game is waiting for its reader, unless they're away.
  The home screen marks that table "Your move" even if they are.

### Dealing and tying
- Each hand, a latecomer's too, is from a freshly shuffled deck of its own, which has six of each of
  the six cards. Nobody draws more during a rope.
- A rope begins empty. The first seat leads a game's first rope. Each later one is led by the next
  player after whoever tied the first loop of the last, skipping anyone who is away.
- The words that go with a loop are up to 80 characters, and are never a claim.

### Bets and challenges
- A stake and its challenge together can't exceed the player's chips. Someone who has none is given
  one when the next rope starts.
- The rival in a challenge must have claimed left or right for a loop on this rope. They may be an
  assistant or away, and pay or collect even if they sit the rope out. A challenge that breaks a rule
  is refused with the reason, and the bet stays open.
- A challenge is right if any of that rival's claims on this rope was false, whatever the verdict.
- A showdown first pays the bets. Then each wrong challenger pays the amount to the rival that they
  named. Then each caught liar pays each challenger's amount, but only from what they held before
  any liar paid. If that's too little, they hand it all out a chip at a time, round the table from
  the seat after their own, skipping anyone who is owed no more. The rest is forgiven.
- The bet form offers the rivals who can be challenged, with nobody chosen. It offers only the stakes
  and challenges that the player can afford together, and says what each could win or lose.
- A player's record, on their seat and in the bet form, is how many of this game's shown ropes they
  lied in, out of those in which they made a claim. If there are none, the form says "No record yet".

### Watching a rope come undone
- While a rope comes undone, everyone sees who challenged whom, and for how much. Results and chips
  wait for the verdict. Then each challenge shows whether it was right and what was really paid, and
  each player's gain is their whole change in chips. A replay shows those as soon as it opens.
- If the table moves on, someone who is watching keeps the rope and its controls. They're told so, and
  whether it's their move. They follow when they press Catch up, or five seconds after the verdict
  and payouts first appeared, even if that was just before the table moved on. The host who moves it
  on follows at once, and a later rope's showdown takes the rope's place at once.
- The undoing, and those five seconds, wait while the tab is hidden.
- When a table's undoing starts, or is watched again, the page scrolls to its rope and headline. They
  stay in view through the verdict, unless the player scrolls away.
- Someone is typing while the talk's field has the focus and isn't empty. The page doesn't scroll
  then, and an undoing that's out of view waits at its start until they stop, or scroll to it.

### The end of a game
- The host can end a game between ropes, or during one, whoever's turn it is, but not from the first
  locked bet until that rope's showdown. A host who is still watching the last rope is offered that
  once they've caught up. The page asks first and says what will happen, and the talk says who ended
  it. A rope that's in play is dropped, with everyone's cards, and has no replay. If the game has had
  no showdown, the table goes straight to its lobby, with the same seats and length.
- The final scores, and the chips on the seats, are those of the last showdown, and a tie is shared.
  Wherever scores are given, they leave out anyone who had no bet on any of the game's shown ropes.
  If that leaves nobody, they say that nobody wins.
- In the scores, "Bluffs caught" counts a player's right challenges, even those that were paid
  nothing. "Right bets" counts bets alone.
- The lobby shows everyone who has a seat the last game's final scores, until the next game starts.
  It shows them again if that game is ended before its first showdown.

### Assistants
- Assistants see only what a person in their seat would, follow the same rules, and never host.
- An assistant takes two seconds over a move, and several bet two seconds apart. Nobody can put that off.
- An assistant who has a chip to spare after its stake challenges a rival who has lied in more than
  half of this game's earlier ropes, and of those the one who has lied in most. It risks all that it
  can spare, up to 3, if that was every rope and there have been at least two, and otherwise 1.

### Fitting the window
- Everything fits a screen 320 pixels wide. A rope that's too long for one line is drawn running on
  from the end of each line to the start of the next.
- In a window of 1280 by 800, the rope and the whole bet form fit together, with six players.
- The notices that the table has moved on, that it's still waiting for someone, or that the player is
  away, come after the game. They stay at the window's edge wherever the page is scrolled.

# Knot or Nothing

A bluffing game for two to six friends. Players take turns tying hidden loops into a magician's rope, and say what they like about them. Then someone pulls, everyone bets on a knot or a clean rope, and the app undoes the loops a pair at a time. With their bet, a player can challenge a rival who they think has lied. The host can end a game early, even in the middle of a rope, unless a bet is locked, and the others can go on without a host who has gone. Assistants that the server plays can fill empty seats, so you can try it alone.

    stet run --watch    # serves it at http://127.0.0.1:8081, with no settings or data needed
    stet test           # runs the tests, which need Node 22.15 or later, and Chromium
    stet prove          # proves the claims

Create an account, open a table, and send your friends its link. There's no email, so a lost password can't be reset. NOTES.md has the rules, and what was decided where SPEC.md is silent.

A table that's in a background tab puts "Your move" in its title within 15 seconds. A browser can delay this, to a minute or more, and a phone may stop it until you return.

## How a game goes
A game is three, five or seven ropes. Everyone starts with 10 chips, and whoever has the most at the end wins.

1. The host starts a rope, and everyone gets six new cards. Each shows a red, gold or blue loop that faces left or right.
2. On your turn, you tie one card anywhere on the rope. The others see its color, but not which way it faces. You may claim that it's left or right, and add a few words. Neither has to be true.
3. Once six loops are down, you may pull instead of tying. At twelve, you have to.
4. Everyone then secretly stakes 1 to 5 chips on a knot, which pays 1 to 1, or on a clean rope, which pays 3 to 1. With your bet, you may also challenge one rival who you think has lied, for 1 to 3 chips.
5. When the last bet is locked comes the showdown. The app shows every loop, undoes the neighbors that share a color and face opposite ways, and pays. If any loop is left, the rope is a knot.

## What's proved
**The rope and the bets** (share/rope.stet, share/bets.stet, share/records.stet)
- A rope is called clean exactly when there's some order in which its neighbors can cancel until nothing is left.
- Each step that the page is given to act out undoes two loops that are neighbors by then, share a color and face opposite ways. The steps go on until no such pair is left, and use up the rope exactly when it's clean. Drawing them is only tested.
- A right bet wins its stake on a knot and three times its stake on a clean rope, and a wrong one loses its stake.
- A game's scores list just those at its last showdown who bet on one of its ropes, with the chips that they had then. Each is one place down for everyone on that list who has more. So nobody comes first in a game in which they didn't bet. That the page names those in first place as the winners is only tested.

**Secrets** (src/secrecy.stet). Someone's secrets are their hand, their bet with any challenge, and the directions of their loops in the rope that's in play, and so whether they've lied on it. The stock, which is the six cards that are set aside for each seat when a rope starts, is secret from everyone.
- No reply to any of the four queries depends on the stock or on other people's secrets, and nor does whether a move, a remark or a new table is refused, or with what words.
- No move lets a secret into the talk, or into anything else that others are sent. The exceptions are that a player sees the cards that they're dealt, and that a showdown shows the loops, the bets and the challenges. Even a showdown shows nothing of a rival's hand.
- A rope that's dropped, when the host ends the game, leaves no direction, hand or stock in that game. So no later showdown can show them.
- The queries tell someone who has no seat at a table only who is there, and whether there's room.
- Each seat's part of a new stock is the top six cards of a separate shuffle (src/dealing.stet). That the shuffles are even, and so that seeing other hands tells nothing about yours, is only tested.

A rival's choices aren't hidden, so a loop's color shows that they held such a card. These proofs say nothing of timing or panics. A new query isn't covered until it's added to that file, and nor is a new method of State.

**Fair play** (src/fair_*.stet). No call, assistant or job can change a table in a way that breaks these. They're checked on every save too.
- Seats stay in the order that they were taken. People seat only themselves, and a seat is only freed outside a game, by its player or, in the lobby, by the host. Nobody removes a person who sat down before them.
- The host is the first person in that order who isn't away. Only they add assistants and set the length, in the lobby, end a game early, and go back to the lobby after it.
- Only the host starts a rope, with at least two players present, and never over one that's in play.
- The first seat leads a game. After that, the lead goes to the next player after whoever tied the last rope's first loop, and never to that same player. Anyone who is away is skipped.
- A loop passes the turn to the next player round the table who isn't away, and the turn otherwise only moves past someone who is away.
- Each seat is dealt its own six cards of the stock. While the rope is in play, a hand then only changes by losing the card that its player ties.
- A loop is only tied in turn, with a card from that player's hand, and the others stay as they were.
- A rope is only pulled in turn, with at least six loops on it. A pull isn't taken back. While its table lasts, a rope only ends in a showdown, or by the host ending the game before any bet is locked.
- A rope that's dropped that way goes whole, with every hand. It moves no chips and adds nothing to the shown ropes, which the scores, records and replays are worked out from. The table goes to its lobby exactly when the game has had no showdown.
- Nobody bets before the pull. After it, only its player places a bet, and it never changes. Nor is its challenge ever added, changed or withdrawn.
- A challenge names another player at the table, who has claimed left or right on that rope.
- A rope is only shown once it's been pulled, and everyone who isn't away has bet.
- Someone is only marked as away by their own choice, or when the table is waiting for them and their minute is up. Only a player who is present, and isn't awaited too, can then go on without them. Outside a game it's only the host who can be passed over, once the table has had no move for three minutes. Nobody else brings them back.
- Each person gets a fresh minute when they sit down, and when a loop is tied or a rope is started, pulled or shown. It only runs while the table is waiting for them and they aren't away. No other move, by anyone, gives them more time or less. It goes by the server's clock, and no time passes if that's set back.
- Everyone has 10 chips on sitting down, in the lobby and at the first deal. At a showdown each player's chips move by just what their bet pays and what their own challenge gained, less what the challenges against them gained. They don't move otherwise, but for the chip that a broke player is given.
- A challenge is right exactly when one of that rival's claims was false. A wrong one loses its amount, and a right one wins it if the liar can pay. A liar who can't pay everyone hands out all that they have, a chip at a time round the table, but keeps what they won from another liar on that rope.
- So challenges make and destroy no chips, and someone who neither challenged nor was challenged gets just what their bet pays.
- A game ends after its last rope. Its ropes are kept until the next game's first showdown.
- Nobody who is at 30 tables gets a seat at another, by opening it or by sitting down.
- A table only goes when its last person leaves outside a game, or 30 days after its last move. In the second case it takes any locked bets with it, unpaid (NOTES.md).
- Nobody adds a remark under someone else's account.

It's also proved that the server never makes a person's move for them. These proofs tell people apart by their accounts. That a seat, a remark or a payout has the right name, and one that nobody else has, is only tested. So is that the page tells two players apart, by their seats' numbers, where it cuts their names short.

Most of the proofs assume that a game is sound, which means such things as that nobody has two seats (src/soundness.stet). It's proved that every change keeps it so. The server checks the games that an earlier release saved, and won't start if one isn't sound.

**Play goes on** (src/legal_moves.stet). These don't rule out a panic, which only tests look for.
- A move is accepted exactly when the rules allow it, and is saved as it was asked for. That adding an assistant is accepted is only tested.
- A player has to be able to afford their bet and its challenge together.
- Going on without someone passes over exactly the awaited people whose minute is up, or outside a game just the host.
- After three minutes with no move, in a game or outside one, any person who is present can go on, unless the next move is their own or an assistant's. That assumes that nobody's wait was saved as less than nothing.
- A remark is accepted exactly when its author has a seat.
- A tie, a pull, a bet or an ending that was sent for a dropped rope is never accepted, whatever has happened at that table since. That the page sends each for the rope that it's showing is only tested.
- An ending, a start or "Play again" is never accepted once a rope has been started, shown or dropped, the game has been ended, or the table has gone to its lobby, since the table that it was sent for (src/late_moves.stet). Until then it's the same as one that's sent afresh. That the page sends the table that it showed, and gives the reason for a refusal, is only tested. Any other move, such as stepping away or going on, is judged by the table as it is when it arrives.
- The last bet sets off the showdown. While a game is under way and a person is present, the table is waiting for someone who has a legal move. If the host is alone between ropes, that move is to end the game.

**Assistants** (src/tactics.stet)
- An assistant never challenges someone who lied in no earlier rope of the game. From the third rope on, if it has a chip to spare and can challenge anyone who has lied in every earlier rope, it challenges one of them. That's proved of its choice. Finding who can be challenged, counting the spare chips, and sending the choice with its bet are only tested.

The proofs take the store's word for what its tables do, and for who is calling.

## What's only tested or checked
- That each mutation passes on the move that it was sent, that each rope gets a new stock, and that a deck is six of each card, evenly shuffled.
- That no route at all gives a secret away. Six scenes compare every route's replies with a direction, a lie, a bet, a challenge, a loop on a dropped rope, or the hands and the stock changed.
- That the server does make the assistants' moves, from their own view and on time, and does clear tables away. Also the rest of their tactics.
- That stores from earlier releases open and play on. They're kept in test/earlier_release/ and test/before_challenges/.
- That a showdown agrees with a slow model, which moves the chips one at a time in the three steps of NOTES.md.
- That the talk says who ended a game, and that the page then shows the last showdown's scores without acting it out again.
- Calls that race, a crash during the last bet, the limit on remarks, table codes, the scores' order and other columns, accounts, and all that the page shows. That includes the ending, a hidden tab's title, when going on or removing someone is offered, the bet form's records and offers, each challenge's result, fitting a phone or a laptop's window, and keeping the undoing and the notices in view. The layout is only tested in Chromium, with no on-screen keyboard.

That nobody owes chips, challenges for other than 1 to 3, or risks more than they have on a bet and its challenge, is part of the saved types, and is checked at run time wherever it isn't proved.

Nothing stops one person from taking several seats with several accounts. They then see all of those hands, but those say nothing of anyone else's.

## The code
- share/ has what both sides use: the cards, the rope, the bets, and a player's view.
- src/ is the server. Start at moves.stet, which lists all that can be done at a table, and access.stet, which says who may. Games are private to state.stet and its parts, so a query never holds one. betting.stet pays the bets, and challenges.stet then settles the challenges. The fair_*.stet files, entitlement.stet, legal_moves.stet and soundness.stet state the rules apart from the code that follows them.
- site/ is the page. table_screen.stet leads to the game, game_view.stet chooses which part of it to show, undoing.stet acts out a pull, and spotlight.stet brings that into view.

The page uses Stet's look, icons, avatars, dialogs, toasts, tooltips and relative times, and extra/data_table for the final scores. It leaves out extra/sortable, which reorders rows at the drop: here the loops on the rope mustn't move, and a card is only previewed until its patter has been chosen. A rival is chosen with buttons, and not from a menu or a combobox, since there are at most five and their records have to be seen side by side. The notices about the table aren't toasts, since each lasts for as long as it's true, and has to stay off the talk's field.

## Putting it online
Stet's pages are experimental.

Run `stet accept` after changing a saved type. An earlier release can't open a store that this one has played on, so take a backup before you upgrade. For a hosting service, run `stet release --verify --target x86_64-linux-gnu` and then `stet deploy docker`, which adds a Dockerfile and out/backup. Ship everything in out/, and give it these settings. `stet doc DEPLOY BACKUPS` has the rest.
- HOST=0.0.0.0 serves other machines, and PORT is 8080 by default. HOSTS lists the names that people call it by, separated by commas, such as knots.example.com or a router's nas.lan or nas.fritz.box. The server refuses any other, apart from an address or a local name such as localhost.
- STET_BEHIND_PROXY=https says that a proxy in front of it handles TLS. With no proxy, as on a local network, set it to `none`. Passwords and cookies then travel unencrypted.
- DATA is the folder that it saves in, which has to be on a disk that lasts. After the first start, set DATA_THERE=1, so that it won't start empty if that disk is missing. Back it up with `out/backup --from FOLDER --to NEW_FOLDER`, and never with cp.

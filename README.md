# Knot or Nothing

Knot or Nothing is a bluffing game for two to six friends, who each play in their own browser. They take turns tying hidden loops into a magician's rope, and say what they like about them. Then someone pulls, and everyone bets on whether the rope will knot or come clean. The server can fill empty seats with assistants, so you can also play alone.

## Play a first game
With Stet installed, start the server from this folder. It needs no settings or data.

    stet run --watch

Once it has been built, it prints `Open http://127.0.0.1:8081`. Open that address, and play a rope against an assistant:

1. Press **Create an account**, type the name `Ann` and a password of at least eight characters, such as `a-password`, and press **Join**.
2. Press **Open a table**, and then **Add an assistant**. Pip sits down beside you.
3. Press **Start the first rope**. You're dealt six cards, and it's your turn.
4. Pick any card, press **Say “left”**, whether or not that's true, and press **Tie the loop**. Pip ties one two seconds later.
5. On each of your next two turns, pick a card, choose a **+** on the rope, and press **Tie the loop**.
6. When Pip has tied the sixth loop, press **Pull the rope**.
7. Choose **Knot**, leave the stake at 1, and press **Lock my bet**.

As soon as Pip has bet too, the app shows every loop and undoes the rope a pair at a time. You end with 11 chips if it's a knot, and 9 if it comes clean. Press **Start rope 2** to play on, or Ctrl-C in the terminal to stop the server.

To play with friends, [put it online](#putting-it-online), open a table and send them its link. The app asks for no email address, so a lost password can't be reset.

## How a game goes
A game is three, five or seven ropes. Everyone starts with 10 chips, and whoever has the most at the end wins.

1. The host starts a rope, and everyone gets six new cards. Each shows a red, gold or blue loop that faces left or right.
2. On your turn, you tie one card anywhere on the rope. The others see its color, but not which way it faces. You may claim that it's left or right, and add a few words. Neither has to be true.
3. Once six loops are down, you may pull instead of tying. At twelve, you have to.
4. Everyone then secretly stakes 1 to 5 chips on a knot, which pays 1 to 1, or on a clean rope, which pays 3 to 1. With your bet, you may also challenge one rival who you think has lied, for 1 to 3 chips.
5. When the last bet is locked comes the showdown. The app shows every loop, undoes the neighbors that share a color and face opposite ways, and pays. If any loop is left, the rope is a knot.

NOTES.md has the finer rules, such as what happens when someone wanders off.

## What you can rely on
These are proved of the server, within the limits that the next section gives:

- **Your secrets are kept.** No rival is sent your hand. Nor are they sent your bet or which way your loops face, until every bet is locked.
- **The verdict is right, and so is the pay.** A rope is clean exactly when all its loops can cancel, and chips only move as the rules say.
- **Nobody plays for you.** Nobody moves out of turn, changes a locked bet, or passes you over before your time is up.
- **A table doesn't get stuck.** The others can go on without someone who has gone, even the host.
- **A late press doesn't hit the wrong rope.** A tie, a pull, a bet or an ending that arrives once its rope is over is refused.

Everything that the page shows is only tested, and so are accounts, the evenness of the shuffle, and that the assistants move on time.

There are three things that the app doesn't prevent:

- One person can take several seats with several accounts. They then see all of those hands, but those say nothing of anyone else's.
- A device whose clock is fast offers "Go on without them" too soon. The server refuses that until the time is really up.
- A table in a background tab puts "Your move" in its title within 15 seconds, but a browser can delay that to a minute or more, and a phone may stop it until you return.

## What's proved, and where each proof stops
`stet prove` proves the claims. `stet test` runs the tests, which need Node 22.15 or later, and Chromium.

The proofs take the store's word for what its tables do, and for who is calling. Most of them assume that a game is sound, which means such things as that nobody has two seats (src/soundness.stet). It's proved that every change keeps a game sound, and the server won't start on an earlier release's games unless they are. The proofs don't rule out a panic, which only tests look for.

### The rope and the scores
A rope is called clean exactly when there's some order in which its neighbors can cancel until nothing is left (share/rope.stet). Each step that the page is given undoes two loops that can cancel by then. The steps go on until no such pair is left, and use up the rope exactly when it's clean. Drawing them is only tested.

A right bet wins at its odds, and a wrong one loses its stake (share/bets.stet). A game's scores list just those at its last showdown who bet on one of its ropes, with the chips that they had then, and each is one place down for everyone on that list who has more (share/records.stet). The order of the rows, their other columns, and that the page names the right winners are only tested.

### Secrets
Your secrets are your hand, your bet with any challenge, and the directions of your loops on the rope that's in play. The cards that are set aside for empty seats are secret from everyone.

No reply to any of the four queries depends on secrets that aren't the reader's, and nor does whether a move, a remark or a new table is refused, or with what words (src/secrecy.stet). No move lets a secret into the talk or anything else that others are sent, except that a showdown shows the loops, the bets and the challenges. A dropped rope leaves no secret behind for a later showdown to show. Someone who has no seat learns only who is at a table, and whether there's room.

These proofs say nothing of timing, and a rival's choices aren't hidden, so a loop's color shows that they held such a card. A new query, or a new method of State, isn't covered until it's added to that file. Each hand is proved to come from a shuffle of its own (src/dealing.stet). That the shuffles are even, and so that seeing other hands tells nothing about yours, is only tested.

### Fair play
No call, assistant or job can change a table in a way that breaks the rules in src/fair_*.stet, which are checked on every save too. They cover the following.

- **Seats and the host.** People seat only themselves, at no more than 30 tables, and seats keep their order. A seat is only freed outside a game, by its player or by the host, who can't remove a person who sat down earlier. Only the host arranges the lobby, starts a rope, ends a game early or goes back to the lobby.
- **Turns.** The lead and the turn go round the table, past anyone who is away. A hand is dealt once for each rope, a loop is only tied in turn and from that hand, and the other loops stay as they were. A rope is only pulled in turn, with at least six loops.
- **Bets.** Only its player places a bet, after the pull, and neither it nor its challenge ever changes. A rope is only shown once everyone who isn't away has bet.
- **Chips.** Everyone starts with 10. Chips then only move by what the bets and challenges pay, apart from the one that a broke player is given. Each challenge is judged and paid as NOTES.md says, even when a liar runs short, so challenges make and destroy no chips.
- **Endings.** A rope only ends in a showdown, or by the host ending the game before any bet is locked, which moves no chips and counts for nothing. A game ends after its last rope, and its ropes are kept until the next game's first showdown. A table only goes when its last person leaves outside a game, or 30 days after its last move.
- **Time.** Someone is only marked as away by their own choice or once their time is up, and nobody else brings them back. In a game, only play moving on refills a minute, and no time passes if the server's clock is set back.

It's also proved that the server never makes a person's move for them, and that nobody adds a remark under someone else's account. These proofs tell people apart by their accounts. That a seat, a remark or a payout has the right name, and one that nobody else has, is only tested. That nobody owes chips, challenges for other than 1 to 3, or risks more than they have is part of the saved types, and is checked at run time wherever it isn't proved.

### Play goes on
A move is accepted exactly when the rules allow it, and is saved as it was asked for (src/legal_moves.stet). So going on passes over exactly those whose time is up, and the last bet sets off the showdown. A remark is accepted exactly when its author has a seat. That adding an assistant is accepted is only tested.

While a game is under way and a person is present, the table is waiting for someone who has a legal move, even if that's only to end the game (src/no_jams.stet). After three minutes with no move, any person who is present can go on, unless the next move is their own or an assistant's. That assumes that nobody's wait was saved as less than nothing.

A tie, a pull, a bet, an ending, a start or "Play again" is never accepted once a rope has been started, shown or dropped, the game has been ended, or the table has gone to its lobby, since the table that it was sent for (src/late_moves.stet). Until then, each of the last three is the same as one that's sent afresh. This doesn't cover the other moves, such as stepping away. That the page sends each for the table that it showed, and gives the reason for a refusal, is only tested.

### Assistants
An assistant never challenges someone who lied in no earlier rope of the game. From the third rope on, if it has a chip to spare and can challenge anyone who has lied in every earlier rope, it challenges one of them (src/tactics.stet). That's proved of its choice. Finding who can be challenged, counting the spare chips, sending the choice with its bet, and the rest of its tactics are only tested.

## What else is only tested
- Each mutation passes on the move that it was sent, each rope gets new cards, and a deck is six of each card.
- No route at all gives a secret away. Six scenes compare every route's replies with one secret changed.
- The server makes the assistants' moves, from their own view and on time, and clears abandoned tables away.
- A showdown agrees with a slow model, which moves the chips one at a time.
- Stores from earlier releases open and play on. They're kept in test/earlier_release/ and test/before_challenges/.
- Calls that race and a crash during the last bet pay each bet once. Accounts, table codes and the talk follow NOTES.md.
- The page shows what NOTES.md says, and the first game above goes as it's written. The layout is only tested in Chromium, with no on-screen keyboard.

## The code
- share/ has what both sides use: the cards, the rope, the bets, and a player's view.
- src/ is the server. Start at moves.stet, which lists all that can be done at a table, and access.stet, which says who may. Games are private to state.stet and its parts, so a query never holds one. waiting.stet says whose time is running, betting.stet pays the bets, and challenges.stet then settles the challenges. The fair_*.stet files, entitlement.stet, legal_moves.stet and soundness.stet state the rules apart from the code that follows them.
- site/ is the page. table_screen.stet leads to the game, and game_view.stet lays it out. watching.stet follows how much of the last rope a player has seen, undoing.stet acts that rope out, and spotlight.stet brings it into view.

AGENTS.md says how to add a move, a rule or a test.

The page uses Stet's look, icons, avatars, dialogs, toasts, tooltips and relative times, and extra/data_table for the final scores. It leaves out extra/sortable, which reorders rows at the drop: here the loops on the rope mustn't move, and a card is only previewed until its patter has been chosen. A rival is chosen with buttons, and not from a menu or a combobox, since there are at most five and their records have to be seen side by side. The notices about the table aren't toasts, since each lasts for as long as it's true, and has to stay off the talk's field.

## Putting it online
Stet's pages are experimental.

Run `stet accept` after changing a saved type. An earlier release can't open a store that this one has played on, so take a backup before you upgrade. For a hosting service, run `stet release --verify --target x86_64-linux-gnu` and then `stet deploy docker`, which adds a Dockerfile and out/backup. Ship everything in out/, and give it these settings. `stet doc DEPLOY BACKUPS` has the rest.
- HOST=0.0.0.0 serves other machines, and PORT is 8080 by default. HOSTS lists the names that people call it by, separated by commas, such as knots.example.com or a router's nas.lan or nas.fritz.box. The server refuses any other, apart from an address or a local name such as localhost.
- STET_BEHIND_PROXY=https says that a proxy in front of it handles TLS. With no proxy, as on a local network, set it to `none`. Passwords and cookies then travel unencrypted.
- DATA is the folder that it saves in, which has to be on a disk that lasts. After the first start, set DATA_THERE=1, so that it won't start empty if that disk is missing. Back it up with `out/backup --from FOLDER --to NEW_FOLDER`, and never with cp.

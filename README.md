# Knot or Nothing

A bluffing game for two to six friends. Players take turns tying hidden loops into a magician's rope, and say what they like about them. Then someone pulls, everyone bets on a knot or a clean rope, and the app undoes the loops a pair at a time. Assistants that the server plays can fill empty seats, so you can try it alone.

    stet run --watch    # serves it at http://127.0.0.1:8081, with no settings or data needed
    stet test           # runs the tests, which need Node 22.15 or later, and Chromium
    stet prove          # proves the claims

Create an account, open a table, and send your friends its link. There's no email, so a lost password can't be reset. NOTES.md has the rules, and what was decided where SPEC.md is silent.

## What's proved
- A rope is called clean exactly when there's some order in which its neighbors can cancel until nothing is left (share/rope.stet).
- A right bet wins its stake on a knot and three times its stake on a clean rope, and a wrong one loses its stake (share/bets.stet).
- The view of a game that a player is sent doesn't depend on the deck, on a rival's hand, on what a rival has bet, or on which way a rival's loop faces, for the rope that's in play (src/seeing.stet).
- No call and no assistant can change a game in a way that breaks these (src/fair_play.stet). They're checked on every save too.
  - Only the host starts a rope, and never over one that's in play.
  - A loop is only tied in turn, with a card from that player's hand, and the others stay as they were.
  - A rope is only pulled in turn, with at least six loops on it.
  - While a rope is being bet on, only its player places a bet, and it never changes.
  - A rope is only shown once it's been pulled, and everyone who isn't away has bet.
  - When it's shown, each player's chips move by just what their bet pays. Until the game is over they don't move otherwise, but for the chip that a broke player is given.
- Nobody talks in someone else's name.

## What's only tested
- That fair moves are accepted, that a table never jams, and that the last bet sets off the showdown.
- Who the host is, whose turn is next, who may be marked as away, the deal, and that a tied card leaves the hand.
- That each query sends the caller's own view, and that nothing else, such as the talk, gives away a direction or a bet. Two scenes compare every route's replies with the secret changed.
- The steps of the undoing, the scores, the assistants' tactics, clearing tables away, accounts, and all that the page shows.

Nothing stops one person from taking two seats with two accounts, and so seeing both hands.

## The code
- share/ has what both sides use: the cards, the rope, the bets, and a player's view.
- src/ is the server. Start at moves.stet, which lists all that can be done at a table, and access.stet, which says who may. Games are private to state.stet and its parts, so a query never holds one.
- site/ is the page. table_screen.stet leads to the game, and undoing.stet acts out a pull.

The page uses Stet's look, icons, avatars, dialogs, toasts, tooltips and relative times, and extra/data_table for the final scores. It leaves out extra/sortable, which reorders rows at the drop: here the loops on the rope mustn't move, and a card is only previewed until its patter has been chosen.

## Putting it online
Stet's pages are experimental.

Run `stet accept` after changing a saved type. For a hosting service, run `stet release --verify --target x86_64-linux-gnu` and then `stet deploy docker`, which adds a Dockerfile and out/backup. Ship everything in out/, and give it these settings. `stet doc DEPLOY BACKUPS` has the rest.
- HOST=0.0.0.0 serves other machines, and PORT is 8080 by default. HOSTS lists the names that people call it by, separated by commas, such as knots.example.com or a router's nas.lan or nas.fritz.box. The server refuses any other, apart from an address or a local name such as localhost.
- STET_BEHIND_PROXY=https says that a proxy in front of it handles TLS. With no proxy, as on a local network, set it to `none`. Passwords and cookies then travel unencrypted.
- DATA is the folder that it saves in, which has to be on a disk that lasts. After the first start, set DATA_THERE=1, so that it won't start empty if that disk is missing. Back it up with `out/backup --from FOLDER --to NEW_FOLDER`, and never with cp.

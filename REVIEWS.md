# Reviews

## 2027-01-09: an independent review

### Bugs, all fixed
1. **One player could keep a table waiting for ever.** On their turn, or owing the last bet, they called `set_away(false)` every 15 seconds without having left. After two minutes the others still couldn't go on or leave, and a locked bet was unpaid. Such a call is now refused, and it's proved that nobody restarts their own minute without playing or stepping away.
2. **The lead didn't always move on.** With Cy joining Ann and Bo after three ropes, it went Ann, Bo, Ann, Ann. README.md called the rule proved, but the claim repeated the code's sum. The lead now follows whoever led the last rope, and it's proved that nobody leads two running.
3. **Two players could be shown under one name.** A person could join as an assistant's name, as "You", or as "Ann Lee" with a second space. Those are now refused, which is tested against every name on a table's screen. Accounts that already have one keep it.
4. **The host was misled when ending a game.** The page said that whoever had the most chips would win, and then passed over a newcomer who had. It now names the winner.

### For the owner to decide
Each of these was tried, and was left as it was. The worst is first. The first six have since been fixed, and the owner has settled the rest as they stand (NOTES.md).
- **Codes can be guessed.** One account made 7,000 guesses a second over loopback, and none was held back. With 100 tables open, that would find one about every 90 seconds. The finder can sit down, read the talk, and not be removed until the lobby, and a removed player can sit straight down again. Longer codes, a limit on wrong ones, or letting the host lock a table would each help.
- **Stepping away and coming back still restarts the minute.** Cy did so every 15 seconds, and Bo could never go on without an idle Ann. A minute for each player would end that, and needs a change to what's saved.
- **Extra accounts show more than their own hands.** All 36 cards are dealt at a full table. In a game of two, Ann seated four more accounts in mid-rope and worked out Bo's whole hand, and so which loops he could have tied. A larger deck, or having the host admit latecomers, would stop that.
- **The limit of 30 tables only applies to opening one.** Two accounts made 2,000 tables in under two seconds, with one opening and leaving while the other sat. Each can hold 150 remarks for 30 days. The limit could apply to sitting down too, though accounts are free.
- **The host can cut the ending short.** Play again takes everyone to the lobby at once, and someone who is still watching the last rope never sees its result or the scores. The lobby could show the last game.
- **A tab in the background isn't told that it's your move.** Its title was unchanged 70 seconds later, by when the others may go on without you. Telling it means having hidden tabs poll.
- **Names can still look alike,** such as Ann with a Cyrillic A. Ruling that out means limiting names to one script, or a table of look-alikes.
- **A newcomer who sits down between ropes isn't in the scores** if the game ends there (NOTES.md).
- **An abandoned table goes with its locked bets unpaid** (NOTES.md). No chips outlast a table, so this seems harmless.

### What else was tried
- The built server: 34 odd names, odd text, stakes and places out of range, and a kill and restart during the betting.
- 100 tables of random play on the release before the check for sound games. The current server started on that data, and play went on with no panic.
- The page in Chromium: six long names and eleven loops at a phone's width, a double press, leaving as the host starts, Back to a table that has gone, choosing a place by keyboard, and random clicks.
- Two planted slips, which both got past the proofs: a remark under another player's name, and loops that are misnumbered. The second is now claimed, and README.md says that the first isn't.

## 2027-01-09: a second review, after challenges and ending a game during a rope

### Bugs
This has since been fixed, and so have the cut names and the host who wanders off, below.

1. **An ending that was asked for between two ropes still ends the game after a later rope, or ends a later game.**
   - Input: Ann and Bo play rope 1 of 5, which leaves them 12 and 7 chips. Ann presses "End the game" and is asked "End the game here? Ann wins with 12 chips." That tab goes offline. From another device she starts and plays rope 2, which leaves her 7 and Bo 12. She then presses "End it" in the first tab, which is back online two seconds later.
   - Right answer: it's refused, as a stale ending during a rope is. NOTES.md says that an ending is sent for one rope, and doesn't stand "if a rope was started, shown or dropped".
   - What it did: the game ended for everyone, with "Bo wins with 12 chips" and three ropes unplayed, which can't be undone.
   - On the built server, an `end_early` that was sent after rope 1 was held up while that game was ended and the next one played its first rope. It then got 200, and ended the new game.
   - It takes a stale page or a late request. A page that has caught up withdraws the question.

### For the owner to decide
Each of these was tried, and was left as it is. The worst is first.
- **With an assistant, the host has two seconds to end a pulled rope.** Ann pressed "End the game" just after the pull, Pip locked a bet while she read the question, and it vanished. She then has to bet or step away, which shows the rope and changes the scores. This is the open question in NOTES.md.
- **Ordinary names are cut short until two read the same.** With six players at 1280 by 800, the seats of Michelle A and Michelle B both read "Michell…". On a phone that's 375 wide, with twelve loops, those of Daniel K and Daniel M all read "Dani…", so the rope doesn't say whose claim is whose when choosing a challenge. The talk and the bet form had those names in full.
- **A host who wanders off in the lobby can't be passed over.** After an hour Bo could neither start a game nor go on without Ann. The others can only leave and open another table.
- **A "Step away" that was sent during a dropped rope is accepted in the next game.** Bo's arrived eight seconds late, and marked him as away there. NOTES.md says that stepping away isn't sent for a rope, but the ticket and rule 12 say "a move". He can come back at once.

### What else was tried
- The built server, with 8 tables of random players calling at once, and ten kills and restarts, with lost calls sent again. All 1,296 showdowns agreed with a separate model of the bets and challenges. No rope in play showed a rival's direction, nobody without a seat ended a game, and no ending for an earlier deal was accepted. There was no panic.
- 18 odd names and some odd talk.
- Watching a rope come undone while the host drops the next, goes to the lobby, starts again and drops that too, also in a hidden tab. The result wasn't spoiled, and the page caught up rightly each time.
- The page in Chromium, with six long names and twelve loops, at 1280 by 800 and on phones, and random clicks in three games with assistants.

## 2027-01-09: a third review, of the same code, where the second didn't look

### Bugs
This has since been fixed, and so have the winner who never plays and the stale start, below.

1. **On a phone, the rope comes undone off the screen, and so does the notice that the table has moved on.**
   - Input: four players tie eight loops, each with a claim, and pull. Bob's window is 390 by 664, in Chromium with touch. He scrolls just far enough to reach "Lock my bet", taps it, and waits without scrolling again. The other three then bet, and the host starts rope 2, which Bob leads.
   - Right answer: he sees the directions, each step and the verdict, since SPEC.md has the app undo the loops step by step. NOTES.md says that someone who is watching is told that the table has moved on, and whether it's their move.
   - What it did: at the showdown the page scrolled 81 pixels further down, which put the whole rope and its headline above the top of the screen. They stayed there through the verdict. He saw the undoing's buttons, the bets, and then the payouts. "The table has moved on, and it's your move" was drawn over 300 pixels above the screen, while his minute ran.
   - The rope was wholly hidden in all five tries with three to six players and a window 640 to 667 high. It showed in windows 780 and 844 high, and to whoever bet last. The notice was hidden in all ten tries, the tall windows too. In another try, so was "Go on without them", for a player who had locked a bet.
   - No chips are wrong. Scrolling up shows it all, and the rope can be replayed during that game.

### For the owner to decide
Each of these was tried, and was left as it is. The worst is first.
- **Someone who never plays can win.** Cy sat down after the last rope was pulled, and stepped away. The scores said "Cy wins with 10 chips", over Ann's 9 and Bo's 4 from three ropes. NOTES.md scores everyone who had a seat at the last showdown.
- **A player's minute runs while the server is down.** Bo pressed "Lock my bet" as it stopped for a minute, and was told that this wasn't saved. Six seconds after it was back, Ann went on without him, and he sat the rope out.
- **A stale "Start rope 2" starts a new game.** Ann's tab was held up while she ended the game and went to the lobby from elsewhere. Its button then dealt rope 1 of another game. README.md says that such a move is judged by the table as it then is, and she can end that game.
- **A device whose clock is fast offers to go on too soon.** With Bo's two minutes ahead, he was shown "Still waiting for Ann" two seconds into her turn. Pressing the button didn't pass her over.

### What else was tried
- Upgrading through two earlier releases to this one, with random play at 80 tables on each and a kill between. Hands, ropes, bets and chips were unchanged at the tables without assistants, which were compared, and there was no panic. A tab from the last release asked for a reload, and that release refused the newer store.
- README.md's release command, and the settings HOSTS, STET_BEHIND_PROXY=https and DATA_THERE. A store behind a link opened, and one that was cut short was refused, or after a kill was reported as torn. `stet deploy docker` needs a tool that this machine lacks, so it and out/backup weren't tried.
- Changing a password under an open table, which hid it. Another account that signed in there got none of the unsent talk.
- In Chromium: a game by keyboard alone, right-to-left names and patter, typing on a slow line and through a showdown, double presses on Remove, the lobby, notices, dialogs and scores at 320 pixels with the widest names, and the seats' records at twelve window sizes.

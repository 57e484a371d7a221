# Reviews

## 2027-01-09: an independent review

### Bugs, all fixed
1. **One player could keep a table waiting for ever.** On their turn, or owing the last bet, they called `set_away(false)` every 15 seconds without having left. After two minutes the others still couldn't go on or leave, and a locked bet was unpaid. Such a call is now refused, and it's proved that nobody restarts their own minute without playing or stepping away.
2. **The lead didn't always move on.** With Cy joining Ann and Bo after three ropes, it went Ann, Bo, Ann, Ann. README.md called the rule proved, but the claim repeated the code's sum. The lead now follows whoever led the last rope, and it's proved that nobody leads two running.
3. **Two players could be shown under one name.** A person could join as an assistant's name, as "You", or as "Ann Lee" with a second space. Those are now refused, which is tested against every name on a table's screen. Accounts that already have one keep it.
4. **The host was misled when ending a game.** The page said that whoever had the most chips would win, and then passed over a newcomer who had. It now names the winner.

### For the owner to decide
Each of these was tried, and was left as it was. The worst is first. The first six have since been fixed, and the owner has settled the rest as they stand (NOTES.md).
- **Codes can be guessed.** One account made 7,000 guesses a second over loopback, and none was held back. With 100 tables open, that would find one about every 90 seconds. The finder can sit down, read the talk, and not be removed until the lobby, and a removed player can sit straight down again. Longer codes, a limit on wrong ones, or letting the host lock a table would each help.
- **Stepping away and coming back still restarts the minute.** Cy did so every 15 seconds, and Bo could never go on without an idle Ann. A minute for each player would end that, and needs a change to what's saved.
- **Extra accounts show more than their own hands.** All 36 cards are dealt at a full table. In a game of two, Ann seated four more accounts in mid-rope and worked out Bo's whole hand, and so which loops he could have tied. A larger deck, or having the host admit latecomers, would stop that.
- **The limit of 30 tables only applies to opening one.** Two accounts made 2,000 tables in under two seconds, with one opening and leaving while the other sat. Each can hold 150 remarks for 30 days. The limit could apply to sitting down too, though accounts are free.
- **The host can cut the ending short.** Play again takes everyone to the lobby at once, and someone who is still watching the last rope never sees its result or the scores. The lobby could show the last game.
- **A tab in the background isn't told that it's your move.** Its title was unchanged 70 seconds later, by when the others may go on without you. Telling it means having hidden tabs poll.
- **Names can still look alike,** such as Ann with a Cyrillic A. Ruling that out means limiting names to one script, or a table of look-alikes.
- **A newcomer who sits down between ropes isn't in the scores** if the game ends there (NOTES.md).
- **An abandoned table goes with its locked bets unpaid** (NOTES.md). No chips outlast a table, so this seems harmless.

### What else was tried
- The built server: 34 odd names, odd text, stakes and places out of range, and a kill and restart during the betting.
- 100 tables of random play on the release before the check for sound games. The current server started on that data, and play went on with no panic.
- The page in Chromium: six long names and eleven loops at a phone's width, a double press, leaving as the host starts, Back to a table that has gone, choosing a place by keyboard, and random clicks.
- Two planted slips, which both got past the proofs: a remark under another player's name, and loops that are misnumbered. The second is now claimed, and README.md says that the first isn't.

# Reviews

## 2027-01-08, at d8a0f5d
Five bugs. None leaks a secret or loses saved data.

### What I tried
- **The built server:** 125 random games of both kinds, with joins, removals, returns, call-offs, every move sent twice at once, and four kills. After each, Luck and the score matched my own count from the replays. Strangers and visitors were refused, as were moves that are out of range. Data from the first release (98e4b1e) opened, and its running game went on as an Election.
- **The page, in Chromium:** reloads and Back in the middle of a move, hidden tabs, odd names and notes, a record of 100 games, and a seven-player Post-mortem at 360 px, with the jump to the map and the Luck table.
- **Scenes:** a note whose reply is lost, one that's late for its round, one sent offline, and a request to be host that falls due while the server is down.

### Bugs, worst first
1. **A tab that's left on the last game's replay never says "Your move", so its player misses the next game.**
   - Input: Ann, Bo and Cy finish term 1, which leaves each of them on its replay. Bo switches to another tab while he waits. Ann restarts the cluster with the 45-second clock.
   - Right: within 5 seconds Bo's title says that it's his move. NOTES.md says "A tab's title says when it's the player's move", in the background too.
   - Seen: the title stays "Term 1 · Game night" through all six rounds and the vote. In Chromium, Bo lost round 1 with no sign in the title, and in a scene the whole game ran out. The page knows, since it shows "Join term 2". The title is also silent on the list of clusters, whose card says "Your move", and in a lobby that's opened during the game.
2. **An emoji just before a name or a number changes what a note says, and can give a number to the wrong player.**
   - Input: Ann writes `⭐️Bo 99` to Raft. The star is U+2B50 U+FE0F, and that second, invisible character is also part of ❤️, ➡️ and ✔️.
   - Right: Bo 99, since a number belongs to the last player named before it (NOTES.md). The same note with a bare U+2B50 looks the same, and is read that way.
   - Seen: it's read as **Ann** 99. Raft named Ann while both people named Bo, and the game was lost. `Bo ❤️87` and `Bo ➡️87` give no number, and in a Post-mortem `✔️Bo>Raft` gives no link. The sender's preview does show the wrong reading.
3. **With two right-to-left names, a note is drawn as giving links that it doesn't give.**
   - Input: a Post-mortem with Ann, two bots, and two players called Dan and Ron in Hebrew letters (דן and רון). Below, DAN and RON stand for those. A note says `Ann>DAN, RON>Raft`, which is what two of the form's phrases make.
   - Right: whoever reads it sees that Ann reaches DAN and RON reaches Raft, as the map has it.
   - Seen: in the list of notes the two names change places, so it shows `Ann>RON ,DAN>Raft`. Both links are false, and Ann has to report on the first. `DAN 87, RON>Ann` is drawn with `DAN>Ann` in it. Bots write such pairs too, as in `Ann>RON DAN>Raft`.
4. **Case matters in a Turkish name.**
   - Input: Ann writes `ışık 87` or `IŞIK 87` in a game with Işık, or `ipek 87` in one with İpek. Those are the names' usual lower and upper cases.
   - Right: 87 is that player's. NOTES.md says "A name's case doesn't matter".
   - Seen: each is read as Ann 87. Işık and IŞIK can also be two accounts, as can İpek and ipek.
5. **Two accounts can have names that a note can't tell apart.**
   - Input: Sam and ſam (with a long s, U+017F) sign up and play together. ſam taps the form's phrase for their own number, `ſam 81`.
   - Right: either the second name is refused as taken, or the number is ſam's.
   - Seen: both names are accepted, and the note is read as Sam 81.

### Gaps for the owner to decide
README.md or NOTES.md allows each of these. I saw each one, and it could hurt a player.
- **Luck leaves out a running game,** though the ticket says to count every round that has closed. It's the open question in NOTES.md. I'd keep it so, since counting would tell a sender whether each note arrived.
- **A host can be replaced without being told.** A request shows only in that cluster's lobby and games, and never in a tab's title. A host who had the list of clusters in front and the game in a hidden tab got no sign of it. Time that the server is down counts too, though the host can't answer then.
- **Nobody can ask to be host before a cluster's first game,** or after leaving and coming back during the latest. If the host has gone and nobody may ask, the group can't play on in that cluster, and a new one has no record or Luck.
- **Someone who leaves can come straight back, and do it again.** Each time calls off the game, which counts as not won, until the host removes them or draws a new code.
- **`Bo>Raft is dead` is read as word that the link works,** by the rule that bots and the map follow.
- **A tab that was open before an upgrade spoils a Post-mortem.** It offered no marks and no warning, and its vote was saved as a report that no link is dead.
- **One caller can make many accounts.** I made 200 in a row from one address. Another run was told to try later.

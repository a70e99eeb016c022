# Reviews
Three of the bugs below are still open: 4 and 5 of the first review, and 3 of the second. The second's 2 was settled as built, and so was the gap about Luck. The other bugs have been fixed.

## 2027-01-08, at d8a0f5d
Five bugs. None leaks a secret or loses saved data.

### What I tried
- **The built server:** 125 random games of both kinds, with joins, removals, returns, call-offs, every move sent twice at once, and four kills. After each, Luck and the score matched my own count from the replays. Strangers and visitors were refused, as were moves that are out of range. Data from the first release (98e4b1e) opened, and its running game went on as an Election.
- **The page, in Chromium:** reloads and Back in the middle of a move, hidden tabs, odd names and notes, a record of 100 games, and a seven-player Post-mortem at 360 px, with the jump to the map and the Luck table.
- **Scenes:** a note whose reply is lost, one that's late for its round, one sent offline, and a request to be host that falls due while the server is down.

### Bugs, worst first
1. **A tab that's left on the last game's replay never says "Your move", so its player misses the next game.**
   - Input: Ann, Bo and Cy finish term 1, which leaves each of them on its replay. Bo switches to another tab while he waits. Ann restarts the cluster with the 45-second clock.
   - Right: within 5 seconds Bo's title says that it's his move. NOTES.md says "A tab's title says when it's the player's move", in the background too.
   - Seen: the title stays "Term 1 · Game night" through all six rounds and the vote. In Chromium, Bo lost round 1 with no sign in the title, and in a scene the whole game ran out. The page knows, since it shows "Join term 2". The title is also silent on the list of clusters, whose card says "Your move", and in a lobby that's opened during the game.
2. **An emoji just before a name or a number changes what a note says, and can give a number to the wrong player.**
   - Input: Ann writes `⭐️Bo 99` to Raft. The star is U+2B50 U+FE0F, and that second, invisible character is also part of ❤️, ➡️ and ✔️.
   - Right: Bo 99, since a number belongs to the last player named before it (NOTES.md). The same note with a bare U+2B50 looks the same, and is read that way.
   - Seen: it's read as **Ann** 99. Raft named Ann while both people named Bo, and the game was lost. `Bo ❤️87` and `Bo ➡️87` give no number, and in a Post-mortem `✔️Bo>Raft` gives no link. The sender's preview does show the wrong reading.
3. **With two right-to-left names, a note is drawn as giving links that it doesn't give.**
   - Input: a Post-mortem with Ann, two bots, and two players called Dan and Ron in Hebrew letters (דן and רון). Below, DAN and RON stand for those. A note says `Ann>DAN, RON>Raft`, which is what two of the form's phrases make.
   - Right: whoever reads it sees that Ann reaches DAN and RON reaches Raft, as the map has it.
   - Seen: in the list of notes the two names change places, so it shows `Ann>RON ,DAN>Raft`. Both links are false, and Ann has to report on the first. `DAN 87, RON>Ann` is drawn with `DAN>Ann` in it. Bots write such pairs too, as in `Ann>RON DAN>Raft`.
4. **Case matters in a Turkish name.**
   - Input: Ann writes `ışık 87` or `IŞIK 87` in a game with Işık, or `ipek 87` in one with İpek. Those are the names' usual lower and upper cases.
   - Right: 87 is that player's. NOTES.md says "A name's case doesn't matter".
   - Seen: each is read as Ann 87. Işık and IŞIK can also be two accounts, as can İpek and ipek.
5. **Two accounts can have names that a note can't tell apart.**
   - Input: Sam and ſam (with a long s, U+017F) sign up and play together. ſam taps the form's phrase for their own number, `ſam 81`.
   - Right: either the second name is refused as taken, or the number is ſam's.
   - Seen: both names are accepted, and the note is read as Sam 81.

### Gaps for the owner to decide
README.md or NOTES.md allows each of these. I saw each one, and it could hurt a player.
- **Luck leaves out a running game,** though the ticket says to count every round that has closed. It's the open question in NOTES.md. I'd keep it so, since counting would tell a sender whether each note arrived.
- **A host can be replaced without being told.** A request shows only in that cluster's lobby and games, and never in a tab's title. A host who had the list of clusters in front and the game in a hidden tab got no sign of it. Time that the server is down counts too, though the host can't answer then.
- **Nobody can ask to be host before a cluster's first game,** or after leaving and coming back during the latest. If the host has gone and nobody may ask, the group can't play on in that cluster, and a new one has no record or Luck.
- **Someone who leaves can come straight back, and do it again.** Each time calls off the game, which counts as not won, until the host removes them or draws a new code.
- **`Bo>Raft is dead` is read as word that the link works,** by the rule that bots and the map follow.
- **A tab that was open before an upgrade spoils a Post-mortem.** It offered no marks and no warning, and its vote was saved as a report that no link is dead.
- **One caller can make many accounts.** I made 200 in a row from one address. Another run was told to try later.

## 2027-01-08, a second look, at f5d895c
Four more bugs, all small. None leaks a secret or loses saved data. The code hasn't changed since the review above, so its five still stand.

### What I tried
- **The largest cluster:** 500 games of seven people, with every note 60 emoji. The 501st was refused, the server started in 0.3 s after a kill, and the last leaver deleted the cluster. With 21 of its lobbies open, moves in another cluster were no slower.
- **Races and timers:** about 4,400 joins, departures, removals, restarts, notes and requests to be host, eight at a time, with no panic and always one host. In real time, 200 abandoned games with a clock all ended, and their 200 requests were all granted on time. Over 2,000 deals, no seat or link was plainly favored.
- **Accounts:** invisible characters in names, odd passwords, a password changed during a game, and two players taking turns at one browser.
- **The page, in Chromium:** markup in cluster names, odd addresses, plain HTTP under a local network's name, dialogs left open while the cluster changes, presses before the script has loaded, a wrong clock on the device, sorting the record, playing and searching a replay, and widths from 320 to 1366 px.

### Bugs, worst first
1. **The word "don't" is read as the player Don, who then gets the next number.**
   - Input: in an Election with Ann, Bo, Don and Raft, Bo has 91. Ann writes `Bo is best, don't forget: 91` to Raft.
   - Right: Bo 91. NOTES.md says that a name "has to be a word of its own", and the note never names Don. With `dont`, it's read as Bo's.
   - Seen: it's read as **Don** 91. Raft passed on "Highest so far: Don 91" and named Don, while all three people named Bo, so the game was lost. A phone's curly apostrophe is read the same way, and `I don't lead, only 12` gives Don 12. The sender's preview does show the wrong reading.
2. **"my" and "mine" take a number from the player who was named, and give it to the sender.**
   - Input: in the same cluster, Bo has 96, and Ann writes `Bo is my pick, with 96` to Raft.
   - Right: Bo 96. By NOTES.md, a number belongs to the last player named before it, and the words that name the sender are "I" and "me". `Bo is the pick, with 96` would give it to Bo.
   - Seen: it's read as **Ann** 96. Raft named Ann while all three people named Bo, and the game was lost. `Ed beats mine with 87` gives Ann 87 too. The preview shows this. It may be meant, for notes like "my number is 40", but then NOTES.md is wrong, and How to play doesn't say so either.
3. **After a short loss of signal, the countdown can be wrong for the rest of the round.**
   - Input: a game with the 45-second clock, where Bo's device is a minute slow. Just as round 2 appears, his requests fail for five seconds, and then work again.
   - Right: once he's back, he sees the time that's really left, as he did in round 1 with the same slow clock.
   - Seen: he had 1:36 when Ann had 0:36, and 1:03 when she had 0:03, with no warning on the screen. The round then closed without his note. A device's clock that's corrected in the middle of a round does the like: one that jumped forward showed 0:00 with 39 seconds left.
4. **A player who hasn't moved isn't shown who has.**
   - Input: Ann, Don and Ed are in round 1. Don sends his note, and then Ed, while Ann has the game open.
   - Right: Ann sees that they've moved, and so that the round waits only for her. NOTES.md says "Everyone sees who has moved in this round".
   - Seen: her screen doesn't change at all, though the server's reply says who has moved. A player is only told once they've moved too.

### Gaps for the owner to decide
I saw each of these. None is against a rule, but each could hurt a player.
- **A number that's too high can't be corrected,** since the highest is kept. `Ed 97, sorry, Ed 79` is read as Ed 97, and `Ed 40, 99% sure` as Ed 99.
- **Only the digits 0 to 9 make a number.** `Ed ８７` and `Ed ٨٧`, as a Japanese or an Arabic keyboard may type them, give none.
- **Names can look the same.** Ann, and Аnn with a Cyrillic А, can both have accounts, so someone with the code could pass for a friend.
- **A good invitation link is refused in the "Invite code" field,** with "No cluster has that code. It may have changed". The link is what the lobby's button copies. So is a code that's pasted with a tab or a no-break space after it.
- **Removing a person voids every invitation that's out, and the host isn't told.** The dialog only mentions the game, and no notice follows, as one does for "New code".
- **On a small phone, a Post-mortem's result can appear above the top of the screen.** At 360 by 640, the page stayed scrolled after "Lock it in", with the verdict's heading out of view.

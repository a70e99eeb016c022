# Who Is Leader Now

A cooperative game for three to seven friends, each in their own browser. You're servers that have just crashed. Each of you wakes with a private freshness number, and some of the one-way links between you are silently dead. You have six rounds, of one short note each, to agree on a leader. A replay then shows every note, including those that vanished.

That's an Election. In a Post-mortem, which is harder, each of you also reports which of your own links are dead, and the group scores the links that it got right. A note such as "Ann>Bo" passes on word that a link works.

Bots and the map read a number as belonging to the last player named before it. They don't know English, so a name that's also an ordinary word, such as Will, is always read as the player. The form shows how a note will be read as you type it.

A host makes a cluster and sends its link round. They choose the kind of game, how many links break and whether rounds have a clock, and can fill seats with bots, so one person can try it alone. The lobby's Luck table shows whose notes keep vanishing, and who keeps waking up freshest, in the games that are over. NOTES.md has the rules in full.

To keep out someone who has left, the host draws a new code. If the host has gone, a player of the latest game who hasn't left since can ask to be host, and takes over unless the host answers within five minutes. If nobody who may ask is left, the group needs a new cluster.

    stet run --watch    # then open http://127.0.0.1:8081. It needs no settings, but does need Node 22.15
    stet test           # a few tests need Chromium
    stet prove

Start reading at src/game.stet. src/score.stet scores a Post-mortem, src/luck.stet counts the Luck table, src/perspective.stet is what one player may know, src/access.stet says who may see and do what, src/state.stet has the saved data and its rules, and src/secrecy.stet proves that secrets are kept. The page is in site/, and share/ has what both sides use.

## What's proved
The proofs are about the server: what it saves, and what it replies. What the page shows, and that it sends the move that you picked, are only tested. The proofs trust Stet's store, and that sign-in found the right person. They say nothing of a request that panics, of how long a reply takes, or of whether data that an earlier release saved kept these rules.

**No change to the saved data can break these rules,** and each is also checked at every save (src/state.stet).
- People join a cluster by themselves. Only its host adds a bot, removes another person, changes the code or starts a game.
- The host changes in just two ways. If they leave, the first person in the list of members takes over. If a request to be host goes unanswered for the full five minutes, its asker does, and from that moment the old host has none of a host's powers. That the first in the list has been there longest is only tested.
- You can ask to be host only for yourself, and only while no other request is open. You need a seat in the latest game, and mustn't have left or been removed since it began. If that game is older than this feature, a seat and being a member are enough.
- A request ends early just if the host answers or leaves, or the asker goes. That nothing else the host does, such as sending a note, is taken for an answer is only tested.
- A cluster's host stays one of its members, and no person is in it twice. Only its last person can delete it.
- Nobody creates or joins a 21st cluster, and no cluster starts a 501st game.
- A cluster plays one game at a time, and a new game seats just its members.
- Nobody sends a note or names a leader for another person.
- A player sends at most one note in a round, to another player, while that round is open.
- A player names one of the players as leader at most once, after the sixth round. They mark links only in a Post-mortem, and only their own links to other players.
- A round or the vote closes once every person has moved. It closes sooner only if its time is up.
- With a clock, each round and the vote get just the time that the host chose, counted from when they open. With no clock, there's no deadline.
- Only the host, or a player who is leaving, calls a game off. A game does end when a person who is playing leaves or is removed.
- A game's kind, numbers, breaks, clock and damage never change. Nor does a move that's been made, or a game that's over.

**What's allowed works** (src/games.stet, src/deadlines.stet, src/hosting.stet, src/clusters.stet):
- Each of these is accepted exactly when it's allowed: a note, a choice of leader with its report, a restart, asking to be host, the host's answer, and drawing a new code.
- A move is saved as it was sent, from the sender's own seat, except that a report's marks are sorted and repeats are dropped.
- A new game has the kind, the clock and the damage that the host chose.
- When a timer takes up a round, a vote or a request to be host whose time is up, it closes the round or the vote, or grants the request. That the timers find each one, and on time, is only tested.
- Neither a new code nor a timer's granting a request changes a game, or how much of one anyone is shown.

**A cluster's lobby, which has its code, goes only to members.** Joining changes only the cluster whose current code was given, and an invitation is shown just if some cluster has that code now (src/clusters.stet).

**The breaks leave a route from every player to every other,** of six links at most, and there are just as many breaks as the players are told (src/network.stet). That this is a sixth, a third or half of the links is only tested.

**A running game keeps its secrets.** That the numbers and the breaks are drawn at random, so that nobody could guess them, is only tested.
- A player is sent their own seat's view, someone who joined during the game gets none, and a stranger is refused. The whole game is only shown once it's over (src/access.stet, src/games.stet).
- A player receives exactly the notes that were sent to them over working links, in rounds that have closed (src/perspective.stet).
- A player sees who has moved. Apart from the notes that they receive, nothing that they see depends on the breaks, or on the others' numbers, notes, choices or reports. So they aren't told whether their note arrived, or whether a link that they wrote or marked is dead (src/secrecy.stet).
- That's proved of eight kinds of reply, one at a time, refusals included: the game, the lobby, the Luck table, the list of clusters, and the replies to a note, a choice, a request to be host and its answer. The other replies are only tested.
- A bot's move is worked out from its own seat's view alone (`move_bot` in src/turns.stet). That no other code moves for a bot isn't proved.

**The ending is told truly:**
- The group wins exactly when the vote has closed, and everyone has named the same leader. The win is perfect just if that's the freshest player. No report makes any difference to either (src/game.stet).
- A game has a score just if it's a Post-mortem whose vote has closed. The score is the number of links that their own senders reported rightly, out of all links. It's a Full recovery just if every link is right and the election is perfect (src/score.stet).
- The missed links are just the dead ones that a report left unmarked, and the false alarms are just the working ones that were marked.
- A replay has that outcome and that score, and the true kind, numbers and breaks. It has the true choices and reports if the vote closed, and otherwise none. It has just the notes of the rounds that closed, and marks as vanished just those that were sent over broken links (src/replay.stet).
- The record goes only to members. It lists the latest 100 finished games, newest first, each with its true kind, outcome, score and leader, whether it was a Full recovery, and its numbers of players, links and dead links (src/history.stet).

**The Luck table is counted truly** (src/luck.stet):
- It goes only to members. It's made from just that cluster's members and its latest 100 finished games, and there's none until a game is over.
- It has a row for each member. Sent is exactly their notes in the rounds that closed, Vanished is those of them whose link was dead in that game, and Freshest is the games in which they had the highest number. A person is matched by account, and a bot by name.
- Share is the nearest whole percentage, with halves rounded up, and there's none just if they sent nothing. The largest exact share comes first, those who sent nothing come last, and ties keep the order of the list of members.

## What's checked in other ways
- The compiler checks that only three functions open a saved game (src/main.stet), apart from the index that reads its deadline.
- That a game has 3 to 7 players, no two with the same number, is checked on every deal.
- That an asker is still a member is checked whenever a cluster changes.
- That a note is short is checked as its request is read.
- That nobody sets another person's name is checked at every save.

## What's only tested
REVIEWS.md lists the bugs that have been found in these parts, and says which are still open.
- That the other replies give away no note, choice, report, number or dead link during a game. The tests play a scene twice with different secrets, and compare every reply. Most leave out the four routes that can end a game, since its replay then tells all. Another test checks their replies when they don't end it.
- That the list of clusters has only one's own, that an invitation describes the right cluster, that a code is hard to guess, and that joining by the right one is accepted.
- That "New code" and removing a person give a different code, of 12 characters, and that leaving doesn't.
- That the host's calling a game off is accepted, and that a game ends when a bot is removed.
- That a request outlasts a restart of the server. src/hosting_model.tests compares who is host, and who has asked, with a plain model.
- How numbers and links are read from a note, and so which links a player has word of (share/hearsay.stet). Every emoji in Unicode is tried as the end of a word.
- Where a note's words are drawn when some run from right to left (site/src/note_words.stet). The tests measure them in Chromium, and trust it to mirror an arrow.
- That a tab's title says "Your move" just while there's one to make, and that the sign of who has moved is right and doesn't shift the form. Both are drawn from replies that are proved to keep a running game's secrets.
- What a bot writes and marks in a Post-mortem, and that its note fits. That three who play as bots make a Full recovery is tried for every set of breaks and every order of their numbers.
- That no two bots in a cluster have one name, which would give their notes two rows in the Luck table.
- That a game which was saved with no kind goes on as an Election. The test builds such a game from the defaults, and doesn't read an older release's files.
- How well the bots play, signing in, and what happens in races, crashes and lost replies.
- Everything that the page shows, including the record's counts of wins and Full recoveries, that the Luck table keeps up to date and fits a phone, and the way to the map and back.

Nothing stops friends from talking outside the game, or one person from taking two seats with two accounts.

## Stet's parts
The page uses Stet's look, data_table, tabs, dialog, toasts, relative_time, avatar and icons. A recipient is picked with radio buttons and not a menu, since there are at most six and they should all be in view. A report's links are checkboxes and not a MultiSelect for the same reason. The map's choice of sender is a plain select, since its options are only names.

## Putting it online
For a hosting service, run `stet release --verify --target x86_64-linux-gnu` and then `stet deploy docker`, which adds a Dockerfile and out/backup. Ship everything in out/, and give it these settings. `stet doc DEPLOY BACKUPS` has the rest.
- HOST=0.0.0.0 serves other machines, and PORT is 8080 by default. HOSTS lists the names that people call it by, separated by commas, such as notes.example.com or a router's nas.lan or nas.fritz.box. The server refuses any other, apart from an address or a local name such as localhost.
- STET_BEHIND_PROXY=https says that a proxy in front of it handles TLS. With no proxy, as on a local network, set it to `none`. Passwords and cookies then travel unencrypted.
- DATA is the folder that it saves in, which has to be on a disk that lasts. After the first start, set DATA_THERE=1, so that it won't start empty if that disk is missing. Back it up with `out/backup --from FOLDER --to NEW_FOLDER`, and never with cp.

An earlier release may refuse to start on data that this one has changed, so back up before upgrading. After an upgrade, have players reload their tabs before a Post-mortem. An old page shows it as an Election, and reports no marks.

Anyone who can reach the server can make an account. What one account can store is limited, but many could fill the server. It sends no mail and has no admin.

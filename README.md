# Who Is Leader Now

This is a cooperative game for three to seven friends, each in their own browser. You're servers that have just crashed. Each of you wakes with a private freshness number, and some of the one-way links between you are silently dead. You have six rounds, of one short note each, to agree on a leader, who should be the player with the highest number. A replay then shows every note, including those that vanished.

That game is an Election. In a Post-mortem, which is harder, each of you also reports which of your own links are dead. A note such as "Ann>Bo" passes on word that a link works.

A host makes a cluster, which is a group that plays together, and sends its link round. Bots can fill the empty seats. NOTES.md has the rest of the rules.

## Running it
You need Stet and Node 22.15 or later, and a few of the tests need Chromium. There's nothing to set up.

    stet run --watch    # serves the game at http://127.0.0.1:8081
    stet test           # runs the tests
    stet prove          # proves the claims

## A first game
1. Run `stet run --watch` in this folder, and open http://127.0.0.1:8081.
2. Press **I'm new here**, enter the name Ann and the password `a-password`, and press **Create my account**.
3. Enter the cluster name Practice, and press **Create a cluster**.
4. Press **Add a bot** twice, which seats Raft and Paxos. Then press **Restart the cluster**.
5. Pick **Raft**. Under the note's field is a button for each number that you know, such as **+ Ann 40**. Press the highest, and then **Send**.
6. Do that five more times, writing to Paxos and Raft in turn. The bots' notes appear as each round closes, unless they vanish.
7. Pick the player with the highest number on your map, and press **Lock it in**.
8. You're shown how the game ended. Press **Play the replay** to watch it, round by round.

The numbers and the dead links are random, so yours will differ. In one such game Ann had 40, Raft 87 and Paxos 12, and the replay's table began like this:

| Note | Round | From | To | Fate |
|-|-|-|-|-|
| Ann 40 | 1 | Ann | Raft | Arrived |
| I have 87, the highest so far. | 1 | Raft | Paxos | Arrived |
| I have 12, the highest so far. | 1 | Paxos | Ann | Arrived |
| Ann 40 | 2 | Ann | Paxos | Vanished |
| I have 87, the highest so far. | 2 | Raft | Ann | Vanished |
| I have 12. Highest so far: Raft 87. | 2 | Paxos | Ann | Arrived |

Raft couldn't reach Ann, but Paxos passed the news on. All three named Raft, which made it a Perfect election.

## What's proved
Stet proves these things about what the server saves and replies, for every input.

- **Only the right person can make a change.** People join a cluster by themselves, and nobody moves for another person. Only the host adds a bot, removes someone else, changes the code or starts a game. The host changes only by leaving, or by letting a player's request go unanswered for five minutes.
- **A game follows its rules.** A player sends at most one note in each round, and then names a leader at most once. A round closes when every person has moved, and no sooner unless its time is up. A move that's been made never changes, and nor does a game that's over.
- **What's allowed works.** A note, a choice of leader, a restart, a new code, a request to be host and its answer are each accepted just when the rules allow them. A move is saved as it was sent, except that a report's marks are sorted and repeats are dropped.
- **Everyone can be reached.** The dead links always leave a route from every player to every other, and there are just as many as the players are told.
- **A running game keeps its secrets.** A player receives just the notes that were sent to them over working links, in rounds that have closed. Apart from those, the game, the lobby, the Luck table and the list of clusters don't tell them which links are dead, or what the others' numbers, notes, choices or reports are. Nor does the reply to a move, to a request to be host or to its answer.
- **A cluster is private.** Only its members are sent its lobby, games, record and Luck table, and only its current code lets anyone join.
- **The ending is told truly.** The group wins just when the vote closes with everyone naming the same leader. The outcome, the score and the replay match the game that was played. The record lists the latest 100 games that are over, and the Luck table is counted rightly from those.

The proofs trust Stet's store, and that sign-in found the right person. They say nothing of a request that panics or never ends, of how long a reply takes, or of whether data that an earlier release saved kept these rules.

A few rules are checked each time, instead of being proved. A game has 3 to 7 players with different numbers, a note is short, whoever has asked to be host is still a member, and nobody sets another person's name.

## What's only tested
- Everything that the page shows is only tested, including the record's counts of wins. So is its sending the move that you picked.
- Reading numbers and links from a note is only tested, and so is how the bots play. The function that moves a bot is proved to use only what a person in its seat would know, but not to be the only code that moves one.
- Tests check that the deal and the codes are drawn at random, that the right share of the links is broken, and that "New code" and removing a person give a different code.
- The replies that aren't named above are tested for leaks, by playing a game twice with different secrets and comparing them.
- Tests check that the right code is accepted, that an invitation and the list of clusters show the right clusters, that the host can call a game off, and that removing a bot does so too.
- They also check that a host who leaves is followed by whoever has been there longest, that nothing but "I'm still here" answers a request, and that no two bots in a cluster share a name.
- A timer is proved to close the round or grant the request that it takes up. That it finds each one on time is only tested.
- Signing in, races, crashes, lost replies, and games that an earlier release saved are only tested. Those games are built from the defaults, and not read from an older release's files.

## Known limits
In a note:
- Bots and the map don't know English. A name that's also a word, such as Will, is always read as the player, and "Bo>Ed is dead" says that the link works. The form shows how a note will be read as you type it.
- A number that's too high can't be corrected, since the highest is kept. Only the digits 0 to 9 count.
- An invisible direction mark ends a word, though it isn't drawn. So "Ann>Bo" with one beside its arrow looks like a link, and gives none.
- Case matters for the Turkish i. Two accounts' names can look alike, or read alike in a note.

In a game:
- A device with a wrong clock can show a wrong countdown for the rest of a round, after a loss of signal or a correction.
- On a small phone, a Post-mortem's verdict can be above the top of the screen.
- With six or seven players, bots mark many working links as dead.
- Nothing stops friends from talking outside the game, or one person from taking two seats with two accounts.

In a cluster:
- The "Invite code" field refuses a pasted link. Removing a person changes the code without a notice.
- Someone who leaves can come straight back, and call off another game by leaving again, until the host removes them or draws a new code.
- A request to be host shows in no title, nor on the list of clusters. If the host has gone and nobody who may ask is left, the group needs a new cluster.

On the server:
- Anyone who can reach it can make an account. What one account can store is limited, but many could fill the server.
- It has no admin and sends no mail, so a forgotten password can't be reset.

## Putting it online
For a hosting service, run `stet release --verify --target x86_64-linux-gnu` and then `stet deploy docker`, which adds a Dockerfile and out/backup. Ship everything in out/, and give it these settings. `stet doc DEPLOY BACKUPS` has the rest.
- HOST=0.0.0.0 serves other machines, and PORT is 8080 by default. HOSTS lists the names that people call it by, separated by commas, such as notes.example.com or a router's nas.lan or nas.fritz.box. The server refuses any other, apart from an address or a local name such as localhost.
- STET_BEHIND_PROXY=https says that a proxy in front of it handles TLS. With no proxy, as on a local network, set it to `none`. Passwords and cookies then travel unencrypted.
- DATA is the folder that it saves in, which has to be on a disk that lasts. After the first start, set DATA_THERE=1, so that it won't start empty if that disk is missing. Back it up with `out/backup --from FOLDER --to NEW_FOLDER`, and never with cp.

An earlier release may refuse to start on data that this one has changed, so back up before upgrading. After an upgrade, have players reload their tabs before a Post-mortem. An old page shows it as an Election, and reports no marks.

## Reading the code
Start at src/game.stet. Then src/perspective.stet picks out what one player may know, src/access.stet says who may see and do what, src/state.stet has the saved data and its rules, and src/secrecy.stet proves that secrets are kept. The page is in site/, and share/ has what both sides use.

The page uses Stet's look, data_table, tabs, dialog, toasts, relative_time, avatar and icons. A recipient is picked with radio buttons and not a menu, since there are at most six and they should all be in view. A report's links are checkboxes and not a MultiSelect for the same reason. The map's choice of sender is a plain select, since its options are only names.

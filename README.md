# Who Is Leader Now

A cooperative game for three to seven friends, each in their own browser. You're servers that have just crashed. Each of you wakes with a private freshness number, and some of the one-way links between you are silently dead. You have six rounds, of one short note each, to agree on a leader. A replay then shows every note, including those that vanished.

A host makes a cluster and sends its link round. They choose how many links break and whether rounds have a clock, and can fill seats with bots, so one person can try it alone. NOTES.md has the rules in full.

    stet run --watch    # then open http://127.0.0.1:8081. It needs no settings, but does need Node 22.15
    stet test
    stet prove

Start reading at src/game.stet. src/perspective.stet is what one player may know, src/access.stet says who may see and do what, and src/state.stet has the saved data and its rules. The page is in site/, and share/ has what both sides use.

## What's proved
- **No mutation or timer can break these,** and each is also checked at every save (src/state.stet):
  - People join a cluster by themselves. Only its host adds a bot, removes another person, hands over or starts a game.
  - Nobody sends a note or names a leader for another person.
  - A player can't have two different notes in a round, or two different choices. A note is for the open round, and a choice comes after the sixth.
  - A round or the vote closes only when everyone has moved, or its deadline has passed. That the deadline is the one that the host chose is only tested.
  - The numbers, the breaks, a move that's been made and a game that's over never change.
- **The breaks that are drawn leave a route from every player to every other,** of six links at most (src/network.stet). How many are broken is only tested.
- **A seat's inbox has exactly the notes that were sent to it, in rounds that have closed, over working links.** What a seat is shown doesn't depend on anyone else's number, or on any link that doesn't lead to it, so it can't reveal whether that seat's notes arrived (src/perspective.stet). That each person is given their own seat is only tested.
- **The group wins exactly when the vote has closed, and everyone has named the same leader** (src/game.stet).
- **A replay's data has every note of each round that closed,** and marks as vanished just those that were sent over broken links (src/replay.stet).

The compiler also checks that only three functions open a saved game (src/main.stet), apart from the index that reads its deadline. That no two players have the same number is checked on every deal.

## What's only tested
- That no route tells a player of another's note or choice during a game, or tells a stranger anything. The tests play a scene twice with different secrets, and compare every reply.
- That joining takes the code, that only the host calls a game off, and that a game ends when a player leaves.
- The bots, the clock, signing in, and what happens in races, crashes and lost replies.
- Everything that the page shows.

Nothing stops friends from talking outside the game, or one person from taking two seats with two accounts.

## Stet's parts
The page uses Stet's look, data_table, tabs, dialog, toasts, relative_time, avatar and icons. A recipient is picked with radio buttons and not a menu, since there are at most six and they should all be in view.

## Putting it online
For a hosting service, run `stet release --verify --target x86_64-linux-gnu` and then `stet deploy docker`, which adds a Dockerfile and out/backup. Ship everything in out/, and give it these settings. `stet doc DEPLOY BACKUPS` has the rest.
- HOST=0.0.0.0 serves other machines, and PORT is 8080 by default. HOSTS lists the names that people call it by, separated by commas, such as notes.example.com or a router's nas.lan or nas.fritz.box. The server refuses any other, apart from an address or a local name such as localhost.
- STET_BEHIND_PROXY=https says that a proxy in front of it handles TLS. With no proxy, as on a local network, set it to `none`. Passwords and cookies then travel unencrypted.
- DATA is the folder that it saves in, which has to be on a disk that lasts. After the first start, set DATA_THERE=1, so that it won't start empty if that disk is missing. Back it up with `out/backup --from FOLDER --to NEW_FOLDER`, and never with cp.

Anyone who can reach the server can make an account. It sends no mail and has no admin.

# Notes

## Rules that always hold

Who may do what:
- A visitor can read how to play, create an account and sign in, and nothing else. Nobody is in
  charge of the whole server, and no account can look into a game.
- Anyone who is signed in can create a cluster, and is its host. Nobody is put in one by someone else.
- Someone who isn't in a cluster sees nothing of it. Only its current code lets them see its name and
  who is in it, or join.
- Only the host restarts a cluster, adds a bot, removes someone else or changes the code. The code
  changes when they press "New code" or remove a person, but not when someone leaves.
- The host changes in just two ways. If they leave, the person who has been there longest takes over.
  If a request by someone who may ask goes unanswered for the full five minutes, its asker does, and
  the old host stays as an ordinary member.
- Neither a new code nor a granted request changes a game, or shows anyone more of it.
- A cluster's host is one of its members, and nobody is in it twice. It's deleted, with its replays,
  just when its last person leaves.
- Nobody creates or joins a cluster while they're in 20, and no cluster starts more than 500 games.
- Nobody sends a note or names a leader for another person.
- A game is called off if one of its players leaves or is removed, and otherwise only by the host.

The game:
- A cluster plays one game at a time, which seats everyone who was a member when it began.
- A game has 3 to 7 players, and no two have the same freshness number.
- The server draws the numbers and the breaks, which always leave some route from every player to
  every other.
- A game's kind, players, numbers, breaks, damage and pace don't change once it has begun. A move
  can't be taken back, and a game that's over never changes.
- In each of six rounds, a player sends at most one short note, to one other player. Leaders are named
  only after the sixth.
- A round or the vote closes as soon as everyone has moved or its time is up, and no sooner. Its
  deadline is set by the pace when it opens, and never moves. With no clock, there's none.
- The group wins only if everyone names a leader, and they all name the same one. Agreeing on a
  stale leader wins, but only agreeing on the freshest is perfect.
- The preview, the map and the bots read a note alike.

A Post-mortem's reports:
- A player's leader and report are one move, which is saved or refused whole. They mark only their
  own links to other players, a repeated mark counts once, and an Election has no marks.
- The score is exactly the number of links that their own senders reported rightly: marked and dead,
  or reported unmarked and working. A player who misses the vote gets none right. A game has its score
  whether it's won or lost, but one that was called off has none, and shows no reports.
- Reports never change whether the group wins, or wins perfectly. A Full recovery is shown just when
  every link is right and the election is perfect.

Secrets:
- Until a game is over, a note appears only to its recipient, after its round closes, and only over a
  working link. A sender sees what they wrote, and never whether it arrived.
- Until then, nobody sees another player's number, choice or report, or which links are broken. That
  includes the host, and goes for a tab's title and the sign of who has moved too.
- Marks, and links that are written in notes, are treated alike whether they're true or false.
- A bot knows only what a person in its seat would.
- Once a game is over, its replay shows the cluster's members every note of each round that closed,
  including those that vanished. That goes for a game that was called off too, and whoever joins a
  cluster may read its earlier replays.

The Luck table:
- Only a cluster's members see its table, and they all see the same. It counts that cluster's latest
  100 games that are over, of both kinds, even if they were called off, and never a running one.
- Each note of a round that closed is counted once, for its sender, and as vanished just if its link
  was dead in that game.

## Other rules that a player would notice

Accounts and clusters:
- An account is a name and a password. A name has 2 to 12 letters or digits and starts with a letter.
  Nobody else may have it. The bots' names are reserved, and so are the words for a note's sender,
  "have", "has", "is" and "round".
- A new code has 12 characters, and the old code and link stop at once. An older code of 8, which is
  easier to guess, works until it's changed.
- A person other than the host may ask to be host if they have a seat in the latest game, running or
  over, and haven't left or been removed since it began. Anyone else who asks is told why not. If that
  game was begun by a release that had no requests, a seat in it and being a member now are enough.
- A cluster has one request at a time. Every member sees who asked and how long is left, in the lobby
  and on the game's screen. Time that the server is down counts, and an answer at the deadline is too
  late. A request ends early only if the host presses "I'm still here" or leaves, or the asker leaves
  or is removed. A new one may then be made at once.

Playing:
- The host picks the kind, the damage and the clock at a restart, and the picks stay in the form until
  the page is reloaded. They start as Election, Degraded and None. The players see the kind, and a
  game from before there were kinds is an Election.
- The damage breaks a sixth, a third or half of the links, rounded down. Everyone is told how many.
- A clock allows 2 minutes or 45 seconds for each round, and for the vote. A player who misses a round
  sends nothing, and a missed choice loses the game. If the server is down for longer than that, only
  the turn that was open is lost.
- Freshness numbers run from 1 to 99. A note has up to 60 characters, without the spaces around it.
- Everyone sees who has moved in this round or the vote, but not whom they wrote to or named. Before
  moving, a player sees that for each of the other people, and is told when they're the last. Bots are
  never shown as awaited. Another's move doesn't shift the form, or change what's in it.
- On a phone, the map comes after the notes. One tap goes to it from the note form or the vote, and
  one comes back, with what was typed, picked or marked still there.
- While someone has a move to make, the title begins "Your move" in their tabs on that cluster's
  lobby, games and replays, and on the list of clusters. A replay stays put. In the background a
  title takes up to 5 seconds to change, or longer if the browser slows the tab down.
- Someone who joins during a game waits for the next one.
- A game that's called off counts as one that wasn't won, and its replay has no choices.

Reading a note:
- A number belongs to the last player named before it, or else to the sender, and is skipped after
  "round". The highest for each player is kept, but never replaces the reader's own.
- A name or a number has to be a word of its own, so "Bo87" says nothing. A name's case doesn't
  matter, but its accents do. "I", "im", "me", "my" and "mine" name the sender.
- A word that ends in "n't" names nobody, in any case, and with a straight or a curly apostrophe. Any
  other apostrophe ends a word, so "Don's 91" is Don's, and "I'm 40" the sender's.
- An emoji ends a word as a comma does, whichever invisible characters come with it. A keycap such as
  9️⃣ is an emoji, and gives no number. A player whose own name has an emoji in it is still named by it.
- Only a Post-mortem's notes have links. One takes two different players, with only ">" and spaces
  between them, so "Ann>Bo>Cy" gives two, "Bo>me" one, and "Ann>Ann" and "Ann>Zed" none. Names in a
  link are passed over in deciding whose a number is.
- In both kinds of game, the preview has the highest number that a note gives each player, and each
  link.
- A player has word of a link if a note came to them over it, or one that reached them says that it
  works, truly or not. In a Post-mortem their map shows those links, with hearsay drawn differently,
  and can be thinned to one sender's. The note form offers them as phrases, after the numbers. The
  report form says which of a player's own links they have word of, and starts with nothing marked.

Drawing a note:
- Wherever a sent note or one of the form's phrases is shown, a link's two names are side by side, with
  the arrow pointing at its recipient, and a number that directly follows a name stays beside it. A
  line breaks between them only in a chain that's longer than the line.
- A sentence in Hebrew or Arabic reads from right to left. A note runs the way of its first word that
  isn't a name or a number, or if it has none, from the right only if all of its names do.
- Direction marks are accepted and saved, and make no difference to how a note is drawn. The field
  that one types in is left to the browser.

Bots:
- A bot names the freshest player that it has heard of. In a Post-mortem, it also marks each link from
  itself of which it has no word.
- In a Post-mortem, a bot writes to the others in turn round the table, beginning with the next seat.
  Its note gives the freshest player that it knows of, with the number, and then as many as fit of the
  links that it has word of. It leaves out those that start at itself, and begins with those that
  start at the recipient. Otherwise the shorter come first.

After a game:
- A Post-mortem's replay shows the score, each report, the dead links that were missed and the false
  alarms. The links of a player who made no report are neither.
- A cluster's record lists and counts its latest 100 games, newest first. It shows each one's kind and
  score, and counts Full recoveries, each of which is also a win and a perfect election.
- Luck is above the record once a game is over, with a row for each current member. A person's figures
  go with their account and a bot's with its name, so whoever returns has them back. Freshest counts
  the games in which they had the highest number, even those in which no round closed.
- Share is Vanished out of Sent, as a whole percentage with halves rounded up, or a dash if none were
  sent. The largest exact share comes first, and those who sent nothing last. Ties keep the order
  of the lobby's list of servers.

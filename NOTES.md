# Notes

## Rules that always hold

Who may do what:
- A visitor can read how to play, create an account and sign in, and nothing else. Anyone may make
  an account, with no invitation.
- Anyone who is signed in can create a cluster, and is its host. They can join one if they have its code.
- Someone who isn't in a cluster sees nothing of it. With its code, they see its name and who is in it.
- Only the host restarts a cluster, adds a bot or removes someone else.
- Only the host changes a cluster's code, and only the current code lets anyone join or see the invitation.
- The host changes only when the host leaves, or when a request by someone entitled to ask has gone
  unanswered for the full five minutes, and then to that person.
- Neither a new code nor a granted request changes a game, or shows anyone more of it.
- A game is called off only by the host, or by a player's leaving.
- Nobody is put in a cluster by someone else.
- A cluster's host is one of its members, nobody is in it twice, and only its last person deletes it.
- Nobody creates or joins a cluster while they're in 20, and no cluster starts more than 500 games.
- Nobody sends a note or names a leader for another person.
- Nobody is in charge of the whole server, and no account can look into a game.

The game:
- A cluster plays one game at a time, which seats everyone who was a member when it began.
- A game has 3 to 7 players, and no two have the same freshness number.
- The server draws the numbers and the breaks, and hides them from the host too.
- The breaks always leave some route from every player to every other.
- A game is an Election or a Post-mortem. Its kind, players, numbers, breaks, damage and pace don't
  change once it has begun.
- In each of six rounds, a player sends at most one short note, to one other player.
- A round or the vote closes as soon as everyone has moved or its time is up, and no sooner.
- A turn's deadline is set by the pace when it opens, and never moves. With no clock, there's none,
  and a round waits for everyone.
- Leaders are named only after the sixth round. A note or a choice can't be taken back.
- The group wins only if everyone names a leader, and they all name the same one. Agreeing on a
  stale leader wins, but only agreeing on the freshest is perfect.
- A game that's over never changes.
- The preview, the map and the bots read a note alike.

A Post-mortem's reports:
- A player who names a leader also marks which of their own links they think are dead. Leader and
  report are one move, which is saved or refused whole, and can't be taken back.
- Nobody marks themselves or someone who isn't playing, and an Election has no marks.
- The score is exactly the number of links that their own senders reported rightly: marked and dead,
  or reported unmarked and working. A player who misses the vote gets none right.
- A Full recovery is shown just when every link is right and the election is perfect.
- Reports never change whether the group wins, or wins perfectly.
- A game that was called off shows no reports and has no score.

Secrets, until the game is over:
- A note appears only to its recipient, after its round closes, and only over a working link.
- A sender sees what they wrote, and never whether it arrived.
- Nobody sees another player's number, choice or report, or which links are broken. That includes
  the host.
- Marks, and links that are written in notes, are treated alike whether they're true or false.
- Neither a tab's title nor the sign of who has moved tells anything of a note, a choice, a report,
  a number or a link.
- A bot knows only what a person in its seat would.

Once it's over, the replay shows the cluster's members every note of each round that closed,
including those that vanished. That goes for a game that was called off too, and whoever joins a
cluster may read its earlier replays.

The Luck table:
- A note that's counted is counted once, for its sender, and as vanished just if its link was dead
  in that game.
- Only a cluster's members see its table, and nothing from another cluster is in it.
- A game is counted only once it's over, so a running one makes no difference to it.

## Other rules that a player would notice
- An account is a name and a password. A name has 2 to 12 letters or digits and starts with a letter.
  Nobody else may have it, and the bots' names and a few words such as "me" are reserved.
  There's no mail, so a forgotten password can't be reset.
- A note has up to 60 characters. Freshness numbers run from 1 to 99.
- A sixth, a third or half of the links are broken, rounded down, as the host chooses. Everyone is
  told how many.
- Everyone sees who has moved in this round or the vote, but not whom they wrote to or named. Before
  moving, a player sees that for each of the other people, and is told when they're the last. Bots are
  never shown as awaited. Another's move doesn't shift the form, or change what's in it.
- Bots and the map read a number in a note as belonging to the last player named before it, or else
  to the sender, and keep the highest for each. A bot names the freshest player that it has heard of.
  A name or a number has to be a word of its own, so "Bo87" says nothing. A name's case doesn't
  matter, but its accents do. "I", "me", "my" and "mine" name the sender, and a number after "round"
  is skipped.
- A word that ends in "n't" names nobody, in any case, and with a straight or a curly apostrophe. Any
  other apostrophe ends a word, so "Don's 91" is Don's, and "I'm 40" the sender's.
- An emoji ends a word as a comma does, whichever invisible characters come with it. A keycap such as
  9️⃣ is an emoji, and gives no number. A player whose own name has an emoji in it is still named by it.
- In both kinds of game, a player is shown what will be read from their note as they type it: the
  highest number that it gives each player, and each link.
- In a Post-mortem's notes, "Ann>Bo" says that the link from Ann to Bo works. It takes two different
  players, with only ">" and spaces between them, and "Ann>Bo>Cy" gives two links. Names in a link
  are passed over in deciding whose a number is. Those in "Ann>Ann" or "Ann>Zed" aren't in a link.
  The words for the sender count here too, so "Bo>me" is the link from Bo to the sender.
- Wherever a sent note or one of the form's phrases is shown, a link's two names are side by side, with
  the arrow pointing at its recipient, and a number that directly follows a name stays beside it. A
  line breaks between them only in a chain that's longer than the line.
- A sentence in Hebrew or Arabic reads from right to left. A note runs the way of its first word that
  isn't a name or a number, or if it has none, from the right only if all of its names do.
- Invisible characters that set a direction are accepted and saved, and make no difference to how a
  note is drawn. In reading it they end a word, as a comma does, so "Ann>Bo" with one beside its
  arrow looks like a link and gives none. The field that one types in is left to the browser.
- A player has word of a link if a note came to them over it, or one that reached them says that it
  works, truly or not. In a Post-mortem their map shows those links, with hearsay drawn differently,
  and the note form offers them as phrases. The map's hearsay can be thinned to one sender's links.
- The report form says which of a player's own links they have word of, and starts with nothing
  marked. Marking a link twice is the same as marking it once.
- In a Post-mortem, a bot writes to the others in turn round the table, beginning with the next seat.
  Its note gives the freshest player that it knows of, with the number, and then as many as fit of the
  links that it has word of. It leaves out those that start at itself, and begins with those that
  start at the recipient. Otherwise the shorter come first. It names a leader as in an Election,
  and marks each link from itself of which it has no word.
- The host picks the kind at a restart, and the players see it. The default is an Election, as is
  every game from before there were kinds. Like the damage and the clock, the host's pick stays in
  the form until they reload the page.
- A Post-mortem has its score whether it's won or lost. Its replay shows the score, each report, the
  dead links that were missed and the false alarms. The links of a player who made no report are
  neither.
- A clock allows 2 minutes or 45 seconds for each round, and for the vote. If the server is down for
  longer than that, only the turn that was open is lost.
- With a clock, a player who misses a round sends nothing, and a missed choice loses the game.
- On a phone, the map comes after the notes. One tap goes to it from the note form or the vote, and
  one comes back, with what was typed, picked or marked still there.
- While someone has a move to make, the title begins "Your move" in their tabs on that cluster's
  lobby, games and replays, and on the list of clusters. A replay stays put. In the background a
  title takes up to 5 seconds to change, or longer if the browser slows the tab down.
- Someone who joins during a game waits for the next one.
- If a player leaves or is removed during a game, it's called off. That counts as a game that
  wasn't won, and its replay has only the rounds that closed, and no choices.
- A new code has 12 characters. An older one of 8, which is easier to guess, works until it's changed.
- Removing a person changes the cluster's code, so that they can't come straight back. Leaving by
  oneself doesn't, so the host can press "New code" at any time. The old code and link stop at once.
- If the host leaves, the person who has been there longest takes over. When the last person
  leaves, the cluster and its replays are deleted.
- Another person may ask to be host if they have a seat in the latest game, running or over, and
  haven't left or been removed since it began. Anyone else who asks is told why not. If that game was
  begun by a release that had no requests, a seat in it and being a member now are enough.
- A cluster has one request at a time, which keeps its deadline if the server restarts. It ends early
  only if the host presses "I'm still here" or leaves, or the asker leaves or is removed. A new one
  may then be made at once.
- Every member sees who asked and how long is left, in the lobby and on the game's screen.
- Time that the server is down counts toward the five minutes. An answer at the deadline is too late.
- When a request is granted, the old host stays as an ordinary member, and nothing else changes.
- A cluster's record lists and counts its latest 100 games. It shows each one's kind and score, and
  counts Full recoveries, each of which is also a win and a perfect election.
- Luck is above the record, and covers the same games: the latest 100 that are over, of both kinds,
  even if they were called off. It counts the notes of the rounds that closed. A game that's called
  off before any round closes still counts toward Freshest. There's no table until a game is over.
- Luck is the same for every member, and has a row for each current one. A person's figures go with
  their account and a bot's with its name, so whoever returns has them back.
- Share is Vanished out of Sent, as a whole percentage with halves rounded up, or a dash if none were
  sent. The largest exact share comes first, and those who sent nothing last. Ties keep the order
  of the lobby's list of servers.

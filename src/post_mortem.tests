// A Post-mortem's reports and score, played against the server and through the page.
import tasks
import test_tabs { BrowserTab, css }
import server/scenarios { becomes_true, kill, start, wait }
import ../share/basics { Seat }
import ./fixed_deal { usual_deal }
import ./games
import ./main { play }
import ./party { ann, bo, cy, freshest_on_map, gathered, Party, send_note, started }

with scenarios, test_tabs

// ## Reports

test "a leader and a report are one move, which only its maker sees, even after a restart" {
  play(() => {
    party = started(kind: :post_mortem, deal: usual_deal)
    party.play_rounds()
    var seen_by_bo = party.known_to(bo)
    expect party.name_leader(ann, bo, [ann]) fails e and e.kind is :invalid
    expect party.known_to(ann).choice is none and party.known_to(ann).report is none
    expect party.known_to(bo) == seen_by_bo

    party.name_leader(ann, bo, [bo, cy])
    expect party.name_leader(ann, bo, [cy]) fails e and e.message.contains("already named")
    kill()
    start([])
    expect party.known_to(ann).choice == bo and party.known_to(ann).report == some([bo, cy])
    expect party.tab_of(ann)
      .has_text(css(".card[role=status]"), "You marked the links to Bo and Cy as dead.")
    seen_by_bo.peers[ann].has_moved = true
    expect party.known_to(bo) == seen_by_bo
  })
}

test "the report form starts with nothing marked, and sends what's marked at the end" {
  play(() => {
    party = started(kind: :post_mortem, deal: usual_deal)
    party.play_rounds()
    tab = party.tab_of(bo)
    expect tab.texts(css(".report label")) == ["To Ann No word", "To Cy No word"]
    expect tab.count(css(".report :checked")) == 0
    for seat in [cy, ann, cy] { tab.click(css(".report .seat-{seat} input")) }
    tab.click("Lock it in")
    expect tab.has_text(css("body"), "Choose a leader first.") and party.known_to(bo).report is none

    wait(1s)
    tab.click("Cy")
    tab.click("Lock it in")
    expect tab.is_visible("You named Cy.") and tab.is_visible("You marked the link to Ann as dead.")
    expect party.known_to(bo).report == some([ann])
  })
}

test "what's sent is what's shown as marked, after a reload or another player's move" {
  play(() => {
    party = started(kind: :post_mortem, deal: usual_deal)
    party.play_rounds()
    tab = party.tab_of(bo)
    tab.click(css(".report .seat-{cy} input"))
    party.name_leader(ann, bo, [])
    wait(2s)
    expect tab.count(css(".report :checked")) == 1
    if each(true, false) { tab.reload() }
    shown = [ann, cy].filter(seat => tab.is_checked(css(".report .seat-{seat} input")))
    tab.click("Bo")
    tab.click("Lock it in")
    expect party.known_to(bo).report == shown
  })
}

test "an Election has no report form, and refuses a mark" {
  play(() => {
    party = started()
    party.play_rounds()
    tab = party.tab_of(ann)
    expect tab.is_visible("Lock it in") and tab.count(css(".report")) == 0
    expect party.name_leader(ann, bo, [cy]) fails e
      and e.message.contains("only marked in a Post-mortem")
    party.name_leader(ann, bo, [])
    expect party.known_to(ann).choice == bo and party.known_to(ann).report is none
  })
}

test "of two moves that a player sends at once, one is saved whole" {
  play(() => {
    party = started(kind: :post_mortem, deal: usual_deal)
    party.play_rounds()
    replies = simulate(only: [], () => {
      tasks.map([bo, cy], seat => {
        party.people[ann].post_call(Server.games.name_leader(party.id, 1, seat, [seat]))
      })
    })

    expect replies.count(reply => reply.status() == 200) == 1
    saved = if replies[0].status() == 200 { bo } else { cy }
    expect party.known_to(ann).choice == saved and party.known_to(ann).report == some([saved])
  })
}

// ## The score

// Plays the six rounds and has each player in turn name a leader and report. Opens Bo's screen.
fn ended(party: Party, leaders: [Seat], reports: [List<Seat>]) -> BrowserTab {
  party.play_rounds()
  for voter, leader in leaders { party.name_leader(voter, leader, reports[voter]) }
  party.tab_of(bo)
}

const true_reports: List<List<Seat>> = [[cy], [ann], []]

// Goes to the lobby. Returns the game's kind, outcome and score, and then the record's counts.
fn record_in(tab: BrowserTab) -> List<Text> {
  tab.click("← Game night")
  tab.texts(css(".record tbody td"))[1..4] + tab.texts(css(".stats > div"))[..3]
}

test "every link right is a Full recovery only in a perfect election" {
  (leaders, outcome, wins, recoveries) = each(
    ([bo, bo, bo], "Perfect election", 1, 1),
    ([ann, ann, ann], "Stale leader", 1, 0),
    ([bo, bo, ann], "Split brain", 0, 0),
  )
  play(() => {
    tab = ended(started(kind: :post_mortem, deal: usual_deal), leaders, true_reports)
    expect tab.texts(css("h1")) == [outcome]
    cheer = if recoveries == 1 { "Full recovery! " } else { "" }
    expect tab.texts(css(".score")) == ["{cheer}You got 6 of 6 links right."]
    tab.click("Reports")
    expect tab.texts(css(".step li")) == [
      "Ann marked the link to Cy as dead",
      "Bo marked the link to Ann as dead",
      "Cy marked no link as dead",
    ]

    score = if recoveries == 1 { "Full recovery 6 of 6" } else { "6 of 6" }
    expect record_in(tab) == [
      "Post-mortem",
      outcome,
      score,
      "Won {wins} of 1",
      "Perfect {recoveries}",
      "Full recoveries {recoveries}",
    ]
  })
}

test "the replay shows which links were missed, and which were false alarms" {
  play(() => {
    tab = ended(started(kind: :post_mortem, deal: usual_deal), [bo, bo, bo], [[bo], [ann, cy], []])
    expect tab.texts(css("h1")) == ["Perfect election"]
    expect tab.texts(css(".score")) == ["You got 3 of 6 links right."]
    tab.click("Reports")
    expect tab.texts(css(".step h2")) == ["The reports: 3 of 6 links right"]
    expect tab.texts(css(".step li")) == [
      "Ann marked the link to Bo as dead Missed: Ann → Cy False alarm: Ann → Bo",
      "Bo marked the links to Ann and Cy as dead False alarm: Bo → Cy",
      "Cy marked no link as dead",
    ]
    expect record_in(tab) == [
      "Post-mortem", "Perfect election", "3 of 6", "Won 1 of 1", "Perfect 1", "Full recoveries 0",
    ]
  })
}

test "a player who misses the vote gets no link right" {
  play(() => {
    tab = ended(started(kind: :post_mortem, pace: :brisk, deal: usual_deal), [bo, bo], true_reports)
    expect tab.count(css(".score")) == 0
    expect becomes_true(50s, () => tab.texts(css("h1")) == ["Split brain"])
    expect tab.texts(css(".score")) == ["You got 4 of 6 links right."]
    wait(1s)
    tab.click("Reports")
    expect tab.texts(css(".step li"))[cy] == "Cy made no report" and tab.count(css(".mistake")) == 0
    expect record_in(tab)[..4] == ["Post-mortem", "Split brain", "4 of 6", "Won 0 of 1"]
  })
}

test "a game that's called off at its vote shows no report and has no score" {
  play(() => {
    party = started(kind: :post_mortem, pace: :brisk, deal: usual_deal)
    tab = ended(party, [bo, bo], true_reports)
    party.call_off()
    shown = party.replay_for(cy)
    expect shown.score is none and shown.players.all(player => player.report is none)
    expect becomes_true(2s, () => tab.is_visible("Called off"))
    expect tab.count(css(".score")) == 0 and not tab.is_visible("Reports")
    wait(1s)
    expect record_in(tab)[..3] == ["Post-mortem", "Called off", ""]
  })
}

test "an Election's replay has no reports and no score" {
  play(() => {
    tab = ended(started(), [bo, bo, bo], [[], [], []])
    expect tab.is_visible("Vote")
      and not tab.is_visible("Reports")
      and tab.count(css(".score")) == 0
  })
}

// ## With bots

test "a person who passes on all that the form offers makes a Full recovery with two bots" {
  damage = each("Flaky", "Degraded", "Meltdown")
  play(() => {
    tab = gathered(["Ann"], bots: 2).lobby_tab_of(ann)
    for label in ["Post-mortem", damage, "Restart the cluster"] { tab.click(label) }
    for round in 1..=6 {
      expect becomes_true(2s, () => tab.is_visible("Round {round} of 6"))
      offered = tab.texts(css(".phrases .small")).map(it => it.replace("+ ", ""))
      links = offered.filter(it => it.contains(">") and not it.starts_with("Ann>"))
      send_note(
        tab,
        if round % 2 == 1 { "Raft" } else { "Paxos" },
        ([freshest_on_map(tab)] + links).join(" "),
      )
    }

    wait(1s)
    tab.click(freshest_on_map(tab).cut(' ').0)
    for at, label in tab.texts(css(".report label")) {
      if label.ends_with("No word") { tab.click(css(".report .seat-{at + 1} input")) }
    }

    tab.click("Lock it in")
    expect tab.texts(css(".score")) == ["Full recovery! You got 6 of 6 links right."]
  })
}

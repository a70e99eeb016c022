import tasks
import test_tabs { BrowserTab, css }
import server/scenarios { TestClient, anonymous, becomes_true, kill, start, wait }
import ../share/basics { Link, Note }
import ./account { joined }
import ./clusters
import ./deal { Deal }
import ./fixed_deal { usual_deal }
import ./main { play }
import ./party { ann, bo, code_of, cy, gathered, Party, started }
import ./samples { sample_game, sample_members, with_old_cluster }

with scenarios, test_tabs

// Has Ann, Bo and Cy write to these seats.
fn write_to(party: Party, round: Int, recipients: [Seat]) {
  for from, to in recipients { party.write(round, from, to, "hello") }
}

fn play_election(edit party: Party) {
  party.restart(deal: usual_deal)
  for round in 1..=6 {
    write_to(party, round, [
      if round <= 4 { cy } else { bo },
      if round == 1 { ann } else { cy },
      ann,
    ])
  }

  party.vote([bo, bo, bo])
}

// This stops in round 3, when only Ann has written.
fn begin_post_mortem(edit party: Party) {
  party.restart(kind: :post_mortem, deal: usual_deal)
  for round in 1..=2 { write_to(party, round, [bo, ann, bo]) }
  party.write(3, ann, cy, "never counted")
}

fn after_both_games() -> Party {
  var party = gathered()
  play_election(edit party)
  begin_post_mortem(edit party)
  party.call_off()
  party
}

const after_election: List<Text> = ["Ann 6 4 67% 0", "Bo 6 1 17% 1", "Cy 6 0 0% 0"]
const after_both: List<Text> = ["Ann 8 4 50% 0", "Bo 8 3 38% 2", "Cy 8 0 0% 0"]

fn as_text(rows: List<LuckRow>?) -> List<Text> {
  (rows else []).map(row => {
    share = if row.share is some(percent) { "{percent}%" } else { "–" }
    "{row.name} {row.sent} {row.vanished} {share} {row.freshest}"
  })
}

fn sent_to(member: TestClient, id: Str) -> List<Text> {
  as_text(member.send(Server.luck.standings(id)))
}

test "games of both kinds are counted once they're over, and still after a restart" {
  play(() => {
    var party = gathered()
    Party { id, people, .. } = copy party
    expect people[ann].send(Server.luck.standings(id)) is none
    play_election(edit party)
    for member in people { expect sent_to(member, id) == after_election }

    begin_post_mortem(edit party)
    for member in people { expect sent_to(member, id) == after_election }
    party.call_off()
    for member in people { expect sent_to(member, id) == after_both }
    kill()
    start([])
    expect sent_to(people[cy], id) == after_both
  })
}

test "the first game shows nothing while it runs, even at its vote" {
  play(() => {
    party = started(deal: usual_deal)
    party.play_rounds()
    party.vote([bo, bo])
    for member in party.people { expect member.send(Server.luck.standings(party.id)) is none }
  })
}

test "only members see the table, and whoever returns has their figures back, in any seat" {
  play(() => {
    (Party { id, people, .. }, di) = (after_both_games(), joined("Di"))
    (looking, joining) = (Server.luck.standings(id), Server.clusters.join(code_of(people[ann], id)))
    expect anonymous().send(looking) fails e and e.kind is :signed_out
    expect di.send(looking) fails e and e.kind is :not_found
    _ = di.send(joining)
    expect sent_to(di, id) == after_both + ["Di 0 0 – 0"]

    people[bo].send(Server.clusters.leave(id))
    expect people[bo].send(looking) fails e and e.kind is :not_found
    expect sent_to(di, id) == ["Ann 8 4 50% 0", "Cy 8 0 0% 0", "Di 0 0 – 0"]

    // Cy now has Bo's seat, and Di has Cy's.
    var party = Party { id, people: [people[ann], people[cy], di] }
    party.restart(deal: usual_deal)
    write_to(party, 1, [1, 0, 0])
    party.call_off()
    _ = people[bo].send(joining)
    expect sent_to(people[bo], id)
      == ["Ann 9 4 44% 0", "Bo 8 3 38% 2", "Cy 9 1 11% 1", "Di 1 0 0% 0"]
  })
}

test "missed rounds aren't counted, ties keep the lobby's order, and clusters are kept apart" {
  (bo_writes_to, expected) = each(
    (ann, ["Bo 6 6 100% 1", "Ann 6 0 0% 0", "Cy 0 0 – 0"]),
    (cy, ["Ann 6 0 0% 0", "Bo 6 0 0% 1", "Cy 0 0 – 0"]),
  )
  play(() => {
    Party { id: first_id, people, .. } = after_both_games()
    id = people[ann].send(Server.clusters.create("Lunch"))
    var party = Party { id, people }
    for guest in people[1..] { party.admit(guest) }
    party.restart(pace: :brisk, deal: usual_deal)
    for round in 1..=6 {
      write_to(party, round, [bo, bo_writes_to])
      wait(46s)
    }

    party.vote([bo, bo])
    wait(46s)
    expect sent_to(people[cy], id) == expected.map(row => "{row}")
    expect sent_to(people[cy], first_id) == after_both
  })
}

test "whoever looks as a game ends sees all of it or none of it" {
  play(() => {
    var party = gathered()
    Party { id, people, .. } = copy party
    play_election(edit party)
    begin_post_mortem(edit party)
    simulate(only: [], () => {
      _ = tasks.map_index(3, seat => {
        if seat == ann { party.call_off() }
        expect [after_election, after_both].has(sent_to(people[seat], id))
      })
    })

    expect sent_to(people[bo], id) == after_both
  })
}

// ## In the lobby

fn shown_in(tab: BrowserTab) -> List<Text> { tab.texts(css(".luck tbody tr")) }

test "an open lobby gets its table when the first game ends, and not before" {
  play(() => {
    var party = gathered()
    (tab, di) = (party.lobby_tab_of(ann), joined("Di"))
    expect tab.is_visible("Your record") and not tab.is_visible("Luck")

    // A player's lobby would take them to the game, so Di watches as a latecomer.
    party.restart(deal: usual_deal)
    party.admit(di)
    watching = di.open_tab("/clusters/{party.id}")
    write_to(party, 1, [cy, ann, ann])
    wait(2s)
    expect watching.is_visible("Term 1 is under way") and not watching.is_visible("Luck")
    party.call_off()
    expect becomes_true(2s, () => watching.is_visible("Luck"))
    expect shown_in(watching) == ["Ann 1 1 100% 0", "Bo 1 1 100% 1", "Cy 1 0 0% 0", "Di 0 0 – 0"]
    expect watching.texts(css(".luck thead th"))
      == ["Server", "Sent", "Vanished", "Share", "Freshest"]
    expect watching.texts(css("section > h2")) == ["Luck", "Your record"]
  })
}

test "a row comes and goes with its member, without a reload" {
  play(() => {
    party = after_both_games()
    (tab, bos_tab) = (party.lobby_tab_of(ann), party.lobby_tab_of(bo))
    expect shown_in(tab) == after_both and shown_in(bos_tab) == after_both
    joining = Server.clusters.join(party.code())
    _ = joined("Di").send(joining)
    expect becomes_true(2s, () => shown_in(tab) == after_both + ["Di 0 0 – 0"])

    party.people[bo].send(Server.clusters.leave(party.id))
    expect becomes_true(2s, () => shown_in(tab) == ["Ann 8 4 50% 0", "Cy 8 0 0% 0", "Di 0 0 – 0"])
    expect becomes_true(2s, () => not bos_tab.is_visible("Luck"))
    _ = party.people[bo].send(joining)
    expect becomes_true(2s, () => shown_in(tab) == after_both + ["Di 0 0 – 0"])
  })
}

const long_names: [Str] = [
  "Bartholomews", "Christabella", "Maximilianus", "Wilhelminaaa", "WWWWWWWWWWWW",
  "一二三四五六七八九十百千", "Alessandrina",
]

test "the table fits a phone, with seven members and names of 12 letters" {
  set_time_limit(2m)
  play(() => {
    party = started(long_names, damage: :meltdown)
    party.play_rounds()
    party.call_off()
    tab = party.lobby_tab_of(ann)
    tab.resize(360, 800)
    cells = tab.bounding_boxes(css(".luck th, .luck td"))
    expect cells.size == 40 and cells.all(box => box.x >= 0.0 and box.x + box.width <= 360.0)
    expect not tab.overflows_horizontally(css("html, .luck div, .luck th, .luck td"))
  })
}

// ## With bots

fn play_next_game(edit party: Party) {
  party.restart(damage: :meltdown)
  for round in 1..=6 { party.write(round, ann, 1, "hello") }
  party.vote([ann])
}

fn rows_of(party: Party) -> List<LuckRow> {
  party.people[ann].send(Server.luck.standings(party.id)) else panic("a game is over")
}

test "a bot's figures go with its name" {
  play(() => {
    var party = gathered(["Ann"], bots: 2)
    play_next_game(edit party)
    party.people[ann].send(Server.clusters.remove(party.id, "Raft"))
    expect rows_of(party).map(row => row.name).sorted() == ["Ann", "Paxos"]
    party.add_bots(2)

    shown = party.replay_for(ann)
    rows = rows_of(party)
    for seat, player in shown.players {
      row = rows.first_where(it => it.name == player.name) else never
      expect row.sent == 6 and row.freshest == if seat == shown.freshest { 1 } else { 0 }
      expect row.vanished == shown.notes.count(it => it.note.from == seat and not it.has_arrived)
    }

    expect as_text(rows)[3] == "Zab 0 0 – 0"
  })
}

test "the table covers the latest 100 games, and a running one doesn't push any out" {
  set_time_limit(2m)
  play(() => {
    var party = gathered(["Ann"], bots: 2)
    for _ in 0..101 { play_next_game(edit party) }
    rows = rows_of(party)
    expect rows.map(row => row.sent) == [600, 600, 600] and rows.sum(row => row.freshest) == 100

    // Only the first game has been left out.
    var vanished = 0
    for term in 2..=101 {
      shown = Party { ..party, term }.replay_for(ann)
      vanished += shown.notes.count(traced => not traced.has_arrived)
    }

    expect rows.sum(row => row.vanished) == vanished
    party.restart()
    expect rows_of(party) == rows
  })
}

// ## Without a server

// A cluster's table after these games, for which the members are in the order Cy, Bo, Ann.
fn table_after(finished: [Game]) -> List<Text> {
  db = with_old_cluster(finished, members: sample_members().reversed())
  as_text(standings(backend.fake_user("ann"), db, "old"))
}

// A game of one round, in which only these links were tried. The one from Ann to Bo is dead.
fn short_game(tried: [Link]) -> Game {
  notes = tried.map(link => Note { round: 1, from: link.from, to: link.to, text: "hello" })
  Game { ..sample_game(), status: :called_off, closed_rounds: 1, notes }
}

test "a game that's called off before any round closes counts only toward Freshest" {
  unplayed = Game { ..short_game([Link { from: ann, to: bo }]), closed_rounds: 0 }
  expect table_after([unplayed]) == ["Cy 0 0 – 0", "Bo 0 0 – 1", "Ann 0 0 – 0"]
}

test "someone who sent nothing comes after someone who lost nothing" {
  expect table_after([short_game([Link { from: ann, to: cy }])])
    == ["Ann 1 0 0% 0", "Cy 0 0 – 0", "Bo 0 0 – 1"]
}

test "the exact share decides the order where the percentages are the same" {
  (from_ann, from_bo) = (Link { from: ann, to: cy }, Link { from: bo, to: cy })
  var bo_loses = short_game([from_bo])
  bo_loses.deal = Deal { ..bo_loses.deal, broken: [from_bo] }
  ann_loses = short_game([Link { from: ann, to: bo }, from_bo])
  finished = [ann_loses, bo_loses] + List.filled(13, short_game([from_ann, from_bo]))
  expect table_after(finished) == ["Ann 14 1 7% 0", "Bo 15 1 7% 15", "Cy 0 0 – 0"]
}

test "halves are rounded up" {
  expect [(1, 8), (3, 8), (1, 3), (1, 200), (1, 201), (599, 600)].map(
    ((part, whole)) => percentage(part, whole)
  ) == [13, 38, 33, 1, 0, 100]
}

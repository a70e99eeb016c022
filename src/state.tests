// These tests break each rule in `State.rules` on purpose. The mutations never do, so nothing else
// would notice if a rule were weakened or removed.
import ../share/basics { Choice, Note }
import ./cluster { HostRequest, Member }
import ./deal { Deal }
import ./samples { sample_game, sample_members }

fn person(id: Str) -> Member { Member { name: id, user_id: id } }
fn bot() -> Member { Member { name: "Raft", user_id: none } }

// Ann hosts Bo and a bot.
fn lunch() -> Cluster {
  Cluster {
    name: "Lunch",
    code: "CODE",
    host_id: "ann",
    members: [person("ann"), person("bo"), bot()],
  }
}

fn state_with_lunch() -> State {
  var db = State {}
  db.clusters.insert("lunch", lunch())
  db
}

// Returns the name of the rule that stops `user_id` from making this edit, if one does.
fn broken_rule(before: State, user_id: Str, make_edit: fn(edit State)) -> Text? {
  var after = copy before, tx = saved_state.fake_tx(user_id, Moment.epoch())
  make_edit(edit after)
  saved_state.run_rules(before, after, edit tx)
  tx.broken_rule.map(rule => "{rule.text()}")
}

fn may_save_cluster(user_id: Str, changed: Cluster) -> Bool {
  broken_rule(state_with_lunch(), user_id, db => db.clusters.put("lunch", changed)) is none
}

test "nobody sets someone else's name" {
  expect broken_rule(State {}, "ann", db => db.names.put("ann", "Ann")) is none
  expect broken_rule(State {}, "bo", db => db.names.put("ann", "Ann")) is not none
}

test "people join by themselves, and only the host adds a bot" {
  with_cy = Cluster { ..lunch(), members: lunch().members + [person("cy")] }
  expect may_save_cluster("cy", with_cy) and not may_save_cluster("ann", with_cy)

  with_bot = Cluster { ..lunch(), members: lunch().members + [Member { ..bot(), name: "Zab" }] }
  expect may_save_cluster("ann", with_bot) and not may_save_cluster("bo", with_bot)
}

test "only the host removes someone else" {
  without_bo = Cluster { ..lunch(), members: [person("ann"), bot()] }
  expect may_save_cluster(each("ann", "bo"), without_bo) and not may_save_cluster("cy", without_bo)
  expect not may_save_cluster("bo", Cluster { ..lunch(), members: [person("ann"), person("bo")] })
  expect broken_rule(state_with_lunch(), "bo", db => db.clusters.remove("lunch"))
    == "only the host removes someone else"
}

fn asked(saved: Cluster, asker_id: Str, time_left: Duration) -> Cluster {
  Cluster { ..saved, host_request: HostRequest { asker_id, deadline: Moment.epoch() + time_left } }
}

test "a cluster's creator is its host, until they leave or fail to answer" {
  rule = "a cluster's creator is its host, until they leave or fail to answer"
  expect not may_save_cluster(each("ann", "bo", ""), Cluster { ..lunch(), host_id: "bo" })
  founded = Cluster { ..lunch(), members: [person("bo")] }
  expect broken_rule(State {}, "bo", db => db.clusters.put("new", founded)) == rule

  (bo_hosts, cy_hosts) = (Cluster { ..trio(), host_id: "bo" }, Cluster { ..trio(), host_id: "cy" })
  expect rule_against_saving("", asked(trio(), "cy", 0s), cy_hosts) is none
  expect rule_against_saving("", asked(trio(), "cy", 1ms), cy_hosts) == rule
  expect rule_against_saving("ann", asked(trio(), "cy", 0s), each(trio(), bo_hosts)) == rule

  members = trio().members[1..]
  expect rule_against_saving("ann", trio(), Cluster { ..bo_hosts, members }) is none
  expect rule_against_saving("ann", trio(), Cluster { ..cy_hosts, members }) == rule
}

test "a player who has stayed asks to be host, one at a time, and waits five minutes" {
  rule = "a player who has stayed asks to be host, one at a time, and waits five minutes"
  (all, bo_asks) = (in_term(trio(), 1), asked(in_term(trio(), 1), "bo", 5m))
  expect rule_against_saving("bo", all, bo_asks) is none
  expect rule_against_saving(each("ann", "cy", ""), all, bo_asks) == rule
  expect rule_against_saving("bo", all, asked(all, "bo", each(299s, 301s))) == rule
  expect rule_against_saving("bo", asked(all, each("bo", "cy"), 1m), bo_asks) == rule

  bo_back = Cluster { ..all, stayer_ids: ["ann", "cy"] }
  di_late = Cluster { ..all, members: all.members + [person("di")], stayer_ids: none }
  for (user_id, was) in [("ann", all), ("bo", bo_back), ("di", di_late), ("bo", trio())] {
    expect rule_against_saving(user_id, was, asked(was, user_id, 5m)) == rule
  }
}

test "a request ends early just if the host answers, or the host or the asker goes" {
  rule = "a request ends early just if the host answers, or the host or the asker goes"
  open = asked(trio(), "cy", 1m)
  expect rule_against_saving("ann", open, trio()) is none
  expect rule_against_saving(each("bo", "cy", ""), open, trio()) == rule
  expect rule_against_saving("ann", open, Cluster { ..trio(), code: "OTHER" }) == rule

  ann_gone = Cluster { ..trio(), host_id: "bo", members: trio().members[1..] }
  expect rule_against_saving("ann", open, ann_gone) is none
  expect rule_against_saving("ann", open, asked(ann_gone, "cy", 1m)) == rule
  expect rule_against_saving("cy", open, Cluster { ..trio(), members: trio().members[..2] }) is none
}

test "only the host changes the code" {
  recoded = Cluster { ..lunch(), code: "OTHER" }
  expect may_save_cluster("ann", recoded) and not may_save_cluster(each("bo", "cy", ""), recoded)

  (due, granted) = (asked(lunch(), "bo", 0s), Cluster { ..recoded, host_id: "bo" })
  expect rule_against_saving("bo", due, granted) is none
  expect rule_against_saving("ann", due, granted) == "only the host changes the code"
}

test "a cluster's host is one of its members" {
  without_ann = Cluster { ..lunch(), members: [person("bo"), bot()] }
  expect may_save_cluster("ann", Cluster { ..without_ann, host_id: "bo" })
  expect not may_save_cluster("ann", Cluster { ..without_ann, host_id: each("ann", "stranger") })
}

test "nobody is in a cluster twice" {
  members = lunch().members + [Member { ..person("bo"), name: each("bo", "Bob") }]
  expect not may_save_cluster("bo", Cluster { ..lunch(), members })
}

test "a cluster isn't deleted while someone else is in it" {
  expect broken_rule(state_with_lunch(), "ann", db => db.clusters.remove("lunch"))
    == "a cluster isn't deleted while someone else is in it"
}

test "nobody joins more than their share of clusters, but they keep any that they had" {
  (rule, count) = ("nobody joins more than their share of clusters", each(19, 20, 21))
  alone = Cluster { ..lunch(), host_id: "cy", members: [person("cy")], code: "NEW" }
  var before = state_with_lunch()
  for i in 0..count {
    before.clusters.insert("{i}", Cluster { ..alone, code: "{i}" })
  }

  with_cy = Cluster { ..lunch(), members: lunch().members + [person("cy")] }
  (id, one_more) = each(("new", copy alone), ("lunch", with_cy))
  broken = broken_rule(before, "cy", db => db.clusters.put(id, one_more))
  expect if count < 20 { broken is none } else { broken == rule }
  expect broken_rule(before, "cy", db => db.clusters.put("0", alone)) is none
}

fn in_term(saved: Cluster, term: Int) -> Cluster {
  Cluster { ..saved, latest_term: term, stayer_ids: saved.members.filter_map(it => it.user_id) }
}

test "no cluster plays more than its share of games" {
  expect may_save_cluster("ann", in_term(lunch(), 500))
  expect not may_save_cluster("ann", in_term(lunch(), 501))
}

// The cluster's first game seated Ann, Bo and Cy, and is over.
fn rule_against_saving(user_id: Str, was: Cluster, now: Cluster) -> Text? {
  var before = state_with(Game { ..sample_game(), status: :called_off })
  before.clusters.put("lunch", was)
  broken_rule(before, user_id, db => db.clusters.put("lunch", now))
}

test "a cluster knows who has stayed since its game began" {
  (rule, all) = ("a cluster knows who has stayed since its game began", in_term(trio(), 1))
  wrong: List<Text>? = each(none, some(["ann", "bo"]), some(["ann", "bo", "cy", "di"]))
  expect rule_against_saving("ann", each(trio(), all), Cluster { ..all, stayer_ids: wrong }) == rule

  cy_gone = Cluster { ..all, members: all.members[..2], stayer_ids: ["ann", "bo"] }
  expect rule_against_saving("cy", all, cy_gone) is none
  expect rule_against_saving("cy", all, Cluster { ..all, members: cy_gone.members }) == rule
  expect rule_against_saving("cy", cy_gone, Cluster { ..cy_gone, members: all.members }) is none
  expect rule_against_saving("cy", cy_gone, all) == rule
}

// ## Games

fn state_with(played: Game) -> State {
  var db = state_with_lunch()
  db.put_game("lunch", 1, played)
  db
}

fn rule_against(user_id: Str, was: Game, make_edit: fn(edit Game)) -> Text? {
  var now = copy was
  make_edit(edit now)
  broken_rule(state_with(was), user_id, db => db.put_game("lunch", 1, now))
}

fn anns_note() -> Note { Note { round: 1, from: 0, to: 1, text: "hi" } }
fn anns_choice() -> Choice { Choice { voter: 0, leader: 1 } }
fn after_anns_note() -> Game { Game { ..sample_game(), notes: [anns_note()] } }
fn at_the_vote() -> Game { Game { ..sample_game(), closed_rounds: 6 } }
fn after_anns_choice() -> Game { Game { ..at_the_vote(), choices: [anns_choice()] } }

// The sample game's players.
fn trio() -> Cluster { Cluster { ..lunch(), members: sample_members() } }

fn start(edit db: State, saved: Cluster, term: Int, new: Game) {
  db.clusters.put("lunch", in_term(saved, term))
  db.put_game("lunch", term, new)
}

fn may_start(new: Game, user_id: Str = "ann", saved: Cluster = trio()) -> Bool {
  var before = State {}
  before.clusters.insert("lunch", saved)
  broken_rule(before, user_id, db => start(edit db, saved, 1, new)) is none
}

test "only the host starts a game, and it lasts as long as its cluster" {
  expect may_start(sample_game()) and not may_start(sample_game(), user_id: "bo")
  expect not may_start(each(at_the_vote(), after_anns_note()))
  expect not may_start(Game { ..sample_game(), damage: :meltdown })
  expect broken_rule(state_with(sample_game()), "ann", db => db.games.remove(("lunch", 1)))
    is not none
}

test "a new game is its cluster's latest, and seats just its members" {
  [ann, bo, cy] = trio().members else never
  members: List<Member> = each([ann, bo, Member { ..cy, user_id: "di" }], [ann, cy, bo])
  expect not may_start(sample_game(), saved: Cluster { ..trio(), members })
  expect not may_start(sample_game(), saved: Cluster { ..trio(), members: [ann, bo, cy, bot()] })

  var before = State {}
  before.clusters.insert("lunch", trio())
  expect broken_rule(before, "ann", db => db.put_game("lunch", 1, sample_game()))
    == "a new game is its cluster's latest, and seats just its members"
}

test "a cluster plays one game at a time" {
  var before = State {}
  start(edit before, trio(), 1, sample_game())
  expect broken_rule(before, "ann", db => start(edit db, trio(), 2, sample_game()))
    == "a cluster plays one game at a time"
  before.put_game("lunch", 1, Game { ..sample_game(), status: :called_off })
  expect broken_rule(before, "ann", db => start(edit db, trio(), 2, sample_game())) is none
}

test "a deal, a setting, a move and a finished game never change" {
  rule = "a deal, a setting, a move and a finished game never change"
  mended = Deal { ..sample_game().deal, broken: [] }
  expect rule_against("ann", sample_game(), it => it.deal = mended) == rule
  expect rule_against("ann", sample_game(), it => it.damage = :meltdown) == rule
  expect rule_against("ann", sample_game(), it => it.pace = :brisk) == rule
  expect rule_against("ann", sample_game(), it => it.kind = :post_mortem) == rule
  expect rule_against("ann", sample_game(), it => it.started = it.started + 1s) == rule
  expect rule_against("ann", after_anns_note(), it => it.notes.clear()) == rule
  expect rule_against("ann", after_anns_choice(), it => it.choices.clear()) == rule
  over = Game { ..sample_game(), status: :called_off }
  expect rule_against("ann", over, it => it.status = :running) == rule
}

test "nobody moves for another person" {
  rule = "nobody moves for another person"
  expect rule_against("ann", sample_game(), it => it.notes.push(anns_note())) is none
  expect rule_against(each("bo", ""), sample_game(), it => it.notes.push(anns_note())) == rule
  expect rule_against("ann", at_the_vote(), it => it.choices.push(anns_choice())) is none
  expect rule_against("bo", at_the_vote(), it => it.choices.push(anns_choice())) == rule
}

test "a player has one note in each round, and then one choice" {
  rule = "a player has one note in each round, and then one choice"
  second_note = each(Note { ..anns_note(), to: 2 }, Note { ..anns_note(), round: 2 })
  expect rule_against("ann", after_anns_note(), it => it.notes.push(second_note)) == rule
  expect rule_against("ann", sample_game(), it => it.choices.push(anns_choice())) == rule
  second_choice = Choice { voter: 0, leader: 2 }
  expect rule_against("ann", after_anns_choice(), it => it.choices.push(second_choice)) == rule
}

test "no move is saved twice" {
  (rule, user_id) = ("no move is saved twice", each("ann", "bo"))
  expect rule_against(user_id, after_anns_note(), it => it.notes.push(anns_note())) == rule
  expect rule_against(user_id, after_anns_choice(), it => it.choices.push(anns_choice())) == rule
}

test "only a player is written to, or named as the leader" {
  rule = "only a player is written to, or named as the leader"
  (note, choice) = (Note { ..anns_note(), to: 3 }, Choice { voter: 0, leader: 3 })
  expect rule_against("ann", sample_game(), it => it.notes.push(note)) == rule
  expect rule_against("ann", at_the_vote(), it => it.choices.push(choice)) == rule
}

test "a mark is for a link to another player, in a Post-mortem" {
  rule = "a mark is for a link to another player, in a Post-mortem"
  (voting, report) =
    (Game { ..at_the_vote(), kind: :post_mortem }, Choice { ..anns_choice(), marked: [1, 2] })
  expect rule_against("ann", voting, it => it.choices.push(report)) is none
  expect rule_against("ann", at_the_vote(), it => it.choices.push(report)) == rule
  wrong = Choice { ..report, marked: [1, each(0, 3)] }
  expect rule_against("ann", voting, it => it.choices.push(wrong)) == rule
  expect rule_against(
    "ann",
    Game { ..voting, choices: [report] },
    it => it.choices[0].marked.clear(),
  ) == "a deal, a setting, a move and a finished game never change"
}

test "a turn waits for everyone, until its time is up" {
  rule = "a turn waits for everyone, until its time is up"
  expect rule_against("ann", after_anns_note(), it => it.close_turn(Moment.epoch())) == rule
  expect rule_against("ann", after_anns_choice(), it => it.close_turn(Moment.epoch())) == rule
  expect rule_against("ann", at_the_vote(), it => it.closed_rounds = 5) == rule

  now = Moment.epoch()
  expect rule_against("", Game { ..sample_game(), deadline: now + 1ms }, it => it.close_turn(now))
    == rule
  expect rule_against("", Game { ..sample_game(), deadline: now }, it => it.close_turn(now)) is none
}

test "a turn closes once every person has moved" {
  rule = "a turn closes once every person has moved"
  notes = [1, 2].map(from => Note { ..anns_note(), from, to: 0 })
  expect rule_against("ann", Game { ..sample_game(), notes }, it => it.notes.push(anns_note()))
    == rule
  choices = [1, 2].map(voter => Choice { voter, leader: 0 })
  expect rule_against(
    "ann",
    Game { ..at_the_vote(), choices },
    it => it.choices.push(anns_choice()),
  ) == rule
}

test "a game begins now, and its first round has just the time that the host chose" {
  now = Moment.epoch()
  expect may_start(Game { ..sample_game(), pace: :brisk, deadline: now + 45s })
  expect not may_start(Game { ..sample_game(), pace: :brisk })
  expect not may_start(Game { ..sample_game(), pace: each(:untimed, :steady), deadline: now + 45s })
  expect not may_start(Game { ..sample_game(), started: now - 1s })
}

test "each turn has just the time that the host chose" {
  (rule, now) = ("each turn has just the time that the host chose", Moment.epoch())
  expect rule_against("ann", sample_game(), it => it.deadline = now) == rule

  timed = Game { ..sample_game(), pace: :brisk, deadline: now + 10s }
  moved = each(some(now), some(now + 45s), none)
  expect rule_against("ann", timed, it => it.deadline = moved) == rule

  due = Game { ..timed, deadline: now }
  next = Game { ..due, closed_rounds: 1, deadline: now + 45s }
  expect rule_against("", due, it => it = next) is none
  wrong = each(some(now), some(now + 44s), some(now + 2m), none)
  expect rule_against("", due, it => it = Game { ..next, deadline: wrong }) == rule

  // The timer would keep coming back to a game that's over, if it still had a deadline.
  expect rule_against("ann", timed, it => it.status = :called_off) == rule
}

// Ann and Bo are playing, and Di joined too late. The change may take one person out of the
// cluster.
fn rule_against_ending(user_id: Str, leaver_id: Str?, status: game.Status) -> Text? {
  var before = state_with(sample_game()), saved = Cluster { ..lunch(), latest_term: 1 }
  saved.members.push(person("di"))
  before.clusters.put("lunch", saved)
  if leaver_id is some(id) { saved.members.retain(member => member != person(id)) }
  broken_rule(before, user_id, db => {
    db.clusters.put("lunch", saved)
    db.put_game("lunch", 1, Game { ..sample_game(), status })
  })
}

test "only the host, or a player who leaves, calls a game off" {
  rule = "only the host, or a player who leaves, calls a game off"
  expect rule_against_ending("ann", none, :called_off) is none
  expect rule_against_ending("bo", "bo", :called_off) is none
  expect rule_against_ending(each("bo", "di", "stranger", ""), none, :called_off) == rule
  expect rule_against_ending("di", "di", :called_off) == rule
}

test "a game ends when a person who is playing goes" {
  rule = "a game ends when a person who is playing goes"
  expect rule_against_ending(each("ann", "bo"), "bo", :running) == rule
  expect rule_against_ending("di", "di", :running) is none
}

test "a game belongs to the cluster that it's saved under" {
  misfiled = Private("dinner", sample_game())
  expect broken_rule(state_with(sample_game()), "ann", db => db.games.put(("lunch", 1), misfiled))
    == "a game belongs to the cluster that it's saved under"
}

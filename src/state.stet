// What the server saves, and the rules that it follows. Rows are held in memory, and each change is
// synced to a log on disk before the reply is sent.
import server/members
import server/private_rows { Private }
import server/saved_state
import server/store
import ./cluster { Cluster, max_clusters_each, max_terms }
import ./cluster_rules
import ./game { Game }
import ./game_rules

pub data ClusterIndexes {
  code: store.Index<Text>,
  member: store.Index<Text>,
  request_deadline: store.Due,
}

pub ClusterIndexes is store.Indexes<Text, Cluster> {
  fn add_keys(edit self, _id: Text, saved: Cluster) {
    claim every code: Text {
      @code.has(code) == ((old @code).has(code) or code == saved.code)
    }

    claim every id: Text {
      @member.has(id) == ((old @member).has(id) or saved.has_member(id))
    }

    @code.add_unique(saved.code)
    @request_deadline.add(saved.host_request?.deadline)
    for done, each_member in saved.members {
      invariant every id: Text {
        @member.has(id)
          == ((old @member).has(id) or any at in 0..done { saved.members[at].user_id == id })
      }

      if each_member.user_id is some(user_id) { @member.add(user_id) }
    }
  }
}

pub data GameIndexes { deadline: store.Due }

pub GameIndexes is store.Indexes<(Text, Int), Private<Game>> {
  fn add_keys(edit self, _key: (Text, Int), stored: Private<Game>) {
    @deadline.add(stored.read_for_index(@deadline).deadline)
  }
}

pub type State {
  pub names: store.Table<Text, Text> = store.Table(),  // by user id
  pub clusters: store.Table<Text, Cluster, store.InMemory, ClusterIndexes> = store.Table(),

  // By the cluster's id and the term. Each row's owner is its cluster.
  pub games: store.Table<(Text, Int), Private<Game>, store.InMemory, GameIndexes> = store.Table(),
}

pub State is store.Tables

pub fn State.add_game(edit self, cluster_id: Str, term: Int, take new: Game) {
  @games.insert((cluster_id, term), Private(cluster_id, new))
}

pub fn State.put_game(edit self, cluster_id: Str, term: Int, take played: Game) {
  claim identical(@saved_game(cluster_id, term), some(played))
  claim @games.differs_only_at(old @games, (cluster_id, term))
  claim identical(@clusters, old @clusters)

  @games.put((cluster_id, term), Private(cluster_id, played))
}

pub spec fn State.is_member(self, cluster_id: Str, user_id: Str) -> Bool {
  @clusters.row(cluster_id) is some(saved) and saved.has_member(user_id)
}

pub spec fn State.changes_only_cluster(self, before: State, cluster_id: Text) -> Bool {
  @clusters.differs_only_at(before.clusters, cluster_id) and identical(@games, before.games)
}

// Only a claim can look at a game this way. Code has to go through access.stet.
pub spec fn State.saved_game(self, cluster_id: Str, term: Int) -> Game? {
  stored = try @games.row((cluster_id, term))
  if stored.owner == cluster_id { opened(stored) } else { none }
}

pub const database = saved_state.Database<State>.new()

// Users sign in by name, and their session is in a cookie.
pub const store_options: saved_state.Options = saved_state.Options {
  members: members.Options { token_transport: :cookie },
}

pub State is saved_state.Stored {
  keeps_members = true

  // This runs after every change, whichever mutation, job or sign-up made it. If a rule is broken,
  // nothing is saved.
  fn rules(before: State, after: State, edit tx: saved_state.Tx) {
    // A new table won't compile until it's listed here, as a reminder to give it rules.
    State { names, clusters: _, games } = after

    only_own_name = names.all_changes(before.names, (member_id, _, _) => member_id == tx.user_id)
    tx.guard_rule("nobody sets someone else's name", only_own_name)

    // The groups' proofs only reach the routes while this function has a `proved require` itself.
    filed_under_owner = tx.keeps_rule(
      "a game belongs to the cluster that it's saved under",
      games.all_changes(before.games, ((id, _), _, now) => now is none or now?.owner == id),
    )
    proved require filed_under_owner

    check_members(before, after, edit tx)
    check_host(before, after, edit tx)
    check_limits(before, after, edit tx)
    check_starts(before, after, edit tx)
    check_moves(before, after, edit tx)
    check_turns(before, after, edit tx)
    check_call_offs(before, after, edit tx)
  }
}

// A proved rule takes two statements. `keeps_rule` checks it at every save, and `proved require`
// has it proved of every route and job. The prover needs that on the very next line, with a new
// name for each rule. A helper could hold both, but `stet review` would then miss a dropped rule.

// ## Who is in a cluster

fn check_members(before: State, after: State, edit tx: saved_state.Tx) {
  fair_joins = tx.keeps_rule(
    "people join by themselves, and only the host adds a bot",
    after.clusters.all_changes(before.clusters, (_, was, now) => {
      cluster_rules.people_join_by_themselves(was, now, tx.user_id, tx.now)
    }),
  )
  proved require fair_joins

  fair_removals = tx.keeps_rule(
    "only the host removes someone else",
    after.clusters.all_changes(before.clusters, (_, was, now) => {
      cluster_rules.only_host_removes_others(was, now, tx.user_id, tx.now)
    }),
  )
  proved require fair_removals

  nobody_twice = tx.keeps_rule(
    "nobody is in a cluster twice",
    after.clusters.all_changes(before.clusters, (_, was, now) => {
      cluster_rules.seats_nobody_twice(was, now)
    }),
  )
  proved require nobody_twice

  last_one_deletes = tx.keeps_rule(
    "a cluster isn't deleted while someone else is in it",
    after.clusters.all_changes(before.clusters, (_, was, now) => {
      cluster_rules.only_last_person_deletes(was, now, tx.user_id)
    }),
  )
  proved require last_one_deletes

  knows_stayers = tx.keeps_rule(
    "a cluster knows who has stayed since its game began",
    after.clusters.all_changes(before.clusters, (_, was, now) => {
      cluster_rules.tracks_who_has_stayed(was, now)
    }),
  )
  proved require knows_stayers
}

// ## Who is its host

fn check_host(before: State, after: State, edit tx: saved_state.Tx) {
  fair_host = tx.keeps_rule(
    "a cluster's creator is its host, until they leave or fail to answer",
    after.clusters.all_changes(before.clusters, (_, was, now) => {
      cluster_rules.host_changes_fairly(was, now, tx.user_id, tx.now)
    }),
  )
  proved require fair_host

  fair_requests = tx.keeps_rule(
    "a player who has stayed asks to be host, one at a time, and waits five minutes",
    after.clusters.all_changes(before.clusters, (id, was, now) => {
      cluster_rules.request_begins_fairly(was, now, tx.user_id, tx.now, saved => {
        latest_game(before, id, saved)
      })
    }),
  )
  proved require fair_requests

  fair_answers = tx.keeps_rule(
    "a request ends early just if the host answers, or the host or the asker goes",
    after.clusters.all_changes(before.clusters, (_, was, now) => {
      cluster_rules.request_ends_fairly(was, now, tx.user_id, tx.now)
    }),
  )
  proved require fair_answers

  host_sets_code = tx.keeps_rule(
    "only the host changes the code",
    after.clusters.all_changes(before.clusters, (_, was, now) => {
      cluster_rules.only_host_changes_code(was, now, tx.user_id, tx.now)
    }),
  )
  proved require host_sets_code

  host_is_member = tx.keeps_rule(
    "a cluster's host is one of its members",
    after.clusters.all_changes(before.clusters, (_, was, now) => {
      cluster_rules.keeps_a_host(was, now)
    }),
  )
  proved require host_is_member
}

// ## How much one account can save

fn check_limits(before: State, after: State, edit tx: saved_state.Tx) {
  few_clusters = tx.keeps_rule(
    "nobody joins more than their share of clusters",
    after.clusters.all_changes(before.clusters, (_, was, now) => {
      not cluster_rules.is_joining(was, now, tx.user_id)
        or after.clusters.count_by(it => it.member, tx.user_id) <= max_clusters_each
    }),
  )
  proved require few_clusters

  few_terms = tx.keeps_rule(
    "no cluster plays more than its share of games",
    after.clusters.all_new_values(
      before.clusters,
      saved => saved.latest_term,
      term => term <= max_terms,
    ),
  )
  proved require few_terms
}

// ## How a game begins

fn check_starts(before: State, after: State, edit tx: saved_state.Tx) {
  host_starts = tx.keeps_rule(
    "only the host starts a game, and it lasts as long as its cluster",
    after.games.all_changes(before.games, ((id, _), was, now) => {
      started = now else return not after.clusters.has(id)
      was is not none
        or (before.clusters.get(id) is some(earlier)
          and cluster_rules.host_at(earlier, tx.now) == tx.user_id
          and game_rules.is_fresh(opened(started), tx.now))
    }),
  )
  proved require host_starts

  seats_members = tx.keeps_rule(
    "a new game is its cluster's latest, and seats just its members",
    after.games.all_changes(before.games, ((id, term), was, now) => {
      (none, some(stored)) = (was, now) else return true
      (some(earlier), some(later)) =
        (before.clusters.get(id), after.clusters.get(id)) else return false
      game_rules.is_next_game_of(opened(stored), term, earlier, later)
    }),
  )
  proved require seats_members

  one_at_a_time = tx.keeps_rule(
    "a cluster plays one game at a time",
    after.clusters.all_changes(before.clusters, (id, was, now) => {
      (some(earlier), some(later)) = (was, now) else return true
      later.latest_term == earlier.latest_term
        or latest_game(after, id, earlier)?.status != :running
    }),
  )
  proved require one_at_a_time
}

// ## Moves

fn check_moves(before: State, after: State, edit tx: saved_state.Tx) {
  past_is_fixed = tx.keeps_rule(
    "a deal, a setting, a move and a finished game never change",
    all_game_edits(before, after, game_rules.keeps_its_past),
  )
  proved require past_is_fixed

  own_moves = tx.keeps_rule(
    "nobody moves for another person",
    all_game_edits(before, after, (was, now) => game_rules.moves_are_own(was, now, tx.user_id)),
  )
  proved require own_moves

  in_turn = tx.keeps_rule(
    "a player has one note in each round, and then one choice",
    all_game_edits(before, after, game_rules.moves_are_in_turn),
  )
  proved require in_turn

  saved_once = tx.keeps_rule(
    "no move is saved twice",
    all_game_edits(before, after, game_rules.repeats_no_move),
  )
  proved require saved_once

  names_players = tx.keeps_rule(
    "only a player is written to, or named as the leader",
    all_game_edits(before, after, game_rules.moves_name_players),
  )
  proved require names_players

  own_marks = tx.keeps_rule(
    "a mark is for a link to another player, in a Post-mortem",
    all_game_edits(before, after, game_rules.marks_are_own_links),
  )
  proved require own_marks
}

// ## When a turn closes

fn check_turns(before: State, after: State, edit tx: saved_state.Tx) {
  waits_for_all = tx.keeps_rule(
    "a turn waits for everyone, until its time is up",
    all_game_edits(before, after, (was, now) => {
      game_rules.turn_waits_for_everyone(was, now, tx.now)
    }),
  )
  proved require waits_for_all

  closes_when_ready = tx.keeps_rule(
    "a turn closes once every person has moved",
    all_game_edits(before, after, game_rules.turn_closes_when_ready),
  )
  proved require closes_when_ready

  keeps_pace = tx.keeps_rule(
    "each turn has just the time that the host chose",
    all_game_edits(before, after, (was, now) => game_rules.keeps_to_its_pace(was, now, tx.now)),
  )
  proved require keeps_pace
}

// ## How a game is called off

fn check_call_offs(before: State, after: State, edit tx: saved_state.Tx) {
  fair_call_offs = tx.keeps_rule(
    "only the host, or a player who leaves, calls a game off",
    after.games.all_changes(before.games, ((id, _), _, now) => {
      stored = now else return true
      if opened(stored).status != :called_off { return true }
      (some(earlier), some(later)) =
        (before.clusters.get(id), after.clusters.get(id)) else return false
      game_rules.may_call_off(opened(stored), earlier, later, tx.user_id, tx.now)
    }),
  )
  proved require fair_call_offs

  none_stranded = tx.keeps_rule(
    "a game ends when a person who is playing goes",
    after.clusters.all_changes(before.clusters, (id, was, now) => {
      (some(earlier), some(later)) = (was, now) else return true
      played = latest_game(after, id, earlier) else return true
      not game_rules.is_stranded(played, earlier, later)
    }),
  )
  proved require none_stranded
}

// ## What the rules share

fn all_game_edits(before: State, after: State, rule: fn(Game, Game) -> Bool) -> Bool {
  after.games.all_changes(before.games, (_, was, now) => {
    (some(earlier), some(later)) = (was, now) else return true
    rule(opened(earlier), opened(later))
  })
}

fn latest_game(db: State, cluster_id: Str, saved: Cluster) -> Game? {
  stored = try db.games.get((cluster_id, saved.latest_term))
  if stored.owner == cluster_id { opened(stored) } else { none }
}

fn opened(stored: Private<Game>) -> read Game {
  stored.read(private_rows.read_as(stored.owner)) else never
}

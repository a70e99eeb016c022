// What the server saves, and the rules that it follows. Rows are held in memory, and each change is
// synced to a log on disk before the reply is sent.
import server/members
import server/private_rows { Private }
import server/saved_state
import server/store
import ./cluster { Cluster, max_clusters_each, max_terms }
import ./cluster_rules
import ./game { Game }
import ./game_rules

pub data ClusterIndexes {
  code: store.Index<Text>,
  member: store.Index<Text>,
  request_deadline: store.Due,
}

pub ClusterIndexes is store.Indexes<Text, Cluster> {
  fn add_keys(edit self, _id: Text, saved: Cluster) {
    claim every code: Text {
      @code.has(code) == ((old @code).has(code) or code == saved.code)
    }

    claim every id: Text {
      @member.has(id) == ((old @member).has(id) or saved.has_member(id))
    }

    @code.add_unique(saved.code)
    @request_deadline.add(saved.host_request?.deadline)
    for done, each_member in saved.members {
      invariant every id: Text {
        @member.has(id)
          == ((old @member).has(id) or any at in 0..done { saved.members[at].user_id == id })
      }

      if each_member.user_id is some(user_id) { @member.add(user_id) }
    }
  }
}

pub data GameIndexes { deadline: store.Due }

pub GameIndexes is store.Indexes<(Text, Int), Private<Game>> {
  fn add_keys(edit self, _key: (Text, Int), stored: Private<Game>) {
    @deadline.add(stored.read_for_index(@deadline).deadline)
  }
}

pub type State {
  pub names: store.Table<Text, Text> = store.Table(),  // by user id
  pub clusters: store.Table<Text, Cluster, store.InMemory, ClusterIndexes> = store.Table(),

  // By the cluster's id and the term. Each row's owner is its cluster.
  pub games: store.Table<(Text, Int), Private<Game>, store.InMemory, GameIndexes> = store.Table(),
}

pub State is store.Tables

pub fn State.add_game(edit self, cluster_id: Str, term: Int, take new: Game) {
  @games.insert((cluster_id, term), Private(cluster_id, new))
}

pub fn State.put_game(edit self, cluster_id: Str, term: Int, take played: Game) {
  claim identical(@saved_game(cluster_id, term), some(played))
  claim @games.differs_only_at(old @games, (cluster_id, term))
  claim identical(@clusters, old @clusters)

  @games.put((cluster_id, term), Private(cluster_id, played))
}

pub spec fn State.is_member(self, cluster_id: Str, user_id: Str) -> Bool {
  @clusters.row(cluster_id) is some(saved) and saved.has_member(user_id)
}

pub spec fn State.changes_only_cluster(self, before: State, cluster_id: Text) -> Bool {
  @clusters.differs_only_at(before.clusters, cluster_id) and identical(@games, before.games)
}

// Only a claim can look at a game this way. Code has to go through access.stet.
pub spec fn State.saved_game(self, cluster_id: Str, term: Int) -> Game? {
  stored = try @games.row((cluster_id, term))
  if stored.owner == cluster_id { opened(stored) } else { none }
}

pub const database = saved_state.Database<State>.new()

// Users sign in by name, and their session is in a cookie.
pub const store_options: saved_state.Options = saved_state.Options {
  members: members.Options { token_transport: :cookie },
}

pub State is saved_state.Stored {
  keeps_members = true

  // This runs after every change, whichever mutation, job or sign-up made it. If a rule is broken,
  // nothing is saved.
  fn rules(before: State, after: State, edit tx: saved_state.Tx) {
    State { names, clusters, games } = after

    only_own_name = names.all_changes(before.names, (member_id, _, _) => member_id == tx.user_id)
    tx.guard_rule("nobody sets someone else's name", only_own_name)

    joins = clusters.all_changes(before.clusters, (_, was, now) => {
      cluster_rules.people_join_by_themselves(was, now, tx.user_id, tx.now)
    })

    kept_joins = tx.keeps_rule("people join by themselves, and only the host adds a bot", joins)
    proved require kept_joins

    removals = clusters.all_changes(before.clusters, (_, was, now) => {
      cluster_rules.only_host_removes_others(was, now, tx.user_id, tx.now)
    })

    kept_removals = tx.keeps_rule("only the host removes someone else", removals)
    proved require kept_removals

    hosts = clusters.all_changes(before.clusters, (_, was, now) => {
      cluster_rules.host_changes_fairly(was, now, tx.user_id, tx.now)
    })

    kept_hosts =
      tx.keeps_rule("a cluster's creator is its host, until they leave or fail to answer", hosts)
    proved require kept_hosts

    requests = clusters.all_changes(before.clusters, (id, was, now) => {
      cluster_rules.request_begins_fairly(was, now, tx.user_id, tx.now, saved => {
        latest_game(before, id, saved)
      })
    })

    kept_requests = tx.keeps_rule(
      "a player who has stayed asks to be host, one at a time, and waits five minutes",
      requests,
    )
    proved require kept_requests

    answers = clusters.all_changes(before.clusters, (_, was, now) => {
      cluster_rules.request_ends_fairly(was, now, tx.user_id, tx.now)
    })

    kept_answers = tx.keeps_rule(
      "a request ends early just if the host answers, or the host or the asker goes",
      answers,
    )
    proved require kept_answers

    codes = clusters.all_changes(before.clusters, (_, was, now) => {
      cluster_rules.only_host_changes_code(was, now, tx.user_id, tx.now)
    })

    kept_codes = tx.keeps_rule("only the host changes the code", codes)
    proved require kept_codes

    hosted = clusters.all_changes(before.clusters, (_, was, now) => {
      cluster_rules.keeps_a_host(was, now)
    })

    kept_hosted = tx.keeps_rule("a cluster's host is one of its members", hosted)
    proved require kept_hosted

    seated = clusters.all_changes(before.clusters, (_, was, now) => {
      cluster_rules.seats_nobody_twice(was, now)
    })

    kept_seated = tx.keeps_rule("nobody is in a cluster twice", seated)
    proved require kept_seated

    deletions = clusters.all_changes(before.clusters, (_, was, now) => {
      cluster_rules.only_last_person_deletes(was, now, tx.user_id)
    })

    kept_deletions = tx.keeps_rule("a cluster isn't deleted while someone else is in it", deletions)
    proved require kept_deletions

    stayers = clusters.all_changes(before.clusters, (_, was, now) => {
      cluster_rules.tracks_who_has_stayed(was, now)
    })

    kept_stayers = tx.keeps_rule("a cluster knows who has stayed since its game began", stayers)
    proved require kept_stayers

    few_clusters = clusters.all_changes(before.clusters, (_, was, now) => {
      not cluster_rules.is_joining(was, now, tx.user_id)
        or clusters.count_by(it => it.member, tx.user_id) <= max_clusters_each
    })

    kept_few_clusters =
      tx.keeps_rule("nobody joins more than their share of clusters", few_clusters)
    proved require kept_few_clusters

    few_terms = clusters.all_new_values(
      before.clusters,
      saved => saved.latest_term,
      term => term <= max_terms,
    )
    kept_few_terms = tx.keeps_rule("no cluster plays more than its share of games", few_terms)
    proved require kept_few_terms

    starts = games.all_changes(before.games, ((id, _), was, now) => {
      started = now else return not clusters.has(id)
      was is not none
        or (before.clusters.get(id) is some(earlier)
          and cluster_rules.host_at(earlier, tx.now) == tx.user_id
          and game_rules.is_fresh(opened(started), tx.now))
    })

    kept_starts =
      tx.keeps_rule("only the host starts a game, and it lasts as long as its cluster", starts)
    proved require kept_starts

    dealt = games.all_changes(before.games, ((id, term), was, now) => {
      (none, some(stored)) = (was, now) else return true
      (some(earlier), some(later)) = (before.clusters.get(id), clusters.get(id)) else return false
      game_rules.is_next_game_of(opened(stored), term, earlier, later)
    })

    kept_dealt =
      tx.keeps_rule("a new game is its cluster's latest, and seats just its members", dealt)
    proved require kept_dealt

    terms = clusters.all_changes(before.clusters, (id, was, now) => {
      (some(earlier), some(later)) = (was, now) else return true
      later.latest_term == earlier.latest_term
        or latest_game(after, id, earlier)?.status != :running
    })

    kept_terms = tx.keeps_rule("a cluster plays one game at a time", terms)
    proved require kept_terms

    past = all_game_edits(before, after, game_rules.keeps_its_past)
    kept_past = tx.keeps_rule("a deal, a setting, a move and a finished game never change", past)
    proved require kept_past

    own = all_game_edits(
      before,
      after,
      (was, now) => game_rules.moves_are_own(was, now, tx.user_id),
    )
    kept_own = tx.keeps_rule("nobody moves for another person", own)
    proved require kept_own

    in_turn = all_game_edits(before, after, game_rules.moves_are_in_turn)
    kept_in_turn =
      tx.keeps_rule("a player has one note in each round, and then one choice", in_turn)
    proved require kept_in_turn

    once = all_game_edits(before, after, game_rules.repeats_no_move)
    kept_once = tx.keeps_rule("no move is saved twice", once)
    proved require kept_once

    named = all_game_edits(before, after, game_rules.moves_name_players)
    kept_named = tx.keeps_rule("only a player is written to, or named as the leader", named)
    proved require kept_named

    marks = all_game_edits(before, after, game_rules.marks_are_own_links)
    kept_marks = tx.keeps_rule("a mark is for a link to another player, in a Post-mortem", marks)
    proved require kept_marks

    waits = all_game_edits(before, after, (was, now) => {
      game_rules.turn_waits_for_everyone(was, now, tx.now)
    })

    kept_waits = tx.keeps_rule("a turn waits for everyone, until its time is up", waits)
    proved require kept_waits

    closes = all_game_edits(before, after, game_rules.turn_closes_when_ready)
    kept_closes = tx.keeps_rule("a turn closes once every person has moved", closes)
    proved require kept_closes

    paced = all_game_edits(before, after, (was, now) => {
      game_rules.keeps_to_its_pace(was, now, tx.now)
    })

    kept_paced = tx.keeps_rule("each turn has just the time that the host chose", paced)
    proved require kept_paced

    call_offs = games.all_changes(before.games, ((id, _), _, now) => {
      stored = now else return true
      if opened(stored).status != :called_off { return true }
      (some(earlier), some(later)) = (before.clusters.get(id), clusters.get(id)) else return false
      game_rules.may_call_off(opened(stored), earlier, later, tx.user_id, tx.now)
    })

    kept_call_offs =
      tx.keeps_rule("only the host, or a player who leaves, calls a game off", call_offs)
    proved require kept_call_offs

    endings = clusters.all_changes(before.clusters, (id, was, now) => {
      (some(earlier), some(later)) = (was, now) else return true
      played = latest_game(after, id, earlier) else return true
      not game_rules.is_stranded(played, earlier, later)
    })

    kept_endings = tx.keeps_rule("a game ends when a person who is playing goes", endings)
    proved require kept_endings

    owners = games.all_changes(before.games, ((id, _), _, now) => now is none or now?.owner == id)
    kept_owners = tx.keeps_rule("a game belongs to the cluster that it's saved under", owners)
    proved require kept_owners
  }
}

fn all_game_edits(before: State, after: State, rule: fn(Game, Game) -> Bool) -> Bool {
  after.games.all_changes(before.games, (_, was, now) => {
    (some(earlier), some(later)) = (was, now) else return true
    rule(opened(earlier), opened(later))
  })
}

fn latest_game(db: State, cluster_id: Str, saved: Cluster) -> Game? {
  stored = try db.games.get((cluster_id, saved.latest_term))
  if stored.owner == cluster_id { opened(stored) } else { none }
}

fn opened(stored: Private<Game>) -> read Game {
  stored.read(private_rows.read_as(stored.owner)) else never
}

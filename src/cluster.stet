// A cluster is a group of friends who play together, game after game.
import calls
import ../share/basics { max_players }

// Together, these keep one account from filling the server.
pub const max_clusters_each = 20
pub const max_terms = 500

pub type ClusterName = Text
  where not it.is_blank() and it.char_count() <= 40, "Enter a name of up to 40 characters."

// A bot is a member who has no account. No two members have the same name.
pub data Member { name: Text, user_id: Text? }

pub fn Member.is_bot(self) -> Bool { @user_id is none }

// A person is known by their account, and a bot by its name.
pub fn Member.is_known_as(self, name: Str, user_id: Text?) -> Bool {
  @user_id == user_id and (not @is_bot() or @name == name)
}

// Someone has asked to be host, and will be at the deadline unless the host answers first.
pub data HostRequest { asker_id: Text, deadline: Moment }

// The members are in the order that they joined. `latest_term` is 0 until the first game.
pub data Cluster {
  name: ClusterName,
  code: Text,
  host_id: Text,
  members: List<Member>,
  latest_term: Int = 0,

  // The people who have been here ever since the latest game began. It's none if there's no game,
  // or if it was begun by a release that didn't keep track.
  stayer_ids: List<Text>? = none,
  host_request: HostRequest? = none,
}
  where members.size <= max_players
    and (host_request is none or members.any(member => member.user_id == host_request?.asker_id))

// Grants the request to be host, if its time is up.
pub fn Cluster.as_of(self, now: Moment) -> Cluster {
  request = @host_request else return self
  if now < request.deadline { return self }
  Cluster { ..self, host_id: request.asker_id, host_request: none }
}

pub fn Cluster.has_member(self, user_id: Str) -> Bool {
  claim result == any member in @members { member.user_id == user_id }

  @members.any(member => member.user_id == user_id)
}

pub fn Cluster.has_nobody_twice(self) -> Bool {
  every later in 0..@members.size {
    every earlier in 0..later {
      @members[later].is_bot() or @members[earlier].user_id != @members[later].user_id
    }
  }
}

pub fn Cluster.add(edit self, take member: Member) {
  if @members.size >= max_players {
    fail calls.invalid("This cluster is full. Its host can remove someone to make room.")
  }

  @members.push(member)
}

// If it's the host who goes, the person who has been here longest takes over. A request to be host
// ends if the host or the asker goes. Returns none if no person would be left.
pub fn Cluster.without(self, leaver: Member) -> Cluster? {
  claim if @has_nobody_twice() and result is some(smaller) { smaller.has_nobody_twice() }

  members = @members.filter(member => not leaver.is_known_as(member.name, member.user_id))
  longest_here = try members.first_where(member => not member.is_bot())?.user_id
  host_id = if leaver.user_id == @host_id { longest_here } else { @host_id }
  stayer_ids = @stayer_ids.map(ids => ids.filter(id => leaver.user_id != id))
  host_request = if @host_request is some(request)
      and leaver.user_id != request.asker_id
      and leaver.user_id != @host_id {
    @host_request
  } else {
    none
  }

  Cluster { ..self, host_id, members, stayer_ids, host_request }
}

// A cluster is a group of friends who play together, game after game.
import ../share/basics { max_players }

pub type ClusterName = Text
  where not it.is_blank() and it.char_count() <= 40, "Enter a name of up to 40 characters."

// A bot is a member who has no account. No two members have the same name.
pub data Member { name: Text, user_id: Text? }

// The members are in the order that they joined.
pub data Cluster { name: ClusterName, host_id: Text, members: List<Member> }
  where members.size <= max_players

pub fn Cluster.has_member(self, user_id: Str) -> Bool {
  @members.any(member => member.user_id == user_id)
}

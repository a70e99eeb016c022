// Who is in a cluster, and the ways to bring in more.
import browser { window }
import icons { Icon }
import widgets/dialog
import widgets/toasts
import ../../share/basics { max_players }
import ../../src/clusters { ListedMember, Lobby }
import ../../src/hosting

pub view Roster(id: Text, lobby: Lobby) {
  <div class="card stack">
    <h2>"Servers " <small class="muted">"{lobby.members.size} of {max_players}"</small></h2>
    <ul class="roster" tabindex="-1">
      for seat, member in lobby.members {
        <MemberRow
          id={id}
          seat={seat}
          member={member}
          may_remove={lobby.is_host and not member.is_me}
        />
      }
    </ul>
    if lobby.is_host and lobby.members.size < max_players {
      <button on.click={await Server.clusters.add_bot(id)}>
        <Icon name={icons.bot}/>"Add a bot"
      </button>
    }
    if not lobby.is_host and lobby.host_request is none {
      <button on.click={await Server.hosting.ask(id)}>"Ask to be host"</button>
    }
    <InviteCode id={id} code={lobby.code} may_change={lobby.is_host}/>
  </div>
}

view MemberRow(id: Text, seat: Int, member: ListedMember, may_remove: Bool) {
  action remove() {
    skip if running

    detail = "Any game that they're playing is called off."
    if await dialog.confirm(
      "Remove {member.name}?",
      detail: detail,
      accept: "Remove",
      is_destructive: true,
    ) {
      await Server.clusters.remove(id, member.name)
    }
  }

  <li class="seat-{seat}">
    <Icon name={if member.is_bot { icons.bot } else { icons.server }}/>
    <strong>{member.name}</strong>
    if member.is_me { <span class="badge">"you"</span> }
    if member.is_host { <span class="badge">"host"</span> }
    if may_remove {
      <button class="ghost icon small end" aria-label="Remove {member.name}" on.click={remove()}>
        <Icon name={icons.x}/>
      </button>
    }
  </li>
}

view InviteCode(id: Text, code: Text, may_change: Bool) {
  action copy_link() {
    skip if running

    link = "{window.location.origin}/join/{code}"
    if await Clipboard.write(link) {
      toasts.show("The link is copied. Send it to your friends.", kind: :success)
    } else {
      toasts.show("Send your friends this link: {link}", duration: 0s)
    }
  }

  <div class="row invite">
    <div>
      <p class="eyebrow">"Invite code"</p>
      <p class="invite-code">{code}</p>
    </div>
    <div class="row end">
      if may_change {
        <button
          on.click={
            await Server.clusters.new_code(id)
            toasts.show("The old code and its link no longer work.", kind: :success)
          }
        >
          "New code"
        </button>
      }
      <button on.click={copy_link()}><Icon name={icons.link}/>"Copy link"</button>
    </div>
  </div>
  <small class="muted">"Whoever joins can read this cluster's earlier replays."</small>
}

// Tells a cluster's members that someone has asked to be host, and lets the host answer.
import ../../src/clusters { Lobby }
import ../../src/hosting
import ./countdown { Countdown }

pub view RequestNotice(id: Text, lobby: Lobby) {
  if lobby.host_request is some(request) {
    <div class="alert warning host-request">
      <div class="row">
        <p role="alert">
          <strong><bdi>{request.asker}</bdi>" has asked to be host,"</strong>
          if lobby.is_host {
            " and takes over unless you answer."
          } else {
            " and takes over unless the host answers."
          }
        </p>
        <div class="row end">
          <Countdown deadline={request.deadline}/>
          if lobby.is_host {
            <button class="primary" on.click={await Server.hosting.answer(id)}>
              "I'm still here"
            </button>
          }
        </div>
      </div>
    </div>
  }
}

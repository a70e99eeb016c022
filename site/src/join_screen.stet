// Where an invitation's link leads. A visitor signs in first, and then comes back here.
import router
import ../../src/clusters
import ./layout { Shell }

view JoinScreen(code: Text) at "/join/{code}" in Shell {
  live invitation = await Server.clusters.invitation(code)

  <title>"Join {@invitation.name}"</title>
  <div class="card stack sign-in">
    <p class="eyebrow">"You're invited to"</p>
    <h1>{@invitation.name}</h1>
    <p class="muted">"Already here: {@invitation.members.join(", ")}"</p>
    <button
      class="primary"
      on.click={
        id = await Server.clusters.join(code)
        router.replace("/clusters/{id}")
      }
    >
      "Join this cluster"
    </button>
  </div>
}

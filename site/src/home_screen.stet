// The first screen lists the clusters that someone is in, and lets them start or join another.
import router
import ../../src/clusters { ClusterCard }
import ./layout { Field, Shell, Title }
import ./welcome { HowToPlay }

view HomeScreen() at "/" in Shell {
  live cards = await Server.clusters.mine()

  <Title usual="Who Is Leader Now" has_move={@cards.any(card => card.activity is :to_move)}/>
  <h1>"Your clusters"</h1>
  if @cards.is_empty() { <p class="empty">"You aren't in a cluster yet."</p> }
  <ul class="cluster-cards">
    for card in @cards { <li><Card card={card}/></li> }
  </ul>
  <div class="halves">
    <form class="card" on.submit={open_cluster(await Server.clusters.create(form))}>
      <h2>"Host a game"</h2>
      <Field
        label="Cluster name"
        name="name"
        placeholder="Friday night"
        required
        autocomplete="off"
      />
      <button class="primary">"Create a cluster"</button>
    </form>
    <form class="card" on.submit={open_cluster(await Server.clusters.join(form))}>
      <h2>"Join your friends"</h2>
      <Field
        label="Invite code"
        name="code"
        required
        autocomplete="off"
        autocapitalize="characters"
      />
      <button>"Join"</button>
    </form>
  </div>
  <HowToPlay/>
}

fn open_cluster(id: Str) { router.push("/clusters/{id}") }

view Card(card: ClusterCard) {
  <a class="card cluster-card" href="/clusters/{card.id}">
    <h2>{card.name}</h2>
    <p class="muted">{card.members.join(", ")}</p>
    match card.activity {
      :idle => <span class="badge">"Between games"</span>
      :to_move => <span class="badge primary">"Your move"</span>
      :waiting | :sitting_out => <span class="badge success">"Game under way"</span>
    }
  </a>
}

// The first screen lists the clusters that someone is in, and lets them start or join another.
import ../../src/clusters { ClusterCard }
import ./layout { Field, Shell }

view HomeScreen() at "/" in Shell {
  live cards = await Server.clusters.mine()

  <h1>"Your clusters"</h1>
  if @cards.is_empty() { <p class="empty">"You aren't in a cluster yet."</p> }
  <ul class="cluster-cards">
    for card in @cards { <li><Card card={card}/></li> }
  </ul>
  <form
    class="card"
    on.submit={
      _ = await Server.clusters.create(form)
      form.reset()
    }
  >
    <Field label="Cluster name" name="name" required autocomplete="off"/>
    <button class="primary">"Create a cluster"</button>
  </form>
}

view Card(card: ClusterCard) {
  <div class="card cluster-card">
    <h2>{card.name}</h2>
    <p class="muted">{card.members.join(", ")}</p>
  </div>
}

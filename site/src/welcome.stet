// What a visitor sees: what the game is, and the way in.
import router
import ../../share/basics { Link }
import ./network_map { NetworkMap, Node, Wire }
import ./sign_in { SignInForm }

pub view Welcome() {
  <main class="flow welcome">
    <div class="halves hero">
      <div class="stack">
        <h1>"Who Is Leader Now"</h1>
        <p class="lead">
          "You and your friends are servers, and you've all just crashed. You have six rounds to agree on a leader, by passing notes over links that may silently be dead."
        </p>
        if router.segments().first() == "join" {
          <p class="alert primary">
            "You've been invited to a game. Sign in or make an account to join it."
          </p>
        }
        <SignInForm/>
      </div>
      <SampleRound/>
    </div>
    <HowToPlay/>
  </main>
}

view SampleRound() {
  <div class="sample">
    <NetworkMap label="Five servers pass notes, and two of the notes vanish">
      for from, to in [2, 0, 3, 1, 0] key from {
        <Wire
          link={Link { from, to }}
          size={5}
          kind={if from is 0 | 4 { :vanished } else { :arrived }}
        />
      }
      for seat, name in ["You", "Mina", "Theo", "Jo", "Raft"] key seat {
        <Node
          seat={seat}
          size={5}
          name={name}
          number={if seat == 0 { "87" } else { "?" }}
          class.lit={seat == 0}
        />
      }
    </NetworkMap>
  </div>
}

pub view HowToPlay() {
  <ol class="how-to-play">
    <li>
      <h3>"Wake up"</h3>
      <p>
        "You get a freshness number from 1 to 99 that only you can see. A few one-way links are secretly broken, but there's always a way round."
      </p>
    </li>
    <li>
      <h3>"Pass notes"</h3>
      <p>
        "In each of six rounds, send one short note to one player. You aren't told whether it arrived. No talking!"
      </p>
    </li>
    <li>
      <h3>"Name a leader"</h3>
      <p>
        "You win together if you all name the same player. It's perfect if that player has the highest number."
      </p>
    </li>
    <li>
      <h3>"Watch the replay"</h3>
      <p>"See every note, and find out who spent the whole game shouting down a dead link."</p>
    </li>
  </ol>
  <div class="how-to-play kinds">
    <div>
      <h3>"Election"</h3>
      <p>
        "The host picks one of two games. An Election is just those four steps, and is the one to learn on."
      </p>
    </div>
    <div>
      <h3>"Post-mortem"</h3>
      <p>
        "Find the dead links too. Write “Ann>Bo” in a note to say that the link from Ann to Bo works. When you name a leader, also mark which of your own links you think are dead."
      </p>
      <p>
        "Win or lose, the group scores a point for each link that its sender gets right. A perfect election with every link right is a Full recovery."
      </p>
    </div>
  </div>
}

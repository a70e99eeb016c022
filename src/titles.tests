// What a tab's title says about whose move it is.
import test_tabs { BrowserTab, css }
import server/scenarios { becomes_true, wait }
import ../share/basics { Round, Seat }
import ./account { joined }
import ./clusters
import ./main { play }
import ./party { gathered, Party, started }

with scenarios, test_tabs

fn says_your_move(tab: BrowserTab) -> Bool { tab.title().starts_with("Your move") }

test "a tab in the background says in its title that it's the player's move" {
  play(() => {
    party = started()
    party.write(1, 0, 1, "hello")
    tab = party.tab_of(0)
    tab.hide()
    wait(1m)
    for from in [1, 2] { party.write(1, from, 0, "hello") }
    expect becomes_true(10s, () => says_your_move(tab))
  })
}

test "a hidden tab keeps up with a visible one, from the lobby to the verdict" {
  play(() => {
    var party = gathered()
    (visible, hidden) = (party.lobby_tab_of(1), party.lobby_tab_of(2))
    hidden.hide()
    for step in 0..=7 {
      match step {
        0 => party.restart()
        7 => party.vote([0, 0, 0])
        else => party.play_rounds(first: step, last: step)
      }

      wait(10s)
      expect hidden.title() == visible.title()
      expect hidden.texts(css("h1")) == visible.texts(css("h1"))
      expect says_your_move(hidden) == (step < 7)
    }
  })
}

test "a tab that's left on a replay, the list or the lobby says when the next game wants a move" {
  play(() => {
    var party = started()
    party.play_rounds()
    party.vote([0, 0, 0])
    (id, bo) = (copy party.id, copy party.people[1])
    elsewhere = bo.open_tab("/clusters/{bo.send(Server.clusters.create("Lunch"))}")
    (replay, list) = (party.tab_of(1), bo.open_tab("/"))
    replay.hide()

    party.restart()
    expect becomes_true(5s, () => says_your_move(replay) and says_your_move(list))
    expect elsewhere.title() == "Lunch"
    expect replay.address() == "/clusters/{id}/terms/1" and replay.is_visible("Term 1")
    tabs = [copy replay, copy list, bo.open_tab("/clusters/{id}")]
    expect tabs.all(says_your_move)

    di = joined("Di")
    party.admit(di)
    latecomer = ["/", "/clusters/{id}", "/clusters/{id}/terms/1", "/clusters/{id}/terms/2"].map(
      address => di.open_tab(address)
    )
    expect not latecomer.any(says_your_move)

    party.write(1, 1, 0, "from my phone")
    expect becomes_true(5s, () => not tabs.any(says_your_move))
    for from in [0, 2] { party.write(1, from, 1, "hello") }
    expect becomes_true(5s, () => tabs.all(says_your_move))
    expect not latecomer.any(says_your_move)

    party.call_off()
    expect becomes_true(5s, () => not tabs.any(says_your_move))
    expect tabs.map(tab => tab.title())
      == ["Term 1 · Game night", "Who Is Leader Now", "Game night"]
  })
}

// ## Any screen, at any point in a game

type Player = Seat where it < 3
type Step = move(Player) | all_move | call_off | restart
type Steps = List<Step> where it.size <= 8

// `turn` is a round, or 7 for the vote. `awaited` is empty between games.
type Table { party: Party, turn: Int, awaited: List<Seat> }

fn Table.move(edit self, seat: Seat) {
  if not @awaited.has(seat) { return }
  match Round.of(@turn) {
    some(round) => @party.write(round, seat, (seat + 1) % 3, "hello")
    none => @party.name_leader(seat, 0)
  }

  @awaited.retain(other => other != seat)
  if @awaited.is_empty() and @turn < 7 { (@turn, @awaited) = (@turn + 1, [0, 1, 2]) }
}

fn Table.play(edit self, step: Step) {
  match step {
    :move(seat) => @move(seat)
    :all_move => for seat in copy @awaited { @move(seat) }
    :call_off => if not @awaited.is_empty() {
      @party.call_off()
      @awaited = []
    }
    :restart => if @awaited.is_empty() {
      @party.restart()
      (@turn, @awaited) = (1, [0, 1, 2])
    }
  }
}

test "the list and a cluster's screens say \"Your move\" just while there's one to make" (
  steps: Steps,
  is_hidden: Bool,
) {
  set_time_limit(2m)
  play(() => {
    first = started()
    (id, bo) = (first.id, first.people[1])
    var model = Table { party: first, turn: 1, awaited: [0, 1, 2] }
    for step in [Step.call_off, :restart] { model.play(step) }
    for _ in 0..5 { model.play(:all_move) }

    elsewhere = bo.open_tab("/clusters/{bo.send(Server.clusters.create("Lunch"))}")
    tabs = ["/", "/clusters/{id}", "/clusters/{id}/terms/1", "/clusters/{id}/terms/2"].map(
      address => bo.open_tab(address)
    )
    if is_hidden {
      for tab in tabs { tab.hide() }
    }

    for step in steps + [:all_move, :all_move, :restart] {
      model.play(step)
      wait(5s)
      for tab in tabs { expect says_your_move(tab) == model.awaited.has(1) }
      expect elsewhere.title() == "Lunch"
    }
  })
}

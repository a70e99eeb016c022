// The network as far as one player knows it. Clicking a server is a shortcut for choosing it in
// the form, which also works by keyboard.
import ../../share/basics { Freshness, Link, Seat }
import ../../share/knowledge { Perspective }
import ../../share/setup
import ./map_jump { BackToMove }
import ./network_map { NetworkMap, Node, Wire }

// `links` are those that the player has word of, in a Post-mortem.
pub view OwnMap(
  known: Perspective,
  numbers: List<Freshness?>,
  links: List<Link>,
  edit picked: Seat?,
) {
  live size = known.peers.size
  live hearsay = links.filter(link => not known.inbox.any(note => note.link() == link))

  // A crowded map can be thinned to one sender's hearsay.
  var sender: Seat? = none

  fn may_pick(seat: Seat) -> Bool {
    not known.has_moved() and (seat != known.seat or known.is_voting())
  }

  <div class="card stack own-map">
    <dl class="facts">
      <div class="seat-{known.seat}">
        <dt class="eyebrow">"Your freshness"</dt>
        <dd>"{known.freshness}"</dd>
      </div>
      <div>
        <dt class="eyebrow">"Dead links"</dt>
        <dd>"{known.break_count} of {setup.link_count(@size)}"</dd>
      </div>
    </dl>
    <div id="own-map" class="stack drawing" tabindex="-1">
      if not known.has_moved() { <BackToMove is_voting={known.is_voting()}/> }
      <NetworkMap label="What you know of the network">
        for link in @hearsay
            if @sender is none or @sender == link.from
            key "{link.from} {link.to}" {
          <Wire link={link} size={@size} kind={:hearsay}/>
        }
        for seat in 0..@size {
          if known.inbox.any(note => note.from == seat) {
            <Wire link={Link { from: seat, to: known.seat }} size={@size} kind={:working}/>
          }
          if known.outbox.any(note => note.to == seat)
              and not links.has(Link { from: known.seat, to: seat }) {
            <Wire link={Link { from: known.seat, to: seat }} size={@size} kind={:unknown}/>
          }
        }
        for seat, peer in known.peers key seat {
          <Node
            seat={seat}
            size={@size}
            name={peer.name}
            number={if numbers[seat] is some(number) { "{number}" } else { "?" }}
            class.lit={seat == known.seat}
            class.pickable={may_pick(seat)}
            class.picked={@picked == seat}
            on.click={if may_pick(seat) { @picked = seat }}
          />
        }
      </NetworkMap>
      <p class="legend">
        <span class="arrived">"Has reached you"</span>
        if known.kind is :post_mortem { <span class="hearsay">"Said to work"</span> }
        <span class="unknown">"Sent, fate unknown"</span>
        "Others' numbers are hearsay."
      </p>
      if not @hearsay.is_empty() {
        <label class="sender">
          "Show hearsay about links from"
          <select value={edit @sender}>
            <option value="">"Everyone"</option>
            for seat, peer in known.peers key seat { <option value="{seat}">{peer.name}</option> }
          </select>
        </label>
      }
    </div>
  </div>
}

// The drawing of a cluster: its servers in a circle, with arrows between them.
import ../../share/basics { Link, Seat }

const width = 440.0
const height = 420.0
const ring_radius = 148.0
const node_radius = 30.0
const half_turn = 3.141592653589793

data Point { x: F64, y: F64 }

// The first seat is at the top, and the rest follow clockwise.
fn position(seat: Seat, size: Size) -> Point {
  angle = 2.0 * half_turn * F64(seat) / F64(size)

  // With an odd number there's no server at the bottom, so this moves them down to look centered.
  drop = if size % 2 == 0 { 0.0 } else { ring_radius * (1.0 - (half_turn / F64(size)).cos()) / 2.0 }
  Point {
    x: width / 2.0 + ring_radius * angle.sin(),
    y: height / 2.0 + drop - ring_radius * angle.cos(),
  }
}

pub view NetworkMap(label: Str, children: view()) {
  <svg class="network-map" viewBox="0 0 {width} {height}" role="img" aria-label={label}>
    children()
  </svg>
}

// `number` is what's written in the circle.
pub view Node(seat: Seat, size: Size, name: Str, number: Str, has_crown: Bool = false, ...g) {
  live center = position(seat, size)

  // The name goes on the outside, away from the arrows.
  live name_x = (@center.x - width / 2.0) / 7.0
  live name_y = if @center.y.round() <= height / 2.0 {
    -node_radius - 12.0
  } else {
    node_radius + 23.0
  }

  <g
    role="presentation"
    class="node seat-{seat}"
    transform="translate({@center.x.round()} {@center.y.round()})"
    ...
  >
    <circle class="halo" r={node_radius + 6.0}/>
    <circle class="body" r={node_radius}/>
    <text class="name" x={@name_x.round()} y={@name_y}>"{name} "</text>
    <text class="freshness" y="7">{number}</text>
    if has_crown {
      <path class="crown" d="M14 -16 l-3 -18 l9 7 l6 -11 l6 11 l9 -7 l-3 18 z"/>
    }
  </g>
}

// - `working` and `broken` are what's known about a link, and `hearsay` is one that's said to work.
// - `unknown` is a note whose fate hasn't been revealed, and `arrived` and `vanished` are the
//   others.
pub type WireKind = working | broken | hearsay | unknown | arrived | vanished

// This is drawn along the x axis and then turned into place. It's set a little to one side, which
// leaves room for the link that runs the other way.
pub view Wire(link: Link, size: Size, kind: WireKind) {
  live from = position(link.from, size)
  live to = position(link.to, size)
  live degrees = (@to.y - @from.y).atan2(@to.x - @from.x) * 180.0 / half_turn
  live margin = node_radius + 7.0
  live length = ((@to.x - @from.x).hypot(@to.y - @from.y) - 2.0 * @margin).round()

  // Every link may be hearsay at once. So both ways share a line, and only the heads differ.
  live aside = if kind is :hearsay { 0 } else { 7 }
  live is_cut = kind is :broken | :vanished

  // A cut is short of the middle, where several wires may cross.
  live reach = if @is_cut { (@length * 0.4).round() } else { @length - 8.0 }

  <g
    class="wire {kind.name} seat-{link.from} from-{link.from} to-{link.to}"
    transform="translate({@from.x.round()} {@from.y.round()}) rotate({(@degrees * 10.0).round() / 10.0}) translate({@margin} {@aside})"
  >
    <line class="rest" x1={@reach} x2={@length - 8.0}/>
    <line x1={if kind is :hearsay { 8 }} x2={@reach}/>
    <path class="head" d="M{@length} 0 l-10 -5 v10 z"/>
    if @is_cut {
      <path class="cut" d="M{@reach} 0 m-5 -5 l10 10 m0 -10 l-10 10"/>
    }
    if kind is :arrived | :vanished {
      <rect
        class="packet"
        x="-7"
        y="-5"
        width="14"
        height="10"
        rx="2"
        style.translate="{@reach}px"
      />
    }
  </g>
}

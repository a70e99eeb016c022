// Draws players by name, each in the color of their seat. `names` has everyone's, by seat.
import ../../share/basics { Link, Seat }

// Without the bdi, two names that are written right to left would swap places.
pub view SeatName(seat: Seat, names: List<Text>) {
  <strong class="player-name seat-{seat}"><bdi>{names[seat]}</bdi></strong>
}

pub view Route(link: Link, names: List<Text>) {
  <SeatName seat={link.from} names={names}/>
  " → "
  <SeatName seat={link.to} names={names}/>
}

// What a report says, to follow the name of whoever made it.
pub view Marks(marked: List<Seat>, names: List<Text>) {
  if marked.is_empty() {
    "marked no link"
  } else {
    if marked.size == 1 { "marked the link to " } else { "marked the links to " }
    for i, seat in marked key seat {
      if i > 0 {
        if i == marked.size - 1 { " and " } else { ", " }
      }
      <SeatName seat={seat} names={names}/>
    }
  }
  " as dead"
}

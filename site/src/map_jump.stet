// On a phone the map comes after all of the notes, so these go between it and the player's move.
// They only scroll, so the form keeps what's in it.
import icons { Icon }

// This sits in its form's top corner.
pub view ToMap() {
  <button type="button" class="small jump to-map" on.click={jump_to("own-map")}>
    <Icon name={icons.arrow_down}/>"See the map"
  </button>
}

pub view BackToMove(is_voting: Bool) {
  <button type="button" class="jump" on.click={jump_to("own-move")}>
    <Icon name={icons.arrow_up}/>
    if is_voting { "Back to your vote" } else { "Back to your note" }
  </button>
}

// The focus goes along, for a keyboard or a screen reader.
fn jump_to(id: Str) {
  Window.scroll_into_view(id)
  Window.focus(id)
}

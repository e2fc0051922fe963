// The loop that's open in the editor.
import ./rules/loops { Loop, Slot }
import ./studio

var chosen: Slot? = none

// The first loop stands in if the one that was chosen has gone.
pub live part: Loop? =
  studio.song.loops.first_where(it => @chosen == it.slot) else studio.song.loops.first()

pub fn choose(slot: Slot) {
  studio.cancel_drag()
  @chosen = slot
  Window.scroll_into_view("editor")
}

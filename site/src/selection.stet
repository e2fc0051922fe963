// The loop that's open in the editor.
import ./rules/instruments { Instrument, Role }
import ./rules/loops { Loop, Slot }
import ./studio

var chosen: Slot? = none

// The first loop stands in if the one that was chosen has gone.
pub live part: Loop? =
  studio.song.loops.first_where(it => @chosen == it.slot) else studio.song.loops.first()

pub fn choose(slot: Slot) {
  studio.cancel_drag()
  @chosen = slot
  Window.scroll_into_view("editor")
}

pub fn add_loop(role: Role) {
  slot = studio.song.free_slot() else return
  instrument =
    Instrument.all.first_where(it => it.role == role) else panic("each role has an instrument")
  bars = if role == :drums { 1 } else { 4 }
  studio.change(song => song.put(Loop {
    slot,
    name: song.unused_name(role.label),
    instrument,
    bars,
  }))

  choose(slot)
}

pub fn add_variation(original: Loop) {
  slot = studio.song.free_slot() else return
  studio.change(song => song.add_variation(original, slot))
  choose(slot)
}

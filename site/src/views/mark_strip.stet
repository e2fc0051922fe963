// A loop's marks, which lie over its lane and are given there.
import icons { Icon }
import widgets/list_keys
import ../marking
import ../rules/loops { Loop, Slot }
import ../rules/marks { MarkKind }
import ../rules/story
import ../studio

// The week that Tab stops at, in every lane.
var last_cursor: Size = 0
live cursor = min(@last_cursor, studio.track.sections.size - 1)

pub view MarkStrip(part: Loop) {
  <div
    role="grid"
    aria-label="Marks on {part.name}. The arrows move, and Enter gives or clears one."
  >
    <div
      class="strip"
      role="row"
      on.pointerdown={marking.press(event, part.slot)}
      on.pointermove={marking.move(event)}
      on.pointerup={marking.lift(event)}
      on.pointercancel={marking.cancel(event)}
    >
      for week, section in studio.track.sections key week {
        <MarkCell slot={part.slot} week={week} bars={section.phrase.bars}/>
      }
    </div>
  </div>
}

view MarkCell(slot: Slot, week: Size, bars: Int) {
  live kind = studio.song.mark_at(slot, week)
  live reason = studio.rulings.get(week)?.reason_for(slot)
  live label = story.marking(studio.song, slot, week, @kind, @reason)

  <div
    id="mark-{slot}-{week}"
    class="mark-cell"
    class.pinned={@kind == :pinned}
    class.kept-out={@kind == :kept_out}
    class.set-aside={@reason is not none}
    style.flex-grow={bars}
    role="gridcell"
    tabindex={if week == @cursor { 0 } else { -1 }}
    aria-label={@label}
    data-tip={if @kind is none { none } else { some(@label) }}
    on.focus={@last_cursor = week}
    on.keydown={press_key(event, slot, week)}
  >
    if @kind is some(kind) { <MarkIcon kind={kind}/> }
    if @reason is not none { <Icon class="warns" name={icons.triangle_alert}/> }
  </div>
}

// As on the grid of notes, Space is left to play the song.
fn press_key(event: KeyEvent, slot: Slot, week: Size) {
  if event.key == "Enter" {
    if not event.repeat { marking.toggle(slot, week) }
  } else if list_keys.move_for(event.key, :row) is some(move) {
    next = list_keys.item_after(move, week, studio.track.sections.size, :stop, _ => true)
    Window.focus("mark-{slot}-{next else week}")
  } else {
    move = list_keys.move_for(event.key, :column) else return
    slots = studio.song.loops.map(part => part.slot)
    lane = list_keys.item_after(move, slots.find(slot), slots.size, :stop, _ => true)
    Window.focus("mark-{lane.map(it => slots[it]) else slot}-{week}")
  }

  event.prevent_default()
}

pub view MarkIcon(kind: MarkKind) {
  <Icon class="kind" name={if kind == :pinned { icons.pin } else { icons.ban }}/>
}

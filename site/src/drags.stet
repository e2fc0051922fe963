// What every drag has in common. The chart, the lanes and the grid each keep a Grip, and change the
// studio's draft of the song as its pointer moves. The scroll strip has one too, but no draft.
import ./studio

// The pointer that's down on something, and what its drag has to remember.
pub type Grip<T> { pointer: Int = 0, held: T? = none }

pub fn Grip.new() -> Grip<T> { Grip {} }

// Only a mouse's main button takes hold, or a finger or a pen.
pub fn Grip.take_hold(edit self, event: PointerEvent, take held: T) -> Bool {
  if event.button != 0 { return false }
  @pointer = event.id
  @held = held
  true
}

// It's none for any other pointer, such as a second finger.
pub fn Grip.held_by(self, event: PointerEvent) -> read T? {
  if @pointer == event.id and @held is some(held) { held } else { none }
}

pub fn Grip.update(edit self, take held: T) { @held = held }

// Lets go if this is the pointer that has hold, and returns what it held.
pub fn Grip.release(edit self, event: PointerEvent) -> T? {
  if @pointer == event.id { @held.take() } else { none }
}

// Takes hold and begins a draft, unless this grip is in the middle of one.
pub fn begin<T>(edit grip: Grip<T>, event: PointerEvent, take held: T) -> Bool {
  if grip.held is not none and studio.is_dragging { return false }
  if not grip.take_hold(event, held) { return false }
  studio.begin_drag()
  true
}

// Saves the draft, given what a grip released as a pointer lifted. It passes that on, unless the
// drag had already been called off, as Escape does.
pub fn finish<T>(take released: T?) -> T? {
  if released is none or not studio.is_dragging { return none }
  studio.end_drag()
  released
}

// Drops the draft, given what a grip released as the browser took a pointer over, say to scroll.
pub fn cancel<T>(released: T?) {
  if released is not none { studio.cancel_drag() }
}

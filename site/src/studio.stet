// The song that's being worked on, and its history.
import storage
import extra/undo as history
import widgets/toasts
import ./rules/arrangement { arrange }
import ./rules/kits { Kit }
import ./rules/ruling { Ruling }
import ./rules/song { Song }

live slot = storage.slot("song", Kit.synth_pop.song(), on.outside_change: forget_history())

var steps = history.History<Song>.new(max_steps: 200)

// The song as a drag that's still going on has left it. It's saved only when the drag ends.
var draft: Song? = none

pub live saved: Song = @slot.value
pub live song: Song = @draft else @saved
pub live track = arrange(@song)
pub live rulings = Ruling.all(@song)

pub live is_dragging = @draft is not none
pub live can_undo = @steps.can_undo()
pub live can_redo = @steps.can_redo()

// If another tab spoils the text, this one still has the song that it found, so nothing is lost.
// Either way, the slot copies that text to "song.unread" at the next save.
task report_unreadable {
  run while @slot.is_unreadable and @slot.found is none

  toasts.show(
    "Your saved song couldn't be read, so this is a different one.",
    kind: :warning,
    duration: 0s,
  )
}

// Makes a change, as one step for Undo. A drag goes on through it, since the press that begins a
// drag is often what makes a field hand in its text.
pub fn change(make_change: fn(edit Song)) {
  var changed = copy @saved
  make_change(edit changed)
  save(changed)
  drag(make_change)
}

// Puts another song in place of this one, which Undo can bring back.
pub fn open(next: Song) {
  save(next)
  @draft = none
}

fn save(next: Song) {
  if next == @saved { return }
  @steps.record(@saved)
  @slot.set(next)
}

pub fn begin_drag() { @draft = @song }

// This does nothing once the drag has been called off.
pub fn drag(make_change: fn(edit Song)) {
  if edit @draft is some(draft) { make_change(edit draft) }
}

pub fn end_drag() { open(@song) }

pub fn cancel_drag() { @draft = none }

// In the middle of a drag, the drag is what's undone.
pub fn undo() {
  if @is_dragging { return cancel_drag() }
  var earlier = copy @saved
  if @steps.undo(edit earlier) { @slot.set(earlier) }
}

pub fn redo() {
  if @is_dragging { return }
  var later = copy @saved
  if @steps.redo(edit later) { @slot.set(later) }
}

// Another tab has changed the song, and Undo mustn't erase its work.
fn forget_history() {
  @draft = none
  @steps.clear()
}

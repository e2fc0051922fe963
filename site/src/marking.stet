// Gives and clears marks. None of this starts the song.
import ./drags { Grip }
import ./rules/loops { Slot }
import ./rules/marks { MarkKind }
import ./studio
import ./transport

// The mark that a click gives.
pub var kind = MarkKind.pinned

// A drag along a lane. `last` is the week it's in.
data Stroke { slot: Slot, kind: MarkKind, is_giving: Bool, last: Size }

var grip = Grip<Stroke>()

pub fn choose(chosen: MarkKind) { @kind = chosen }

pub fn toggle(slot: Slot, week: Size) {
  is_giving = studio.song.mark_at(slot, week) != @kind
  studio.change(song => song.brush_mark(slot, week, @kind, is_giving))
}

pub fn keep_this_week() {
  week = transport.week
  mix = studio.track.sections[week].mix
  studio.change(song => song.keep_week(week, mix))
}

pub fn clear_all() { studio.change(song => song.marks = []) }

pub fn press(event: PointerEvent, slot: Slot) {
  week = week_under(event)
  is_giving = studio.song.mark_at(slot, week) != @kind
  stroke = Stroke { slot, kind: @kind, is_giving, last: week }

  // A finger may only be about to scroll, so it marks nothing until it moves along or lifts.
  if drags.begin(edit @grip, event, stroke) and not event.touch { brush(stroke, week) }
}

pub fn move(event: PointerEvent) {
  stroke = @grip.held_by(event) else return
  week = week_under(event)
  if week == stroke.last { return }
  brush(stroke, week)
  @grip.update(Stroke { ..stroke, last: week })
}

pub fn lift(event: PointerEvent) {
  stroke = @grip.held_by(event) else return
  brush(stroke, stroke.last)
  _ = drags.finish(@grip.release(event))
}

pub fn cancel(event: PointerEvent) { drags.cancel(@grip.release(event)) }

fn brush(stroke: Stroke, to: Size) {
  studio.drag(song => {
    for week in min(stroke.last, to)..=max(stroke.last, to) {
      song.brush_mark(stroke.slot, week, stroke.kind, stroke.is_giving)
    }
  })
}

fn week_under(event: PointerEvent) -> Size {
  bars = studio.song.bars
  (event.x / event.width * F64(bars)).to_int_clamped(0, bars - 1) / studio.song.phrase_bars
}

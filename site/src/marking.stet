// Gives and clears marks. None of this starts the song.
import ./rules/loops { Slot }
import ./rules/marks { MarkKind }
import ./studio
import ./transport

// The mark that a click gives.
pub var kind = MarkKind.pinned

// A drag along a lane. `pointer` tells its finger from any other, and `last` is the week it's in.
data Stroke { pointer: Int, slot: Slot, kind: MarkKind, is_giving: Bool, last: Size }

var stroke: Stroke? = none

pub fn choose(chosen: MarkKind) { @kind = chosen }

pub fn toggle(slot: Slot, week: Size) {
  is_giving = studio.song.mark_at(slot, week) != @kind
  studio.change(song => song.brush_mark(slot, week, @kind, is_giving))
}

pub fn keep_this_week() {
  week = transport.week
  mix = studio.track.sections[week].mix
  studio.change(song => song.keep_week(week, mix))
}

pub fn clear_all() { studio.change(song => song.marks = []) }

pub fn press(event: PointerEvent, slot: Slot) {
  if event.button != 0 or (@stroke is not none and studio.is_dragging) { return }
  week = week_under(event)
  is_giving = studio.song.mark_at(slot, week) != @kind
  held = Stroke { pointer: event.id, slot, kind: @kind, is_giving, last: week }
  @stroke = held
  studio.begin_drag()

  // A finger may only be about to scroll, so it marks nothing until it moves along or lifts.
  if not event.touch { brush(held, week) }
}

pub fn move(event: PointerEvent) {
  held = @stroke else return
  week = week_under(event)
  if held.pointer != event.id or week == held.last { return }
  brush(held, week)
  @stroke = Stroke { ..held, last: week }
}

pub fn lift(event: PointerEvent, is_kept: Bool) {
  held = @stroke else return
  if held.pointer != event.id { return }
  if is_kept {
    brush(held, held.last)
    studio.end_drag()
  } else {
    studio.cancel_drag()
  }

  @stroke = none
}

fn brush(held: Stroke, to: Size) {
  studio.drag(song => {
    for week in min(held.last, to)..=max(held.last, to) {
      song.brush_mark(held.slot, week, held.kind, held.is_giving)
    }
  })
}

fn week_under(event: PointerEvent) -> Size {
  bars = studio.song.bars
  (event.x / event.width * F64(bars)).to_int_clamped(0, bars - 1) / studio.song.phrase_bars
}

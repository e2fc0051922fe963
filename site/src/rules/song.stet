// All that someone enters: their loops, their curve, and the length of the track that they want.
import bytes { Bytes }
import json { Json }
import ./curve { Curve }
import ./harmony { Key }
import ./loops { Loop, Name, Slot, max_loops, max_name_bytes, steps_per_bar }
import ./marks { Mark, MarkKind, Marks, bars_per_block }
import ./mixes { Mix }
import ./swing { Swing }

pub const min_bars = 8

// Every bar has a point of the curve to itself.
pub const max_bars = curve.points

pub const min_tempo = 60
pub const max_tempo = 180

pub type SongBars = Int where min_bars <= it <= max_bars
pub type PhraseBars = Int where it == 4 or it == 8
pub type Tempo = Int where min_tempo <= it <= max_tempo

// - `rivals`: pairs of loops that must never play together.
// - `crowned`: the hook that waits for the peak, and always plays at it.
// - `ticked`: the other hooks that wait, since "Not before the peak" is ticked for them.
// - `marks`: where loops are pinned or kept out, even beyond the song's end.
pub data Song {
  title: Name,
  curve: Curve,
  bars: SongBars = 64,
  phrase_bars: PhraseBars = 4,
  tempo: Tempo = 120,
  home_key: Key = Key {},
  loops: List<Loop> = [],
  rivals: List<(Slot, Slot)> = [],
  crowned: Slot? = none,
  ticked: List<Slot> = [],
  marks: Marks = [],
  swing: Swing = :off,
} where have_own_slots(loops)

// Saved songs and links have an older name for the crown.
Song is Json, Bytes { crowned as "reserved" }

fn have_own_slots(parts: [Loop]) -> Bool {
  parts.all(part => parts.count(other => other.slot == part.slot) == 1)
}

pub fn Song.steps(self) -> Int { @bars * steps_per_bar }

pub fn Song.find(self, slot: Slot) -> read Loop? {
  for part in @loops {
    if part.slot == slot { return part }
  }

  none
}

pub fn Song.free_slot(self) -> Slot? {
  for slot in 0..max_loops {
    if @find(slot) is none { return slot }
  }

  none
}

// Adds a loop among those of its role, or replaces the one that has its slot.
pub fn Song.put(edit self, take part: Loop) {
  claim @loops.has(old part)
  claim @rivals == old @rivals and @crowned == old @crowned and @ticked == old @ticked
  claim @marks == old @marks

  // allow(slow-guard): A song has ten loops at most.
  if @loops.find_where(other => other.slot == part.slot) is some(index) {
    @loops[index] = part
  } else {
    place = @loops.count(other => Int(other.role()) <= Int(part.role()))
    @loops.insert(place, part)
  }
}

// Copies a loop into a free slot. The copy stands in for the original, so the two are rivals, and
// it's ticked if the original is crowned or ticked.
pub fn Song.add_variation(edit self, original: Loop, slot: Slot) {
  claim @ticked.has(slot) == (old @crowned == original.slot or (old @ticked).has(original.slot))
  claim every other: Slot {
    if other != slot { @ticked.has(other) == (old @ticked).has(other) }
  }

  claim @crowned == old @crowned and @marks == old @marks

  @set_ticked(slot, @crowned == original.slot or @ticked.has(original.slot))
  rivals = @loops.map(part => part.slot).filter(other => @are_rivals(original.slot, other))
  @put(Loop { ..original, slot, name: @unused_name(original.name) })
  @set_rivals(slot, original.slot, true)
  for rival in rivals { @set_rivals(slot, rival, true) }
}

// The name itself, or if a loop has that, one such as "Bass 2".
pub fn Song.unused_name(self, wanted: Str) -> Name {
  stem = wanted.first_bytes(max_name_bytes - " 99".size)
  var name: Text = stem, number = 1
  while @loops.any(part => part.name == name) {
    number += 1
    name = "{stem} {number}"
  }

  name
}

// Removes a loop and every mention of it, so that the next one in its slot inherits nothing.
pub fn Song.remove(edit self, slot: Slot) {
  claim @loops == (old @loops).filter(part => part.slot != slot)
  claim @crowned == if old @crowned == slot { none } else { old @crowned }
  claim every pair: (Slot, Slot) {
    @rivals.has(pair) == ((old @rivals).has(pair) and pair.0 != slot and pair.1 != slot)
  }

  claim every other: Slot {
    @ticked.has(other) == ((old @ticked).has(other) and other != slot)
  }

  claim @marks == (old @marks).filter(mark => mark.slot != slot)

  @loops.retain(part => part.slot != slot)
  @marks.retain(mark => mark.slot != slot)
  @set_ticked(slot, false)
  @rivals.retain(((one, other)) => one != slot and other != slot)

  // allow(slow-guard): A song has ten loops at most.
  if @crowned == slot { @crowned = none }
}

pub fn Song.are_rivals(self, one: Slot, other: Slot) -> Bool {
  @rivals.has((one, other)) or @rivals.has((other, one))
}

pub fn Song.set_rivals(edit self, one: Slot, other: Slot, are_rivals: Bool) {
  claim @are_rivals(one, other) == are_rivals
  claim every pair: (Slot, Slot) {
    if pair != (one, other) and pair != (other, one) {
      @rivals.has(pair) == (old @rivals).has(pair)
    }
  }

  claim @crowned == old @crowned and @ticked == old @ticked and @marks == old @marks

  @rivals.retain(pair => pair != (one, other) and pair != (other, one))
  if are_rivals { @rivals.push((one, other)) }
}

pub fn Song.set_ticked(edit self, slot: Slot, is_ticked: Bool) {
  claim every other: Slot {
    @ticked.has(other) == if other == slot { is_ticked } else { (old @ticked).has(other) }
  }

  claim identical(self, Song { ..old self, ticked: @ticked })

  @ticked.retain(other => other != slot)
  if is_ticked { @ticked.push(slot) }
}

// Moves the crown to a hook. If that was ticked, its tick goes to the hook that had the crown.
pub fn Song.crown(edit self, slot: Slot) {
  claim @crowned == slot and not @ticked.has(slot)
  claim every other: Slot {
    if other != slot {
      @ticked.has(other)
        == ((old @ticked).has(other) or (old @crowned == other and (old @ticked).has(slot)))
    }
  }

  claim @loops == old @loops and @rivals == old @rivals and @marks == old @marks

  if @ticked.has(slot) and @crowned is some(former) { @set_ticked(former, true) }
  @set_ticked(slot, false)

  // allow(slow-guard): A song has ten loops at most.
  @crowned = slot
}

// A ticked hook has to wait for the peak. So does the crowned one, and any loop with its tune.
pub fn Song.is_held_back(self, part: Loop) -> Bool {
  @ticked.has(part.slot) or @loops.any(hook => @crowned == hook.slot and part.has_tune_of(hook))
}

// The crowned hook, unless it has no notes to play.
pub fn Song.peak_hook(self) -> Slot? {
  slot = try @crowned
  if @loops.any(part => part.slot == slot and part.has_notes()) { slot } else { none }
}

// A week obeys the marks of its first four bars.
pub fn Song.first_block(self, week: Size) -> Int { week * @phrase_bars / bars_per_block }

pub fn Song.mark_at(self, slot: Slot, week: Size) -> MarkKind? {
  @marks.first_where(mark => mark.slot == slot and mark.block == @first_block(week))?.kind
}

// Gives a loop the newest mark in all the bars of a week, or clears them if `kind` is none.
pub fn Song.set_mark(edit self, slot: Slot, week: Size, kind: MarkKind?) {
  claim every mark: Mark {
    @marks.has(mark)
      == if mark.slot == slot and is_in_week(self, mark.block * 4, week) {
        kind == mark.kind
      } else {
        (old @marks).has(mark)
      }
  }

  // The other marks are all older than it, and keep their order.
  spec others =
    (old @marks).filter(mark => mark.slot != slot or not is_in_week(old self, mark.block * 4, week))
  claim others.size <= @marks.size and @marks[..others.size] == others
  claim identical(self, Song { ..old self, marks: @marks })

  (first, end) = (@first_block(week), min(@first_block(week + 1), @bars.ceil_div(bars_per_block)))
  var marks = @marks.filter(mark => mark.slot != slot or not (first <= mark.block < end))
  if kind is some(given) {
    for block in first..end { marks.push(Mark { slot, block, kind: given }) }
  }

  // allow(slow-guard): A song has 480 marks at most.
  @marks = marks
}

// What a click or a drag does to one week. One that clears leaves the other kind of mark alone.
pub fn Song.brush_mark(edit self, slot: Slot, week: Size, kind: MarkKind, is_giving: Bool) {
  if is_giving { return @set_mark(slot, week, kind) }
  if (@mark_at(slot, week) else kind) == kind { @set_mark(slot, week, none) }
}

// Pins the loops of a mix into a week, and keeps the others out of it.
pub fn Song.keep_week(edit self, week: Size, mix: Mix) {
  for slot in @loops.map(part => part.slot) {
    @set_mark(slot, week, if mix.has(slot) { :pinned } else { :kept_out })
  }
}

spec fn is_in_week(song: Song, bar: Int, week: Int) -> Bool {
  bar < song.bars and bar / song.phrase_bars == week
}

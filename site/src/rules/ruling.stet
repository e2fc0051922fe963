// Decides which of a week's marks are obeyed, and which are set aside because an older rule, or a
// newer pin, comes first.
import ./arrangement { has_to_wait, keeps_rivals_apart }
import ./loops { Slot }
import ./marks { Mark, MarkKind }
import ./mixes { Mix }
import ./phrases
import ./song { Song }

// Why a mark is set aside. Two of these name the rival that plays instead.
pub type Reason = no_notes | has_to_wait | is_crowned | crowned_rival(Slot) | newer_rival(Slot)

pub data SetAside { mark: Mark, reason: Reason }

// `pinned` and `kept_out` have only the marks that are obeyed.
pub data Ruling {
  pinned: Mix = Mix.silence(),
  kept_out: Mix = Mix.silence(),
  set_aside: List<SetAside> = [],
}

pub fn Ruling.allows(self, mix: Mix) -> Bool {
  mix.has_all_of(@pinned) and not mix.has_any_of(@kept_out)
}

pub fn Ruling.reason_for(self, slot: Slot) -> Reason? {
  @set_aside.first_where(it => it.mark.slot == slot)?.reason
}

// Each week's ruling.
pub fn Ruling.all(song: Song) -> List<Ruling> {
  List.filled_by(phrases.count(song), week => Ruling.of(song, week))
}

pub fn Ruling.of(song: Song, week: Size) -> Ruling {
  // Each of the week's marks is obeyed, unless it breaks an old rule or a newer pin outranks it.
  claim every index, mark in song.marks {
    if is_for(song, mark, week) {
      obeys(result, mark.slot, mark.kind)
        == not (breaks_old_rule(song, mark, week) or is_outranked(song, index, result))
    }
  }

  // Nothing else is obeyed.
  claim every slot: Slot {
    every kind: MarkKind {
      if obeys(result, slot, kind) { is_marked(song, slot, week, kind) }
    }
  }

  // The marks that are listed as set aside are just the rest.
  claim every mark: Mark {
    result.set_aside.any(it => it.mark == mark)
      == (song.marks.has(mark)
        and is_for(song, mark, week)
        and not obeys(result, mark.slot, mark.kind))
  }

  // So a pin on a loop that may play gives way only to a rival that will.
  claim every slot: Slot {
    if is_marked(song, slot, week, :pinned)
        and may_play(song, slot, week)
        and not result.pinned.has(slot) {
      any rival: Slot {
        song.are_rivals(rival, slot) and (result.pinned.has(rival) or is_due(song, rival, week))
      }
    }
  }

  // What's obeyed can all be done at once.
  claim can_be_obeyed(song, week, result)

  proof marks.are_in_own_cells(song.marks)
  block = song.first_block(week)
  var ruling = Ruling {}
  for at, mark in reverse song.marks {
    invariant every slot: Slot {
      every kind: MarkKind {
        if obeys(ruling, slot, kind) {
          any index, done in song.marks {
            index >= at and done.slot == slot and done.kind == kind and done.block == block
          }
        }
      }
    }

    invariant every index, done in song.marks {
      if index >= at and done.block == block {
        obeys(ruling, done.slot, done.kind)
          == not (breaks_old_rule(song, done, week) or is_outranked(song, index, ruling))
      }
    }

    invariant every it in ruling.set_aside {
      any index, done in song.marks {
        index >= at
          and done == it.mark
          and done.block == block
          and not obeys(ruling, done.slot, done.kind)
      }
    }

    invariant every index, done in song.marks {
      if index >= at and done.block == block {
        obeys(ruling, done.slot, done.kind) or ruling.set_aside.any(it => it.mark == done)
      }
    }

    invariant keeps_rivals_apart(song, ruling.pinned)

    if mark.block != block { continue }
    if reason_against(song, mark, week, ruling.pinned) is some(reason) {
      ruling.set_aside.push(SetAside { mark, reason })
    } else if mark.kind == :pinned {
      ruling.pinned = ruling.pinned.plus(mark.slot)
    } else {
      ruling.kept_out = ruling.kept_out.plus(mark.slot)
    }
  }

  ruling
}

// `honored` has the week's newer pins that are obeyed.
fn reason_against(song: Song, mark: Mark, week: Size, honored: Mix) -> Reason? {
  claim (result is not none)
    == (breaks_old_rule(song, mark, week)
      or (mark.kind == :pinned and any other in song.loops {
        honored.has(other.slot) and song.are_rivals(other.slot, mark.slot)
      }))

  place = mixes.place_of(week, phrases.peak(song))
  due = mixes.due_hook(song, place)
  if mark.kind == :kept_out {
    return if due == mark.slot { :is_crowned } else { none }
  }

  part = song.find(mark.slot) else return :no_notes
  if not mixes.is_free(song, part, place) {
    return if part.has_notes() { :has_to_wait } else { :no_notes }
  }

  if due is some(hook) and hook != mark.slot and song.are_rivals(hook, mark.slot) {
    return :crowned_rival(hook)
  }

  for other in song.loops {
    if honored.has(other.slot) and song.are_rivals(other.slot, mark.slot) {
      return :newer_rival(other.slot)
    }
  }

  none
}

// A week goes by the marks of its first four bars.
pub spec fn is_for(song: Song, mark: Mark, week: Int) -> Bool {
  mark.block * 4 == week * song.phrase_bars
}

pub spec fn is_marked(song: Song, slot: Slot, week: Int, kind: MarkKind) -> Bool {
  any mark in song.marks {
    mark.slot == slot and mark.kind == kind and is_for(song, mark, week)
  }
}

spec fn obeys(ruling: Ruling, slot: Slot, kind: MarkKind) -> Bool {
  if kind == :pinned { ruling.pinned.has(slot) } else { ruling.kept_out.has(slot) }
}

// Whether a loop has notes, and doesn't have to wait beyond this week.
pub spec fn may_play(song: Song, slot: Slot, week: Int) -> Bool {
  opaque
  any part in song.loops {
    part.slot == slot
      and part.has_notes()
      and not (week < phrases.peak(song) and has_to_wait(song, part))
  }
}

// Whether this is the peak week, and the loop is the crowned hook and has notes.
pub spec fn is_due(song: Song, slot: Slot, week: Int) -> Bool {
  week == phrases.peak(song) and song.crowned == slot and may_play(song, slot, week)
}

spec fn rivals_the_due_hook(song: Song, slot: Slot, week: Int) -> Bool {
  any hook: Slot {
    is_due(song, hook, week) and hook != slot and song.are_rivals(hook, slot)
  }
}

spec fn breaks_old_rule(song: Song, mark: Mark, week: Int) -> Bool {
  match mark.kind {
    :pinned => not may_play(song, mark.slot, week) or rivals_the_due_hook(song, mark.slot, week)
    :kept_out => is_due(song, mark.slot, week)
  }
}

// Whether the mark at this index is a pin, and its block has a newer one on a rival that's obeyed.
spec fn is_outranked(song: Song, index: Int, ruling: Ruling) -> Bool {
  mark = song.marks[index]
  mark.kind == :pinned and any later, newer in song.marks {
    later > index
      and newer.block == mark.block
      and ruling.pinned.has(newer.slot)
      and song.are_rivals(newer.slot, mark.slot)
  }
}

pub spec fn can_be_obeyed(song: Song, week: Int, ruling: Ruling) -> Bool {
  keeps_rivals_apart(song, ruling.pinned) and every slot: Slot {
    (if ruling.kept_out.has(slot) { not is_due(song, slot, week) })
      and if ruling.pinned.has(slot) {
        may_play(song, slot, week)
          and not ruling.kept_out.has(slot)
          and not rivals_the_due_hook(song, slot, week)
      }
  }
}

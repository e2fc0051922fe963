// Decides which of a week's marks are obeyed, and which are set aside because an older rule, or a
// newer pin, comes first.
import ./loops { Slot }
import ./marks { Mark }
import ./mixes { Mix, Place }
import ./phrases
import ./song { Song }

// Why a mark is set aside. Two of these name the rival that plays instead.
pub type Reason = no_notes | has_to_wait | is_crowned | crowned_rival(Slot) | newer_rival(Slot)

pub data SetAside { mark: Mark, reason: Reason }

// `pinned` and `kept_out` have only the marks that are obeyed.
pub data Ruling {
  pinned: Mix = Mix.silence(),
  kept_out: Mix = Mix.silence(),
  set_aside: List<SetAside> = [],
}

pub fn Ruling.allows(self, mix: Mix) -> Bool {
  mix.has_all_of(@pinned) and not mix.has_any_of(@kept_out)
}

pub fn Ruling.reason_for(self, slot: Slot) -> Reason? {
  @set_aside.first_where(it => it.mark.slot == slot)?.reason
}

// Each week's ruling.
pub fn Ruling.all(song: Song) -> List<Ruling> {
  peak = phrases.peak(song)
  List.filled_by(phrases.count(song), week => Ruling.of(song, week, mixes.place_of(week, peak)))
}

fn Ruling.of(song: Song, week: Size, place: Place) -> Ruling {
  block = song.first_block(week)
  var ruling = Ruling {}
  for mark in reverse song.marks {
    if mark.block != block { continue }
    if reason_against(song, mark, place, ruling.pinned) is some(reason) {
      ruling.set_aside.push(SetAside { mark, reason })
    } else if mark.kind == :pinned {
      ruling.pinned = ruling.pinned.plus(mark.slot)
    } else {
      ruling.kept_out = ruling.kept_out.plus(mark.slot)
    }
  }

  ruling
}

// `honored` has the week's newer pins that are obeyed.
fn reason_against(song: Song, mark: Mark, place: Place, honored: Mix) -> Reason? {
  due = if place == :peak { song.peak_hook() } else { none }
  if mark.kind == :kept_out {
    return if due == mark.slot { :is_crowned } else { none }
  }

  part = song.find(mark.slot) else return :no_notes
  if not part.has_notes() { return :no_notes }
  if place == :before_peak and song.is_held_back(part) { return :has_to_wait }
  if due is some(hook) and hook != mark.slot and song.are_rivals(hook, mark.slot) {
    return :crowned_rival(hook)
  }

  for other in song.loops {
    if honored.has(other.slot) and song.are_rivals(other.slot, mark.slot) {
      return :newer_rival(other.slot)
    }
  }

  none
}

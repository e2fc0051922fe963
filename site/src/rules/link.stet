// Packs a whole song into text that fits in a link, so that sharing needs no server.
import bytes
import codec
import ./loops { Loop, max_loops }
import ./song { Song }

pub fn pack(song: Song) -> Text { codec.base64_url(bytes.encode(song)) }

// Anyone can write a link, so this refuses a song that the page itself couldn't have made.
pub fn unpack(packed: Str) -> Song? {
  // No list in it is longer than ten loops can need. They make 45 pairs, and a grid has 960 cells.
  claim if result is some(found) {
    found.rivals.size <= 45 and every part in found.loops { part.notes.size <= 960 }
  }

  // Each tick has a box that can clear it, so none is left for a later loop to inherit.
  claim if result is some(found) {
    found.ticked.size <= 10 and every slot in found.ticked {
      found.crowned != slot
        and any part in found.loops { part.slot == slot and part.role() == :hook }
    }
  }

  // Nor is any mark.
  claim if result is some(found) {
    found.marks.size <= 480 and every mark in found.marks {
      any part in found.loops { part.slot == mark.slot }
    }
  }

  song = try bytes.try_decode<Song>(try codec.from_base64_exact(packed, codec.base64_url_safe))
  if song.rivals.size > max_loops * (max_loops - 1) / 2 { return none }
  if song.ticked.size > max_loops { return none }
  if song.loops.all(has_tidy_notes) and names_only_its_own_loops(song) { song } else { none }
}

fn has_tidy_notes(part: Loop) -> Bool {
  part.notes.size <= part.role().rows * part.steps()
    and part.notes.all(note => part.notes.count(other => other.overlaps(note)) == 1)
}

fn names_only_its_own_loops(song: Song) -> Bool {
  if song.crowned is some(slot) and song.find(slot)?.role() != :hook { return false }
  if song.ticked.any(slot => song.crowned == slot or song.find(slot)?.role() != :hook) {
    return false
  }

  if song.marks.any(mark => song.find(mark.slot) is none) { return false }
  song.rivals.all(
    ((one, other)) => one != other and song.find(one) is not none and song.find(other) is not none
  )
}

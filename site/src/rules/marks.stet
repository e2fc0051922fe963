// A mark overrules the arranger, for one loop and a few bars.
import bytes { Bytes }
import json { Json }
import ./curve
import ./loops { Slot, max_loops }

// Marks belong to blocks of four bars and not to weeks, so they stay put when the phrase changes.
pub const bars_per_block = 4
const max_blocks = curve.points / bars_per_block
pub type Block = Int where 0 <= it < max_blocks

pub type MarkKind = pinned | kept_out
MarkKind is Json, Bytes

pub data Mark is Json, Bytes { slot: Slot, block: Block, kind: MarkKind }

// The oldest comes first. A loop has at most one in each block.
pub type Marks = List<Mark> where it.size <= max_loops * max_blocks and have_own_cells(it)

fn have_own_cells(marks: [Mark]) -> Bool {
  marks.all(
    mark => marks.count(other => other.slot == mark.slot and other.block == mark.block) == 1
  )
}

pub proof fn are_in_own_cells(marks: Marks) {
  claim every later, mark in marks {
    every earlier in 0..later {
      marks[earlier].slot != mark.slot or marks[earlier].block != mark.block
    }
  }
}

// Works out what alignment each block has to keep when it moves.
import ./blocks { Block, Blocks }
import ./elf { Library, Section }
import ./hints { Hints, allows_lowering }
import ./layout { Need }
import ./spans { Address, Alignment, Span }

// Wherever a variable starts among these bytes, and whichever alignment it was compiled with, it
// still has that once they've moved by `shift`.
pub spec fn keeps_all_aligned(span: Span, shift: Int, section: Section) -> Bool {
  every address in span.start..span.end {
    every compiled: Alignment {
      if address % compiled == 0 and section.alignment % compiled == 0 { shift % compiled == 0 }
    }
  }
}

// Both are powers of two, so the larger is a multiple of the other.
fn alignment_of(block: Block, stated: Alignment?, is_lowered: Bool) -> Alignment {
  claim every address: Address {
    if address % result == 0 {
      (is_lowered or address % block.alignment == 0) and address % (stated else 1) == 0
    }
  }

  least = stated else 1
  if is_lowered { least } else { max(block.alignment, least) }
}

proof fn smaller_is_at_most_half(smaller: Alignment, larger: Alignment) {
  claim if smaller < larger { smaller <= larger / 2 }
}

// Returns the largest alignment that a variable among these bytes could have been compiled with.
fn alignment_within(span: Span, section: Section) -> Alignment {
  claim every address in span.start..span.end {
    every compiled: Alignment {
      if address % compiled == 0 and section.alignment % compiled == 0 { compiled <= result }
    }
  }

  var alignment = section.alignment
  while span.start.round_up(alignment) >= span.end {
    invariant every address in span.start..span.end {
      every compiled: Alignment {
        if address % compiled == 0 and section.alignment % compiled == 0 { compiled <= alignment }
      }
    }

    prove every address in span.start..span.end { address % alignment != 0 }
    prove every smaller: Alignment {
      if smaller < alignment { smaller <= alignment / 2 }
    } by {
      smaller_is_at_most_half(smaller, alignment)
    }

    alignment /= 2
  }

  alignment
}

// Bytes with no name may start anywhere, and have a more demanding variable further in. So they
// move by a multiple of its alignment.
fn need_of(block: Block, stated: Alignment?, is_lowered: Bool, section: Section) -> Need {
  claim result.size == block.span.size()
  claim every start: Address {
    if start % result.alignment == result.offset {
      start % alignment_of(block, stated, is_lowered) == 0
    }
  }

  claim every start: Address {
    if start % result.alignment == result.offset and block.is_unnamed() and stated is none {
      keeps_all_aligned(block.span, start - block.span.start, section)
    }
  }

  size = block.span.size()
  at_start = alignment_of(block, stated, is_lowered)
  if not block.is_unnamed() or stated is not none { return Need { size, alignment: at_start } }

  alignment = max(at_start, alignment_within(block.span, section))
  Need { size, alignment, offset: block.span.start % alignment }
}

// Returns what each block asks of its new place.
pub fn needs_of(blocks: Blocks, hints: Hints, library: Library) -> List<Need> {
  List.filled_by(blocks.all.size, at => {
    block = blocks.all[at]
    section = library.sections[block.section]
    need_of(block, hints.alignments.get(at), hints.lowers(at, block), section)
  })
}

// Returns the alignment of each block's first byte, which is what a plan prints.
pub fn alignments_of(blocks: Blocks, hints: Hints) -> List<Alignment> {
  claim result.size == blocks.all.size
  claim every at, block in blocks.all {
    had = if allows_lowering(hints, at, block) { 1 } else { block.alignment }
    result[at] == max(had, hints.alignments.get(at) else 1)
  }

  List.filled_by(blocks.all.size, at => {
    block = blocks.all[at]
    alignment_of(block, hints.alignments.get(at), hints.lowers(at, block))
  })
}

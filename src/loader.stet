// What the loader writes. A relocation has it write a word. A few have it write more, as when it
// copies all of a library's variable into a program, and those are the library's `wide_writes`.
//
// Comparing and clues both allow for each word, but differ on the later pages of a wide write:
//
//     the variable is          comparing skips it    its clue is `relocated`
//     in .bss                  yes                   yes
//     elsewhere, a constant    yes                   yes
//     elsewhere, unhinted      yes                   no, which is among README.md's limits
import ./blocks { Block }
import ./elf { Library }
import ./spans { Span }

pub spec fn is_written_by_loader(address: Int, library: Library) -> Bool {
  (any word in library.relocations { word <= address < word + library.word_size })
    or any span in library.wide_writes { span.start <= address < span.end }
}

// Gives the bytes from `start` to `end` their original values back, where they're in the piece.
fn undo(edit memory: [u8], original: [u8], piece: Span, start: Int, end: Int) {
  require memory.size == piece.size() and original.size == piece.size()
  claim every at in 0..memory.size {
    memory[at] == if start <= piece.start + at < end { original[at] } else { (old memory)[at] }
  }

  for address in max(start, piece.start)..min(end, piece.end) {
    memory[address - piece.start] = original[address - piece.start]
  }
}

pub fn undo_loader_writes(edit memory: [u8], original: [u8], piece: Span, library: Library) {
  require memory.size == piece.size() and original.size == piece.size()
  claim every at in 0..memory.size {
    memory[at]
      == if is_written_by_loader(piece.start + at, library) {
        original[at]
      } else {
        (old memory)[at]
      }
  }

  first = library.relocations.partition_point(word => word + library.word_size <= piece.start)
  end = library.relocations.partition_point(word => word < piece.end)
  for at in first..end {
    word = library.relocations[at]
    undo(edit memory, original, piece, word, word + library.word_size)
  }

  for span in library.wide_writes { undo(edit memory, original, piece, span.start, span.end) }
}

// Returns whether a suspect's part of its block has the loader to blame, as far as its clue goes.
pub fn is_relocated(part: Span, block: Block, is_constant: Bool, library: Library) -> Bool {
  // Only a program has a relocation in .bss, and it always stands for a copy of the whole variable.
  is_in_bss = library.sections[block.section].is_zero_filled
  if library.relocates(if is_in_bss { block.span } else { part }) { return true }

  // Without this clue a constant would be ruled out, though its hint only speaks for the library's
  // code. Any other variable is a suspect either way.
  is_constant and library.wide_writes.any(span => span.overlaps(part))
}

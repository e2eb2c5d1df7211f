// Finds the variables whose bytes in a process aren't the library's own. It only returns positions
// and counts, so no value from a process gets any further.
import ./blocks { Blocks }
import ./elf { Library }
import ./hints { Hints, first_label }
import ./spans { Address, PageSize, Span }
import ./suspects { CopiedPage }

// A block's bytes on one page, which is a row of what `pages` prints.
pub data Row { page: Address, block: Size }

// In how many processes each block and each row differs. Those that differ in none are left out.
pub data Differences { by_block: Map<Size, Int> = Map(), by_row: Map<Row, Int> = Map() }

// Takes all the rows that differ in one process, in any of its loads.
pub fn Differences.add_process(edit self, rows: Set<Row>) {
  var blocks = Set<Size>()
  for row in rows {
    @by_row.increment(row)
    if blocks.add(row.block) { @by_block.increment(row.block) }
  }
}

// Returns the blocks that differ and that the hints don't say change, in order of address.
pub fn Differences.missed_by(self, hints: Hints) -> List<Size> {
  @by_block.keys().filter(block => not hints.changing.has(block)).sorted()
}

// Returns those of them that a hint could name.
pub fn Differences.named_missed_by(self, hints: Hints, blocks: Blocks) -> List<Size> {
  @missed_by(hints).filter(block => first_label(blocks.all[block]) is not none)
}

// Returns the copied pages that nothing explains and on which nothing differs, in order of address.
pub fn Differences.unaccounted(self, pages: [CopiedPage]) -> List<Address> {
  differing = Set.of(@by_row.keys().map(row => row.page))
  unexplained = pages.filter(each => not each.is_explained()).map(each => each.page)
  unexplained.filter(page => not differing.has(page)).sorted()
}

// Gives the bytes from `start` to `end` their original values back, where they're in the piece.
fn undo(edit memory: [u8], original: [u8], piece: Span, start: Int, end: Int) {
  require memory.size == piece.size() and original.size == piece.size()

  for address in max(start, piece.start)..min(end, piece.end) {
    memory[address - piece.start] = original[address - piece.start]
  }
}

fn undo_loader_writes(edit memory: [u8], original: [u8], piece: Span, library: Library) {
  require memory.size == piece.size() and original.size == piece.size()

  first = library.relocations.partition_point(word => word + library.word_size <= piece.start)
  end = library.relocations.partition_point(word => word < piece.end)
  for at in first..end {
    word = library.relocations[at]
    undo(edit memory, original, piece, word, word + library.word_size)
  }

  for span in library.wide_writes { undo(edit memory, original, piece, span.start, span.end) }
}

// Compares a piece of the library's data. `memory` is a copy of a process's bytes there, and
// `original` has those that the file gives.
pub fn differing_rows(
  piece: Span,
  take memory: List<u8>,
  original: [u8],
  page_size: PageSize,
  blocks: Blocks,
  library: Library,
) -> Set<Row> {
  require memory.size == piece.size() and original.size == piece.size()

  undo_loader_writes(edit memory, original, piece, library)
  var rows = Set<Row>()
  for page in piece.first_page(page_size)..piece.last_page(page_size) + 1 {
    (first, end) = blocks.on_page(page, page_size)
    for block in first..end {
      span = blocks.all[block].span
      low = max(max(span.start, page * page_size), piece.start) - piece.start
      high = min(min(span.end, (page + 1) * page_size), piece.end) - piece.start
      if low < high and memory[low..high] != original[low..high] {
        _ = rows.add(Row { page, block })
      }
    }
  }

  rows
}

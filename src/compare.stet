// Finds the variables whose bytes in a process aren't the library's own. It only returns positions
// and counts, so no value from a process gets any further.
import ./blocks { Blocks }
import ./elf { Library }
import ./hints { Hints, first_label }
import ./loader { is_written_by_loader, undo_loader_writes }
import ./spans { Address, PageSize, Span }
import ./suspects { CopiedPage }

// A block's bytes on one page, which is a row of what `pages` prints.
pub data Row { page: Address, block: Size }

// In how many processes each block and each row differs. Those that differ in none are left out.
pub data Differences { by_block: Map<Size, Int> = Map(), by_row: Map<Row, Int> = Map() }

// Takes all the rows that differ in one process, in any of its loads.
pub fn Differences.add_process(edit self, rows: Set<Row>) {
  // The process counts once for each of its rows, and once for each block that has any of them.
  claim every row: Row {
    (@by_row.get(row) else 0) == ((old @by_row).get(row) else 0) + Int(rows.has(row))
  }

  claim every block: Size {
    (@by_block.get(block) else 0)
      == ((old @by_block).get(block) else 0) + Int(rows.any(row => row.block == block))
  }

  claim every block: Size {
    @by_block.has(block) == ((old @by_block).has(block) or rows.any(row => row.block == block))
  }

  add_one_for_each(edit @by_row, rows)
  add_one_for_each(edit @by_block, Set.of(rows.keys().map(row => row.block)))
}

fn add_one_for_each<K: Key + Plain>(edit counts: Map<K, Int>, keys: Set<K>) {
  for key in keys { counts.get_or_insert(key, 0) += 1 }
}

// Returns the blocks that differ and that the hints don't say change, in order of address.
pub fn Differences.missed_by(self, hints: Hints) -> List<Size> {
  claim every block: Size {
    result.has(block) == (@by_block.has(block) and hints.behaviors.get(block) != :changes)
  }

  claim result.is_sorted()

  @by_block.keys().filter(block => not hints.says(block, :changes)).sorted()
}

// Returns those of them that a hint could name.
pub fn Differences.named_missed_by(self, hints: Hints, blocks: Blocks) -> List<Size> {
  claim every at, block in blocks.all {
    result.has(at)
      == (@by_block.has(at)
        and hints.behaviors.get(at) != :changes
        and first_label(block) is not none)
  }

  @missed_by(hints).filter(block => first_label(blocks.all[block]) is not none)
}

// Returns the copied pages that nothing explains and on which nothing differs, in order of address.
pub fn Differences.unaccounted(self, pages: [CopiedPage]) -> List<Address> {
  differing = Set.of(@by_row.keys().map(row => row.page))
  unexplained = pages.filter(each => not each.is_explained()).map(each => each.page)
  unexplained.filter(page => not differing.has(page)).sorted()
}

// A byte that's the block's own and is on the page isn't as the file has it, and the loader didn't
// write that byte.
pub spec fn has_changed_byte(
  row: Row,
  piece: Span,
  memory: [u8],
  original: [u8],
  page_size: PageSize,
  blocks: Blocks,
  library: Library,
) -> Bool {
  block = blocks.all.get(row.block) else return false
  any at in 0..min(memory.size, original.size) {
    block.span.start <= piece.start + at < block.span.end
      and row.page * page_size <= piece.start + at < (row.page + 1) * page_size
      and memory[at] != original[at]
      and not is_written_by_loader(piece.start + at, library)
  }
}

spec fn has_unequal_byte(
  row: Row,
  piece: Span,
  memory: [u8],
  original: [u8],
  page_size: PageSize,
  blocks: Blocks,
) -> Bool {
  block = blocks.all.get(row.block) else return false
  any at in 0..min(memory.size, original.size) {
    block.span.start <= piece.start + at < block.span.end
      and row.page * page_size <= piece.start + at < (row.page + 1) * page_size
      and memory[at] != original[at]
  }
}

fn is_unequal(
  row: Row,
  piece: Span,
  memory: [u8],
  original: [u8],
  page_size: PageSize,
  blocks: Blocks,
) -> Bool {
  require memory.size == piece.size() and original.size == piece.size()
  claim result == has_unequal_byte(row, piece, memory, original, page_size, blocks)

  span = blocks.all[row.block].span
  start = max(max(span.start, row.page * page_size), piece.start) - piece.start
  end = min(min(span.end, (row.page + 1) * page_size), piece.end) - piece.start
  start < end and memory[start..end] != original[start..end]
}

// Compares a piece of the library's data. `memory` is a copy of a process's bytes there, and
// `original` has those that the file gives.
pub fn differing_rows(
  piece: Span,
  take memory: List<u8>,
  original: [u8],
  page_size: PageSize,
  blocks: Blocks,
  library: Library,
) -> Set<Row> {
  require memory.size == piece.size() and original.size == piece.size()
  claim every row: Row {
    result.has(row)
      == has_changed_byte(row, piece, old memory, original, page_size, blocks, library)
  }

  undo_loader_writes(edit memory, original, piece, library)
  var rows = Set<Row>()
  for page in piece.first_page(page_size)..piece.last_page(page_size) + 1 {
    invariant every row: Row {
      rows.has(row)
        == (row.page < page and has_unequal_byte(row, piece, memory, original, page_size, blocks))
    }

    (first, end) = blocks.on_page(page, page_size)
    for block in first..end {
      invariant every row: Row {
        rows.has(row)
          == ((row.page < page or row.page == page and row.block < block)
            and has_unequal_byte(row, piece, memory, original, page_size, blocks))
      }

      found = Row { page, block }
      if is_unequal(found, piece, memory, original, page_size, blocks) { _ = rows.add(found) }
    }
  }

  rows
}

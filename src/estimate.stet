// Estimates how many private copies a new layout would leave. Whatever may have been written is
// taken to be written again, in its new place, by the owners that copied its page.
import ./blocks { Blocks }
import ./elf { Library, Segment }
import ./spans { Address, PageSize, Span }
import ./suspects { CopiedPage }

// Returns the pages that the writes to this one would land on.
fn moved_writes(page: CopiedPage, places: [Span], blocks: Blocks, page_size: PageSize) -> Set<Int> {
  // There's nothing to move, so there's no reason to think that the copy would go away.
  if page.suspects.is_empty() { return Set.of([page.page]) }

  var targets = Set<Int>()
  for suspect in page.possible_writes(blocks) {
    shift = places[suspect.block].start - blocks.all[suspect.block].span.start
    _ = targets.add((suspect.part.start + shift) / page_size)
    _ = targets.add((suspect.part.end - 1 + shift) / page_size)
  }

  targets
}

// Returns the page that the loader would clear part of, where the segment's zeros would then begin.
fn moved_clearing(
  segment: Segment,
  places: [Span],
  blocks: Blocks,
  library: Library,
  page_size: PageSize,
) -> Int? {
  if not segment.is_writable or segment.file_end() == segment.span.end { return none }

  var file_end: Int = segment.span.start
  for at, block in blocks.all {
    if segment.span.covers(block.span) and not library.sections[block.section].is_zero_filled {
      file_end = max(file_end, places[at].end)
    }
  }

  if file_end % page_size == 0 { none } else { file_end / page_size }
}

// `places` has each block's new place, `pages` has every copy, and `unlocked` has each owner's that
// a layout may save. The others are taken to stay.
pub fn copies_after(
  places: [Span],
  unlocked: [List<Address>],
  pages: [CopiedPage],
  blocks: Blocks,
  library: Library,
  page_size: PageSize,
) -> Int {
  require places.size == blocks.all.size

  var targets = Map.of(pages, page => (page.page, moved_writes(page, places, blocks, page_size)))
  var new_for_all = Set<Int>()
  for segment in library.segments {
    cleared = moved_clearing(segment, places, blocks, library, page_size) else continue
    if segment.cleared_page(page_size) is not some(before) {
      _ = new_for_all.add(cleared)
    } else if edit targets.get(before) is some(moved) {
      _ = moved.add(cleared)
    }
  }

  staying = pages.sum(page => page.copies) - unlocked.sum(copied => copied.size)
  staying + unlocked.sum(copied => {
    if copied.is_empty() { return 0 }

    var after = copy new_for_all
    for page in copied {
      after.add_all(targets.get(page) else panic("`pages` has every copy"))
    }

    after.size
  })
}

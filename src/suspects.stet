// Matches copied pages to the blocks on them. The flags only say that something on a page was
// written, so a block is never more than a suspect, even if there's a clue against it.
import ./blocks { Blocks }
import ./elf { Library }
import ./hints { Hints }
import ./spans { Address, PageSize, Span }

pub table Clue | label: Str {
  hinted       | "changes"    // the developer says that it changes
  relocated    | "relocated"  // the loader writes an address into this part of it
  no_clue      | ""
}

pub data Suspect {
  block: Size,  // its position among the blocks
  part: Span,   // its bytes that are on the page
  clue: Clue,
}

pub data CopiedPage {
  page: Address,
  copies: Int,
  suspects: List<Suspect>,
  is_cleared_by_loader: Bool,
}

// Returns whether something is known to write to the page. If not, the hints may be missing a name.
pub fn CopiedPage.is_explained(self) -> Bool {
  @is_cleared_by_loader or @suspects.any(suspect => suspect.clue != :no_clue)
}

// Returns the suspects that can't be ruled out. No hint can speak for data that has no name, and on
// a page that nothing explains, the writer could be any of them.
pub fn CopiedPage.possible_writes(self, blocks: Blocks) -> List<Suspect> {
  if not @is_explained() { return @suspects }
  @suspects.filter(suspect => suspect.clue != :no_clue or blocks.all[suspect.block].is_unnamed())
}

fn clue_for(block: Size, part: Span, library: Library, hints: Hints) -> Clue {
  if hints.changing.has(block) { return :hinted }
  if library.relocates(part) { :relocated } else { :no_clue }
}

fn suspects_on(
  page: Address,
  page_size: PageSize,
  blocks: Blocks,
  library: Library,
  hints: Hints,
) -> List<Suspect> {
  // A block is a suspect if it has a byte on the page, and not otherwise.
  claim every at, block in blocks.all {
    result.any(suspect => suspect.block == at)
      == (block.span.start < (page + 1) * page_size and page * page_size < block.span.end)
  }

  (first, end) = blocks.on_page(page, page_size)
  List.filled_by(end - first, offset => {
    span = blocks.all[first + offset].span
    part = Span {
      start: max(span.start, page * page_size),
      end: min(span.end, (page + 1) * page_size),
    }

    Suspect { block: first + offset, part, clue: clue_for(first + offset, part, library, hints) }
  })
}

// Returns each page that any owner has copied, with the costliest first.
pub fn copied_pages(
  owners: [List<Address>],
  page_size: PageSize,
  blocks: Blocks,
  library: Library,
  hints: Hints,
) -> List<CopiedPage> {
  var copy_counts = Map<Address, Int>()
  for pages in owners {
    for page in pages { copy_counts.increment(page) }
  }

  var copied = copy_counts.map((page, copies) => CopiedPage {
    page,
    copies,
    suspects: suspects_on(page, page_size, blocks, library, hints),
    is_cleared_by_loader: library.segments.any(segment => segment.cleared_page(page_size) == page),
  })

  copied.sort_by(each => (-each.copies, each.page))
  copied
}

// Matches copied pages to the blocks on them. The flags only say that something on a page was
// written, so a block is never more than a suspect, even if there's a clue against it.
import ./blocks { Block, Blocks }
import ./elf { Library }
import ./hints { Behavior, Hints }
import ./loader
import ./spans { Address, PageSize, Span }

pub table Clue | label: Str {
  changes      | "changes"    // the developer says that it changes
  relocated    | "relocated"  // the loader writes to this part of it
  constant     | "constant"   // the developer says that it never changes
  no_clue      | ""
}

fn Clue.is_of_a_write(self) -> Bool { self is :changes | :relocated }

pub data Suspect {
  block: Size,  // its position among the blocks
  part: Span,   // its bytes that are on the page
  clue: Clue,
}

pub data CopiedPage {
  page: Address,
  copies: Int,
  suspects: List<Suspect>,
  is_cleared_by_loader: Bool,
}

pub spec fn has_known_writer(page: CopiedPage) -> Bool {
  page.is_cleared_by_loader
    or any suspect in page.suspects { suspect.clue is :changes | :relocated }
}

// Returns whether something is known to write to the page. If not, the hints may be missing a name.
pub fn CopiedPage.is_explained(self) -> Bool {
  claim result == has_known_writer(self)

  @is_cleared_by_loader or @suspects.any(suspect => suspect.clue.is_of_a_write())
}

// Returns whether the page was copied though the hints say that nothing on it is ever written.
pub fn CopiedPage.refutes_a_hint(self) -> Bool {
  not @is_explained()
    and not @suspects.is_empty()
    and @suspects.all(suspect => suspect.clue == :constant)
}

pub spec fn may_be_written(suspect: Suspect, page: CopiedPage, blocks: Blocks) -> Bool {
  if has_known_writer(page) {
    suspect.clue is :changes | :relocated
      or blocks.all.get(suspect.block) is some(block) and block.symbols.size == 0
  } else {
    suspect.clue != :constant or every other in page.suspects { other.clue == :constant }
  }
}

// Returns the suspects that can't be ruled out. No hint can speak for data that has no name, and on
// a page that nothing explains, the writer could be any of them that isn't a constant.
pub fn CopiedPage.possible_writes(self, blocks: Blocks) -> List<Suspect> {
  claim every suspect: Suspect {
    result.has(suspect) == (@suspects.has(suspect) and may_be_written(suspect, self, blocks))
  }

  // Whatever the hints say, a copy is never estimated away for want of anything to blame.
  claim @is_cleared_by_loader or @suspects.is_empty() or not result.is_empty()

  if @refutes_a_hint() { return @suspects }
  if not @is_explained() {
    return @suspects.filter(suspect => suspect.clue != :constant)
  }

  @suspects.filter(
    suspect => suspect.clue.is_of_a_write() or blocks.all[suspect.block].is_unnamed()
  )
}

pub spec fn touches(span: Span, page: Int, page_size: PageSize) -> Bool {
  span.start < (page + 1) * page_size and page * page_size < span.end
}

// The suspects are the blocks that touch the page, each once, and with just its bytes that are
// there.
pub spec fn are_suspects_of(
  suspects: [Suspect],
  page: Int,
  page_size: PageSize,
  blocks: Blocks,
) -> Bool {
  (every at, block in blocks.all {
    suspects.any(suspect => suspect.block == at) == touches(block.span, page, page_size)
  })
    and suspects.all_distinct(suspect => suspect.block)
    and every suspect in suspects {
      suspect.block < blocks.all.size
        and suspect.part.start == max(blocks.all[suspect.block].span.start, page * page_size)
        and suspect.part.end == min(blocks.all[suspect.block].span.end, (page + 1) * page_size)
    }
}

// A symbol is named on the page if it has a byte there, and not otherwise.
pub spec fn names_just_what_touches(
  page: CopiedPage,
  page_size: PageSize,
  blocks: Blocks,
  library: Library,
) -> Bool {
  (every suspect in page.suspects { suspect.block < blocks.all.size })
    and every symbol in library.symbols {
      touches(symbol.span, page.page, page_size) == any suspect in page.suspects {
        blocks.all[suspect.block].symbols_in(suspect.part).has(symbol)
      }
    }
}

// A symbol that touches the page is inside a block that does, and so in that block's part.
proof fn suspects_give_the_names(
  page: CopiedPage,
  page_size: PageSize,
  blocks: Blocks,
  library: Library,
) {
  require are_suspects_of(page.suspects, page.page, page_size, blocks),
    blocks.hold_all(library.symbols)
  claim names_just_what_touches(page, page_size, blocks, library)
}

// A clue is given just where a hint or a relocation backs it.
pub spec fn has_its_clue(suspect: Suspect, blocks: Blocks, library: Library, hints: Hints) -> Bool {
  block = blocks.all.get(suspect.block) else return false
  is_zeros = library.sections.get(block.section) is some(section) and section.is_zero_filled
  behavior = hints.behaviors.get(suspect.block)
  is_relocated = library.relocates(suspect.part)
    or is_zeros and library.relocates(block.span)
    or behavior == :constant and any span in library.wide_writes { span.overlaps(suspect.part) }
  (suspect.clue == :changes) == (behavior == :changes)
    and (suspect.clue == :constant) == (behavior == :constant and not is_relocated)
    and (suspect.clue == :no_clue) == (behavior is none and not is_relocated)
}

fn clue_for(behavior: Behavior?, part: Span, block: Block, library: Library) -> Clue {
  if behavior == :changes { return :changes }

  is_constant = behavior == :constant
  if loader.is_relocated(part, block, is_constant, library) { return :relocated }
  if is_constant { :constant } else { :no_clue }
}

fn suspects_on(
  page: Address,
  page_size: PageSize,
  blocks: Blocks,
  library: Library,
  hints: Hints,
) -> List<Suspect> {
  claim are_suspects_of(result, page, page_size, blocks)
  claim every suspect in result { has_its_clue(suspect, blocks, library, hints) }

  (first, end) = blocks.on_page(page, page_size)
  List.filled_by(end - first, offset => {
    at = first + offset
    block = blocks.all[at]
    part = Span {
      start: max(block.span.start, page * page_size),
      end: min(block.span.end, (page + 1) * page_size),
    }

    Suspect { block: at, part, clue: clue_for(hints.behaviors.get(at), part, block, library) }
  })
}

pub spec fn has_no_repeats(owners: [List<Address>]) -> Bool {
  every pages in owners { pages.all_distinct(page => page) }
}

fn count_owners(owners: [List<Address>]) -> Map<Address, Int> {
  proved require has_no_repeats(owners)
  claim every page: Address {
    (result.get(page) else 0) == owners.count(pages => pages.has(page))
  }

  claim every _, count in result { count > 0 }

  var counts = Map<Address, Int>()
  for owner, pages in owners {
    for at, page in pages {
      invariant every each: Address {
        (counts.get(each) else 0)
          == owners[..owner].count(done => done.has(each)) + Int(pages[..at].has(each))
      }

      counts.increment(page)
    }
  }

  counts
}

// Returns each page that any owner has copied, with the costliest first.
pub fn copied_pages(
  owners: [List<Address>],
  page_size: PageSize,
  blocks: Blocks,
  library: Library,
  hints: Hints,
) -> List<CopiedPage> {
  proved require has_no_repeats(owners)

  // A page is listed once if anyone copied it, and otherwise not at all.
  claim result.all_distinct(each => each.page)
  claim every page: Address {
    result.any(each => each.page == page) == owners.any(pages => pages.has(page))
  }

  claim every each in result { each.copies == owners.count(pages => pages.has(each.page)) }
  claim every each in result { are_suspects_of(each.suspects, each.page, page_size, blocks) }
  claim every each in result {
    every suspect in each.suspects { has_its_clue(suspect, blocks, library, hints) }
  }

  claim every each in result {
    if blocks.hold_all(library.symbols) {
      names_just_what_touches(each, page_size, blocks, library)
    }
  } by {
    suspects_give_the_names(each, page_size, blocks, library)
  }

  claim every at in 1..result.size { result[at - 1].copies >= result[at].copies }

  var copied = count_owners(owners).map((page, copies) => CopiedPage {
    page,
    copies,
    suspects: suspects_on(page, page_size, blocks, library, hints),
    is_cleared_by_loader: library.segments.any(segment => segment.cleared_page(page_size) == page),
  })

  copied.sort_by(each => (-each.copies, each.page))
  copied
}

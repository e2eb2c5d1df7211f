// Divides a library's writable sections into blocks, and finds the blocks on a page.
import ./elf { Library, Section, Symbol }
import ./spans { Address, Alignment, PageSize, Span }

// Bytes that have to move together: a variable, or a stretch of data that has no name. Symbols that
// overlap are one variable with several names.
pub data Block {
  span: Span,
  alignment: Alignment,
  section: Size,  // its position in the library's sections
  symbols: List<Symbol>,
} where span.start % alignment == 0

pub fn Block.is_unnamed(self) -> Bool { @symbols.is_empty() }

// Returns the symbols that name any of these bytes.
pub fn Block.symbols_in(self, part: Span) -> List<Symbol> {
  @symbols.filter(symbol => symbol.span.overlaps(part))
}

// The block has this name, and every byte that it stands for.
pub spec fn holds(block: Block, symbol: Symbol) -> Bool {
  block.symbols.has(symbol)
    and block.span.start <= symbol.span.start
    and symbol.span.end <= block.span.end
}

// The block is no larger than its names make it: it can't be cut in two without cutting one.
pub spec fn is_one_variable(block: Block) -> Bool {
  (any first in block.symbols { first.span.start == block.span.start })
    and (any last in block.symbols { last.span.end == block.span.end })
    and every cut in block.span.start + 1..block.span.end {
      any symbol in block.symbols { symbol.span.start < cut < symbol.span.end }
    }
}

// The block is inside the section, has only names from the table, and has every alignment that it
// could have been compiled with.
pub spec fn is_faithful(block: Block, section: Section, symbols: [Symbol]) -> Bool {
  section.span.covers(block.span)
    and (every symbol in block.symbols { symbols.has(symbol) and block.span.covers(symbol.span) })
    and (block.symbols.is_empty() or is_one_variable(block))
    and is_safe_alignment(block.alignment, block.span.start, section)
}

pub spec fn is_safe_alignment(alignment: Alignment, address: Address, section: Section) -> Bool {
  every compiled: Alignment {
    if address % compiled == 0 and section.alignment % compiled == 0 { alignment % compiled == 0 }
  }
}

// The byte is in a block, or it's padding: the loader doesn't write to it, no symbol points at it,
// it can't be a variable that was stripped, and it's only there to align the next one.
pub spec fn accounts_for(blocks: [Block], address: Int, library: Library) -> Bool {
  any block in blocks {
    block.span.start <= address < block.span.end
      or block.span.start - block.alignment < address < block.span.start
        and not library.is_stripped
        and (every mark in library.marks { mark != address })
        and every word in library.relocations { not (word <= address < word + library.word_size) }
  }
}

pub type Blocks { pub readonly all: List<Block> = [] }
  claim every i in 0..@all.size {
    every j in i + 1..@all.size { @all[i].span.end <= @all[j].span.start }
  }

pub spec fn Blocks.hold_all(self, symbols: [Symbol]) -> Bool {
  every symbol in symbols {
    any block in @all { holds(block, symbol) }
  }
}

fn Blocks.push(edit self, take block: Block) {
  require @all.is_empty() or @all[@all.size - 1].span.end <= block.span.start

  @all.push(block)
}

// Returns the positions `first..end` of the blocks that have a byte on the page.
pub fn Blocks.on_page(self, page: Address, page_size: PageSize) -> (Int, Int) {
  claim 0 <= result.0 <= result.1 <= @all.size
  claim every at, block in @all {
    (result.0 <= at < result.1)
      == (block.span.start < (page + 1) * page_size and page * page_size < block.span.end)
  }

  page_start = page * page_size
  first = @all.partition_point(block => block.span.end <= page_start)
  count = @all[first..].partition_point(block => block.span.start < page_start + page_size)
  (first, first + count)
}

// A symbol table doesn't give alignments. But a variable's own has to divide its address, and can't
// be more than its section's, so the largest such number is always enough.
fn safe_alignment(address: Address, section: Section) -> Alignment {
  claim is_safe_alignment(result, address, section)

  address.gcd(section.alignment)
}

// Returns the section's variables, in order. `symbols` has to be in order too.
fn variables_in(section: Section, position: Size, symbols: [Symbol]) -> List<Block> {
  proved require every i in 0..symbols.size {
    every j in 0..i { symbols[j].span.start <= symbols[i].span.start }
  }

  claim every symbol in symbols {
    if section.span.covers(symbol.span) {
      any block in result { holds(block, symbol) }
    }
  }

  claim every block in result {
    block.section == position and is_faithful(block, section, symbols)
  }

  var variables = List<Block>()
  for at, symbol in symbols {
    invariant every done in symbols[..at] {
      if section.span.covers(done.span) {
        any block in variables { holds(block, done) }
      }
    }

    invariant every block in variables {
      block.section == position
        and not block.symbols.is_empty()
        and is_faithful(block, section, symbols)
    }

    invariant every block in variables {
      every later in symbols[at..] { block.span.start <= later.span.start }
    }

    if not section.span.covers(symbol.span) { continue }

    if edit variables.last() is some(last) and symbol.span.start < last.span.end {
      last.span = Span { start: last.span.start, end: max(last.span.end, symbol.span.end) }
      last.symbols.push(symbol)
      continue
    }

    alignment = safe_alignment(symbol.span.start, section)
    variables.push(Block { span: symbol.span, alignment, section: position, symbols: [symbol] })
  }

  variables
}

// In a stripped library, even a small gap may be a static variable.
fn is_padding(gap: Span, next: Block, library: Library) -> Bool {
  gap.size() < next.alignment
    and not library.is_stripped
    and not library.has_mark_in(gap)
    and not library.relocates(gap)
}

fn unnamed(span: Span, section: Section, position: Size) -> Block {
  Block { span, alignment: safe_alignment(span.start, section), section: position, symbols: [] }
}

fn Blocks.add_section(edit self, library: Library, position: Size, symbols: [Symbol]) {
  require position < library.sections.size
  proved require every i in 0..symbols.size {
    every j in 0..i { symbols[j].span.start <= symbols[i].span.start }
  }

  claim (old @all).is_prefix_of(@all)
  claim every symbol in symbols {
    if library.sections[position].span.covers(symbol.span) {
      any block in @all { holds(block, symbol) }
    }
  }

  claim every at in (old @all).size..@all.size {
    @all[at].section == position and is_faithful(@all[at], library.sections[position], symbols)
  }

  spec whole = library.sections[position].span
  claim every address in whole.start..whole.end { accounts_for(@all, address, library) }

  section = library.sections[position]
  variables = variables_in(section, position, symbols)
  spec all_variables = variables
  var end = section.span.start
  for at, variable in take variables {
    invariant (old @all).is_prefix_of(@all)
    invariant section.span.start <= end <= section.span.end
    invariant every address in section.span.start..end { accounts_for(@all, address, library) }
    invariant every done in all_variables[..at] {
      any block in @all { identical(block, done) }
    }

    invariant every added in (old @all).size..@all.size {
      @all[added].section == position and is_faithful(@all[added], section, symbols)
    }

    if end < variable.span.start {
      gap = Span { start: end, end: variable.span.start }
      if not is_padding(gap, variable, library) { @push(unnamed(gap, section, position)) }
    }

    end = variable.span.end
    @push(variable)
  }

  if end < section.span.end {
    @push(unnamed(Span { start: end, end: section.span.end }, section, position))
  }
}

// Every byte of a writable section ends up in one block, unless it's padding.
pub fn Blocks.of(library: Library) -> Blocks {
  // No variable is lost or cut short.
  claim every symbol in library.symbols {
    every section in library.sections {
      if section.span.covers(symbol.span) {
        any block in result.all { holds(block, symbol) }
      }
    }
  }

  // Nor is one made up, enlarged, or given too small an alignment.
  claim every block in result.all {
    block.section < library.sections.size
      and is_faithful(block, library.sections[block.section], library.symbols)
  }

  claim every section in library.sections {
    every address in section.span.start..section.span.end {
      accounts_for(result.all, address, library)
    }
  }

  symbols = library.symbols.sorted_by(symbol => (symbol.span.start, -symbol.span.end))
  var blocks = Blocks {}
  for position in 0..library.sections.size {
    // A later section only adds blocks, so the earlier ones' variables are still there.
    invariant every symbol in symbols {
      every section in library.sections[..position] {
        if section.span.covers(symbol.span) {
          any block in blocks.all { holds(block, symbol) }
        }
      }
    }

    invariant every block in blocks.all {
      block.section < position and is_faithful(block, library.sections[block.section], symbols)
    }

    blocks.add_section(library, position, symbols)
  }

  blocks
}

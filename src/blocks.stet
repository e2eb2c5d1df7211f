// Divides a library's writable sections into blocks, and finds the blocks on a page.
import ./elf { Library, Section, Symbol }
import ./spans { Address, Alignment, PageSize, Span }

// Bytes that have to move together: a variable, or a stretch of data that has no name. Symbols that
// overlap are one variable with several names.
pub data Block {
  span: Span,
  alignment: Alignment,
  section: Size,  // its position in the library's sections
  symbols: List<Symbol>,
}

pub fn Block.is_unnamed(self) -> Bool { @symbols.is_empty() }

pub type Blocks { pub readonly all: List<Block> = [] }
  claim every i in 0..@all.size {
    every j in i + 1..@all.size { @all[i].span.end <= @all[j].span.start }
  }

fn Blocks.push(edit self, take block: Block) {
  require @all.is_empty() or @all[@all.size - 1].span.end <= block.span.start

  @all.push(block)
}

// Returns the positions `first..end` of the blocks that have a byte on the page.
pub fn Blocks.on_page(self, page: Address, page_size: PageSize) -> (Int, Int) {
  claim 0 <= result.0 <= result.1 <= @all.size
  claim every at, block in @all {
    (result.0 <= at < result.1)
      == (block.span.start < (page + 1) * page_size and page * page_size < block.span.end)
  }

  page_start = page * page_size
  first = @all.partition_point(block => block.span.end <= page_start)
  count = @all[first..].partition_point(block => block.span.start < page_start + page_size)
  (first, first + count)
}

// A symbol table doesn't give alignments. But a variable's own has to divide its address, and can't
// be more than its section's, so the largest such number is always enough.
fn safe_alignment(address: Address, section: Section) -> Alignment {
  address.gcd(section.alignment)
}

// Returns the section's variables, in order. `symbols` has to be in order too.
fn variables_in(section: Section, position: Size, symbols: [Symbol]) -> List<Block> {
  var variables = List<Block>()
  for symbol in symbols {
    if not section.span.covers(symbol.span) { continue }

    if edit variables.last() is some(last) and symbol.span.start < last.span.end {
      last.span = Span { start: last.span.start, end: max(last.span.end, symbol.span.end) }
      last.symbols.push(symbol)
      continue
    }

    alignment = safe_alignment(symbol.span.start, section)
    variables.push(Block { span: symbol.span, alignment, section: position, symbols: [symbol] })
  }

  variables
}

// In a stripped library, even a small gap may be a static variable.
fn is_padding(gap: Span, next: Block, library: Library) -> Bool {
  gap.size() < next.alignment and not library.is_stripped and not library.relocates(gap)
}

fn unnamed(span: Span, section: Section, position: Size) -> Block {
  Block { span, alignment: safe_alignment(span.start, section), section: position, symbols: [] }
}

// Every byte of a writable section ends up in one block, unless it's padding.
pub fn Blocks.of(library: Library) -> Blocks {
  symbols = library.symbols.sorted_by(symbol => (symbol.span.start, -symbol.span.end))
  var blocks = Blocks {}
  for position, section in library.sections {
    var end = section.span.start
    for variable in variables_in(section, position, symbols) {
      if end < variable.span.start {
        gap = Span { start: end, end: variable.span.start }
        if not is_padding(gap, variable, library) { blocks.push(unnamed(gap, section, position)) }
      }

      end = variable.span.end
      blocks.push(variable)
    }

    if end < section.span.end {
      blocks.push(unnamed(Span { start: end, end: section.span.end }, section, position))
    }
  }

  blocks
}

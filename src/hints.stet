// Reads the developer's hints, and finds the variables that they name. A line is one of these:
//
//     changes NAME
//     constant NAME
//     align NAME BYTES
//     align NAME BYTES only
//
// A NAME can be "file.c:name" for a static variable, and can have the wildcards * and ?.
import glob
import ./blocks { Block, Blocks }
import ./spans { Alignment, Span }

// Whether the library's code writes a variable. The loader may, either way.
pub type Behavior = changes | constant

// Blocks are known by their positions, and a name by its block's and its own among the symbols
// there.
pub data Hints {
  behaviors: Map<Size, Behavior> = Map(),    // the last that's stated for each
  alignments: Map<Size, Alignment> = Map(),  // the largest that's stated for each
  only_names: Set<(Size, Size)> = Set(),     // the names that an `only` line covers
}

pub fn Hints.says(self, at: Size, behavior: Behavior) -> Bool { @behaviors.get(at) == behavior }

pub fn Hints.state(edit self, positions: [Size], behavior: Behavior) {
  // This takes the place of whatever was said of these blocks, and leaves all else alone.
  claim identical(self, Hints { ..old self, behaviors: @behaviors })
  claim every at: Size {
    @behaviors.get(at) == if positions.has(at) { some(behavior) } else { (old @behaviors).get(at) }
  }

  for at in positions { @behaviors[at] = behavior }
}

// Bytes that have no name can't be spoken for, and a name that's left out may need more.
pub spec fn allows_lowering(hints: Hints, at: Size, block: Block) -> Bool {
  block.symbols.size > 0
    and every name in 0..block.symbols.size { hints.only_names.has((at, name)) }
}

// Returns whether the block at this position needs no more alignment than is stated.
pub fn Hints.lowers(self, at: Size, block: Block) -> Bool {
  claim result == allows_lowering(self, at, block)

  for name in 0..block.symbols.size {
    if not @only_names.has((at, name)) { return false }
  }

  not block.is_unnamed()
}

pub table Problem | message: Str {
  bad_form        | "expected `changes NAME`, `constant NAME` or `align NAME BYTES`, which may end with `only`"
  bad_constant    | "expected `constant NAME`"
  bad_alignment   | "an alignment has to be a power of two"
  no_such_name    | "no writable variable has that name"
  inside_another  | "that name is inside another variable, at an offset that can't be aligned so"
}

pub data BadHint { line_number: Int, problem: Problem }

// One of a block's names.
data Name { block: Size, symbol: Size, offset: Int, is_empty: Bool }

// Every name and label, so that a long file of exact names needn't search the symbols for each.
data Index { by_name: Map<Text, List<Name>>, by_label: Map<Text, List<Name>> }

fn Index.of(blocks: Blocks) -> Index {
  var index = Index { by_name: Map(), by_label: Map() }
  for position, block in blocks.all {
    for at, symbol in block.symbols {
      label = symbol.label()
      offset = symbol.span.start - block.span.start
      name = Name { block: position, symbol: at, offset, is_empty: label.is_empty() }
      index.by_name.get_or_insert(symbol.name, []).push(name)
      index.by_label.get_or_insert(label, []).push(name)
    }
  }

  index
}

// A name that matches nothing is refused, since a misspelled hint would inflate the savings.
fn Index.find(self, pattern: Str) -> List<Name> {
  // Without a colon, "net*" means the variables that start so, and not those of net.c.
  known = if pattern.has(':') { @by_label } else { @by_name }
  var found = List<Name>()
  if pattern.has('*') or pattern.has('?') {
    for text, names in known {
      if glob.matches_wildcard(pattern, text) { found.extend(names) }
    }
  } else if known.get(pattern) is some(names) {
    found.extend(names)
  }

  if found.is_empty() { fail Problem.no_such_name }
  found
}

fn parse_alignment(digits: Str) -> Alignment? { Alignment.of(try digits.parse_digits(10)) }

fn Hints.align(edit self, pattern: Str, digits: Str, is_only: Bool, index: Index) {
  alignment = parse_alignment(digits) else fail Problem.bad_alignment
  for name in index.find(pattern) {
    if name.offset % alignment != 0 { fail Problem.inside_another }
    edit stated = @alignments.get_or_insert(name.block, 1)
    stated = max(stated, alignment)
    if is_only { _ = @only_names.add((name.block, name.symbol)) }
  }
}

// Returns whether the parts leave out none of these bytes.
fn cover(parts: [Span], whole: Span) -> Bool {
  claim result == every byte in whole.start..whole.end {
    any part in parts { part.start <= byte < part.end }
  }

  in_order = parts.sorted_by(part => part.start)
  var end = whole.start
  for at, next in in_order {
    invariant end >= whole.start and every done in in_order[..at] { done.end <= end }
    invariant every byte in whole.start..end {
      any part in parts { part.start <= byte < part.end }
    }

    if next.start > end { break }
    end = max(end, next.end)
  }

  end >= whole.end
}

// Returns the blocks that these names speak for all of. The rest of any other may still change.
fn covered_blocks(names: [Name], blocks: Blocks) -> List<Size> {
  names.group_by(name => name.block).filter_map((at, own) => {
    block = blocks.all[at]

    // No drafted line could take the hint back for a name that's empty.
    if own.all(name => name.is_empty) { return none }
    if cover(own.map(name => block.symbols[name.symbol].span), block.span) { at } else { none }
  })
}

fn Hints.add_line(edit self, line: Str, index: Index, blocks: Blocks) {
  match line.cut('#').0.words().list() {
    [] => {}
    ["changes", pattern] => @state(index.find(pattern).map(name => name.block), :changes)
    ["constant", pattern] => @state(covered_blocks(index.find(pattern), blocks), :constant)
    ["constant", ..] => fail Problem.bad_constant
    ["align", pattern, digits] => @align(pattern, digits, is_only: false, index)
    ["align", pattern, digits, "only"] => @align(pattern, digits, is_only: true, index)
    else => fail Problem.bad_form
  }
}

pub fn parse(text: Str, blocks: Blocks) -> Hints {
  index = Index.of(blocks)
  var hints = Hints {}
  for at, line in text.lines() {
    hints.add_line(line, index, blocks) catch problem {
      fail BadHint { line_number: at + 1, problem }
    }
  }

  hints
}

// Returns the first of a variable's labels that a hint could give. An assembler can leave one
// empty.
pub fn first_label(block: Block) -> Text? {
  copy block.symbols.map(symbol => symbol.label()).first_where(label => not label.is_empty())
}

// Returns a NAME that matches this label, with ? for each character that can't stand for itself.
fn pattern_for(label: Str) -> Text {
  var pattern = ""
  for char in label.chars {
    pattern.push_char(if char is ' ' | '#' | '*' or char.is_unsafe_to_print() { '?' } else { char })
  }

  // A backslash is only an escape where there's a wildcard.
  if pattern.has('?') { pattern.replace("\\", "?") } else { pattern }
}

// What a hint can call a variable, and how many others that matches too.
pub data Naming { pattern: Text, other_count: Int }

// Returns a naming for the block at each of these positions, or none if it has no name.
pub fn namings(positions: [Size], blocks: Blocks) -> List<Naming?> {
  index = Index.of(blocks)
  positions.map(at => {
    pattern = pattern_for(try first_label(blocks.all[at]))
    found = index.find(pattern) catch _ { List<Name>() }
    matched = Set.of(found.map(name => name.block))
    if not matched.has(at) { panic("a drafted name matches its own variable") }
    Naming { pattern, other_count: matched.size - 1 }
  })
}

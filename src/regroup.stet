// Proposes a layout in which the variables that change are close together. Each stays in its own
// section, and they gather where .data meets .bss, since the loader copies that page anyway.
import ./blocks { Block, Blocks }
import ./elf { Library, Section }
import ./hints { Hints }
import ./layout { Layout, Need, are_apart }
import ./spans { Address, Alignment, PageSize, Span }
import ./suspects { CopiedPage }

// The groups, from the farthest from that meeting point to the nearest.
pub table Group | label: Str {
  quiet         | "quiet"
  may_change    | "may change"  // it's hinted or relocated, but on no copied page
  written_large | "written"     // it has pages of its own, which mustn't come between the others
  written       | "written"
}

// Each list has an entry for each block.
pub data Proposal { places: List<Span>, alignments: List<Alignment>, groups: List<Group> }

fn groups_of(
  blocks: Blocks,
  hints: Hints,
  pages: [CopiedPage],
  library: Library,
  page_size: PageSize,
) -> List<Group> {
  var written = Set<Size>()
  for page in pages {
    written.extend(page.possible_writes(blocks).map(suspect => suspect.block))
  }

  List.filled_by(blocks.all.size, at => {
    span = blocks.all[at].span
    if written.has(at) {
      return if span.size() > page_size { Group.written_large } else { :written }
    }

    if hints.changing.has(at) or library.relocates(span) { :may_change } else { :quiet }
  })
}

// Both are powers of two, so the larger is a multiple of the other.
fn alignment_of(block: Block, stated: Alignment?) -> Alignment {
  if stated is some(alignment) { max(block.alignment, alignment) } else { block.alignment }
}

// Places these blocks with little padding. The next is always the most demanding one that can start
// right here, so that the easy ones are left to fill the gaps.
fn pack(edit layout: Layout, members: [Size]) {
  var waiting = Map<Alignment, Deque<Size>>()
  for block in members {
    waiting.get_or_insert(layout.needs[block].alignment, Deque()).push_back(block)
  }

  var alignments = waiting.keys().sorted()
  while not alignments.is_empty() {
    at = alignments.find_last_where(alignment => layout.end % alignment == 0) else 0
    edit queue = waiting.get(alignments[at]) else panic("each alignment has a queue")
    layout.place(queue.pop_front() else panic("an empty queue is dropped"))
    if queue.is_empty() { _ = alignments.remove(at) }
  }
}

// The loader fills in nearly all of what it later makes read-only, so no order would help there.
fn is_fixed(section: Section, library: Library) -> Bool {
  library.relro is some(relro) and relro.has(section.span.start)
}

// Returns whether a linker would start this section wherever the one before it ends.
fn follows_previous(position: Size, library: Library) -> Bool {
  if position == 0 or is_fixed(library.sections[position - 1], library) { return false }

  both = Span {
    start: library.sections[position - 1].span.start,
    end: library.sections[position].span.end,
  }

  library.segments.any(segment => segment.span.covers(both))
}

fn place_section(
  edit layout: Layout,
  position: Size,
  blocks: Blocks,
  groups: [Group],
  library: Library,
) {
  section = library.sections[position]
  var members = List<Size>(), alignment = section.alignment
  for at, block in blocks.all {
    if block.section != position { continue }
    members.push(at)
    alignment = max(alignment, layout.needs[at].alignment)
  }

  if is_fixed(section, library) {
    for at in members {
      layout.skip_to(blocks.all[at].span.start)
      layout.place(at)
    }

    return
  }

  if not follows_previous(position, library) { layout.skip_to(section.span.start) }
  layout.skip_to(layout.end.round_up(alignment))
  order = if section.is_zero_filled { Group.all.reversed() } else { copy Group.all[..] }
  for group in order { pack(edit layout, members.filter(at => groups[at] == group)) }
}

pub fn propose(
  blocks: Blocks,
  hints: Hints,
  pages: [CopiedPage],
  library: Library,
  page_size: PageSize,
) -> Proposal {
  // Every block has one place, of its own size, and no two places overlap.
  claim if succeeds { result.places.size == blocks.all.size }
  claim if succeeds {
    every at, place in result.places { place.size() == blocks.all[at].span.size() }
  }

  claim if succeeds {
    every i, a in result.places {
      every j, b in result.places {
        if i != j { are_apart(a, b) }
      }
    }
  }

  // Each place is aligned to at least what the block had, and what the hints state.
  claim if succeeds {
    every at, place in result.places {
      place.start % result.alignments[at] == 0
        and result.alignments[at] >= blocks.all[at].alignment
        and result.alignments[at] >= (hints.alignments.get(at) else 1)
    }
  }

  groups = groups_of(blocks, hints, pages, library, page_size)
  needs = List.filled_by(blocks.all.size, at => Need {
    size: blocks.all[at].span.size(),
    alignment: alignment_of(blocks.all[at], hints.alignments.get(at)),
  })

  var layout = Layout.new(needs)
  for position in 0..library.sections.size {
    place_section(edit layout, position, blocks, groups, library)
  }

  Proposal { places: layout.finish(), alignments: layout.needs.map(need => need.alignment), groups }
}

// Places a section's blocks as an arrangement says. The written ones go at the end of .data and at
// the start of .bss.
import ./arrangements { Arrangement }
import ./blocks { Blocks }
import ./elf { Library, Section }
import ./groups { Group }
import ./layout { Layout }
import ./spans { Alignment, PageSize, Span }

// Places these blocks in order, each at the offset within a page that it has now.
fn pin(edit layout: Layout, members: [Size], blocks: Blocks, page_size: PageSize) {
  for at in members {
    layout.skip_to(layout.end + (blocks.all[at].span.start - layout.end).floor_mod(page_size))
    layout.place(at)
  }
}

// Places these blocks with little padding. The next is always the most demanding one that can start
// right here, so that the easy ones are left to fill the gaps.
fn pack(edit layout: Layout, members: [Size]) {
  var waiting = Map<Alignment, Deque<Size>>()
  for block in members {
    waiting.get_or_insert(layout.needs[block].alignment, Deque()).push_back(block)
  }

  var alignments = waiting.keys().sorted()
  while not alignments.is_empty() {
    at = alignments.find_last_where(alignment => layout.end % alignment == 0) else 0
    edit queue = waiting.get(alignments[at]) else panic("each alignment has a queue")
    layout.place(queue.pop_front() else panic("an empty queue is dropped"))
    if queue.is_empty() { _ = alignments.remove(at) }
  }
}

fn pack_groups(edit layout: Layout, members: [Size], groups: [Group], order: [Group]) {
  for group in order { pack(edit layout, members.filter(at => groups[at] == group)) }
}

// The loader fills in nearly all of what it later makes read-only, so no order would help there.
fn is_fixed(section: Section, library: Library) -> Bool {
  library.relro is some(relro) and relro.has(section.span.start)
}

// Returns whether a linker would start this section wherever the one before it ends.
fn follows_previous(position: Size, library: Library) -> Bool {
  if position == 0 or is_fixed(library.sections[position - 1], library) { return false }

  both = Span {
    start: library.sections[position - 1].span.start,
    end: library.sections[position].span.end,
  }

  library.segments.any(segment => segment.span.covers(both))
}

pub fn place_section(
  edit layout: Layout,
  position: Size,
  blocks: Blocks,
  groups: [Group],
  arrangement: Arrangement,
  library: Library,
  page_size: PageSize,
) {
  claim layout.needs == (old layout).needs

  section = library.sections[position]
  var members = List<Size>(), alignment = section.alignment
  for at, block in blocks.all {
    if block.section != position { continue }
    members.push(at)
    alignment = max(alignment, layout.needs[at].alignment)
  }

  if is_fixed(section, library) {
    for at in members {
      layout.skip_to(blocks.all[at].span.start)
      layout.place(at)
    }

    return
  }

  if not follows_previous(position, library) { layout.skip_to(section.span.start) }
  layout.skip_to(layout.end.round_up(alignment))
  pinned = members.filter(at => arrangement.pins.has(at))
  packed = members.filter(at => not arrangement.pins.has(at))
  written = packed.filter(at => groups[at] is :written | :written_large)
  by_circle = written.group_by(at => arrangement.circles.get(at) else 0)
  circles = by_circle.entry_list().sorted_by(circle => circle.key)
  if section.is_zero_filled {
    for circle in circles {
      pack_groups(edit layout, circle.value, groups, [:written, :written_large])
    }

    pin(edit layout, pinned, blocks, page_size)
    pack_groups(edit layout, packed, groups, [:may_change, :quiet])
    return
  }

  pack_groups(edit layout, packed, groups, [:quiet, :may_change])
  pin(edit layout, pinned, blocks, page_size)

  // A small section, such as .got.plt, shares its page with its neighbors.
  if arrangement.starts_new_page and section.span.size() > page_size {
    layout.skip_to(layout.end.round_up(page_size))
  }

  for circle in reverse circles {
    pack_groups(edit layout, circle.value, groups, [:written_large, :written])
  }
}

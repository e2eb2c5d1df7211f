// Proposes a layout in which the variables that change are close together. Each stays in its own
// section, and they gather where .data meets .bss, since the loader copies that page anyway.
//
// The flags don't say where on a page a write was. So if a variable moves by part of a page, each
// of its copied pages has to be counted as two. It avoids that if it's pinned, which means that it
// keeps its offset within a page. But that takes a gap, so the estimate decides what to pin.
//
// A variable that only some processes write would cost the others a page if it came between theirs.
// So the written ones may also be packed in circles, by who writes them.
import ./blocks { Block, Blocks }
import ./elf { Library, Section }
import ./estimate
import ./hints { Hints, allows_lowering }
import ./layout { Layout, Need, are_apart, fits }
import ./spans { Address, Alignment, PageSize, Span }
import ./suspects { CopiedPage, may_be_written }

// The groups, from the farthest from that meeting point to the nearest.
pub table Group | label: Str {
  quiet         | "quiet"
  may_change    | "may change"  // it's hinted or relocated, but on no copied page
  written_large | "written"     // it has pages of its own, which mustn't come between the others
  written       | "written"
}

// Each list has an entry for each block.
pub data Proposal {
  places: List<Span>,
  alignments: List<Alignment>,
  groups: List<Group>,
  copies_after: Int,  // the estimate
}

// One way to lay the blocks out.
data Arrangement {
  pins: Set<Size> = Set(),
  starts_new_page: Bool = false,     // for the written blocks that are packed at the end of .data
  circles: Map<Size, Size> = Map(),  // each written block's, counting from the meeting point
}

spec fn may_be_written_on_any(at: Size, pages: [CopiedPage], blocks: Blocks) -> Bool {
  any page in pages {
    any suspect in page.suspects {
      suspect.block == at and may_be_written(suspect, page, blocks)
    }
  }
}

fn groups_of(
  blocks: Blocks,
  hints: Hints,
  pages: [CopiedPage],
  library: Library,
  page_size: PageSize,
) -> List<Group> {
  claim result.size == blocks.all.size
  claim every at, group in result {
    (group is :written | :written_large) == may_be_written_on_any(at, pages, blocks)
  }

  // Any other constant is quiet, unless the loader writes to it.
  claim every at, group in result {
    if hints.behaviors.get(at) == :constant and not library.relocates(blocks.all[at].span) {
      group == :quiet or may_be_written_on_any(at, pages, blocks)
    }
  }

  var written = Set<Size>()
  for done, page in pages {
    invariant every at: Size {
      written.has(at) == may_be_written_on_any(at, pages[..done], blocks)
    }

    written.extend(page.possible_writes(blocks).map(suspect => suspect.block))
  }

  List.filled_by(blocks.all.size, at => {
    span = blocks.all[at].span
    if written.has(at) {
      return if span.size() > page_size { Group.written_large } else { :written }
    }

    if hints.says(at, :changes) or library.relocates(span) { :may_change } else { :quiet }
  })
}

// Wherever a variable starts among these bytes, and whichever alignment it was compiled with, it
// still has that once they've moved by `shift`.
pub spec fn keeps_all_aligned(span: Span, shift: Int, section: Section) -> Bool {
  every address in span.start..span.end {
    every compiled: Alignment {
      if address % compiled == 0 and section.alignment % compiled == 0 { shift % compiled == 0 }
    }
  }
}

// Both are powers of two, so the larger is a multiple of the other.
fn alignment_of(block: Block, stated: Alignment?, is_lowered: Bool) -> Alignment {
  claim every address: Address {
    if address % result == 0 {
      (is_lowered or address % block.alignment == 0) and address % (stated else 1) == 0
    }
  }

  least = stated else 1
  if is_lowered { least } else { max(block.alignment, least) }
}

proof fn smaller_is_at_most_half(smaller: Alignment, larger: Alignment) {
  claim if smaller < larger { smaller <= larger / 2 }
}

// Returns the largest alignment that a variable among these bytes could have been compiled with.
fn alignment_within(span: Span, section: Section) -> Alignment {
  claim every address in span.start..span.end {
    every compiled: Alignment {
      if address % compiled == 0 and section.alignment % compiled == 0 { compiled <= result }
    }
  }

  var alignment = section.alignment
  while span.start.round_up(alignment) >= span.end {
    invariant every address in span.start..span.end {
      every compiled: Alignment {
        if address % compiled == 0 and section.alignment % compiled == 0 { compiled <= alignment }
      }
    }

    prove every address in span.start..span.end { address % alignment != 0 }
    prove every smaller: Alignment {
      if smaller < alignment { smaller <= alignment / 2 }
    } by {
      smaller_is_at_most_half(smaller, alignment)
    }

    alignment /= 2
  }

  alignment
}

// Bytes with no name may start anywhere, and have a more demanding variable further in. So they
// move by a multiple of its alignment.
fn need_of(block: Block, stated: Alignment?, is_lowered: Bool, section: Section) -> Need {
  claim result.size == block.span.size()
  claim every start: Address {
    if start % result.alignment == result.offset {
      start % alignment_of(block, stated, is_lowered) == 0
    }
  }

  claim every start: Address {
    if start % result.alignment == result.offset and block.is_unnamed() and stated is none {
      keeps_all_aligned(block.span, start - block.span.start, section)
    }
  }

  size = block.span.size()
  at_start = alignment_of(block, stated, is_lowered)
  if not block.is_unnamed() or stated is not none { return Need { size, alignment: at_start } }

  alignment = max(at_start, alignment_within(block.span, section))
  Need { size, alignment, offset: block.span.start % alignment }
}

// Returns whether a block is likely to cost less pinned than packed. Packing adds a page to each
// run of copied pages, while pinning may add one for an owner that copied all of the block.
// Each owner's pages have to be in order.
fn is_sparse(span: Span, owners: [List<Address>], page_size: PageSize) -> Bool {
  var runs = 0, wholes = 0
  for copied in owners {
    first = copied.partition_point(page => page < span.first_page(page_size))
    end = copied.partition_point(page => page <= span.last_page(page_size))
    if end - first == span.page_count(page_size) {
      wholes += 1
      continue
    }

    for at in first..end {
      if at == first or copied[at] > copied[at - 1] + 1 { runs += 1 }
    }
  }

  runs > wholes
}

fn can_pin(block: Block, need: Need, page_size: PageSize) -> Bool {
  (block.span.start - need.offset) % min(need.alignment, page_size) == 0
}

// Returns the sets of blocks that are worth pinning if a large one was written.
fn pins_for_large(
  blocks: Blocks,
  groups: [Group],
  needs: [Need],
  owners: [List<Address>],
  page_size: PageSize,
) -> List<Set<Size>> {
  if not groups.has(:written_large) { return [] }

  // Pinning just the sparse blocks lets the other large ones be packed. Pinning all but the small
  // written ones keeps together whatever else shares a copied page now.
  in_order = owners.map(copied => copied.sorted())
  var sparse = Set<Size>(), all_but_small = Set<Size>()
  for at, block in blocks.all {
    if groups[at] == :written or not can_pin(block, needs[at], page_size) { continue }

    _ = all_but_small.add(at)
    if groups[at] == :written_large and is_sparse(block.span, in_order, page_size) {
      _ = sparse.add(at)
    }
  }

  [sparse, all_but_small].filter(pins => not pins.is_empty())
}

// The pages that the same owners have copied, as positions in the list of copied pages.
data Circle { owner_count: Size, pages: List<Size> }

// Returns the circles, with the most owners first.
fn circles_of(owners: [List<Address>], pages: [CopiedPage]) -> List<Circle> {
  var copiers = Map<Address, List<Size>>()
  for owner, copied in owners {
    for page in copied { copiers.get_or_insert(page, []).push(owner) }
  }

  var by_copiers = Map<List<Size>, List<Size>>()
  for at, page in pages {
    same = copiers.get(page.page) else panic("some owner has each page")
    by_copiers.get_or_insert(same, []).push(at)
  }

  circles = by_copiers.map((same, shared) => Circle { owner_count: same.size, pages: shared })
  circles.sorted_by(circle => -circle.owner_count)
}

// Returns the arrangements that are worth estimating, with the plainest first.
fn arrangements(
  blocks: Blocks,
  groups: [Group],
  needs: [Need],
  owners: [List<Address>],
  pages: [CopiedPage],
  page_size: PageSize,
) -> List<Arrangement> {
  var found: List<Arrangement> = [Arrangement {}]
  for_large = pins_for_large(blocks, groups, needs, owners, page_size)
  for pins in for_large {
    found.push(Arrangement { pins })
    found.push(Arrangement { pins, starts_new_page: true })
  }

  ranked = circles_of(owners, pages)
  if ranked.size <= 1 { return found }

  // A block is in the first circle that may write it. Pinning those that only some write keeps
  // their cost as it is, however the writers overlap.
  var circles = Map<Size, Size>(), written_by_some = Set<Size>()
  for rank, circle in ranked {
    for suspect in circle.pages.flat_map(page => pages[page].possible_writes(blocks)) {
      at = suspect.block
      _ = circles.get_or_insert(at, rank)
      is_by_some = circle.owner_count < ranked[0].owner_count
      if is_by_some and can_pin(blocks.all[at], needs[at], page_size) {
        _ = written_by_some.add(at)
      }
    }
  }

  var choices: List<Set<Size>> = [Set()]
  choices += for_large
  for pins in copy choices { choices.push_unique(pins.union(written_by_some)) }
  for pins in choices {
    found.push(Arrangement { pins, circles })
    found.push(Arrangement { pins, circles, starts_new_page: true })
  }

  found
}

// Places these blocks in order, each at the offset within a page that it has now.
fn pin(edit layout: Layout, members: [Size], blocks: Blocks, page_size: PageSize) {
  for at in members {
    layout.skip_to(layout.end + (blocks.all[at].span.start - layout.end).floor_mod(page_size))
    layout.place(at)
  }
}

// Places these blocks with little padding. The next is always the most demanding one that can start
// right here, so that the easy ones are left to fill the gaps.
fn pack(edit layout: Layout, members: [Size]) {
  var waiting = Map<Alignment, Deque<Size>>()
  for block in members {
    waiting.get_or_insert(layout.needs[block].alignment, Deque()).push_back(block)
  }

  var alignments = waiting.keys().sorted()
  while not alignments.is_empty() {
    at = alignments.find_last_where(alignment => layout.end % alignment == 0) else 0
    edit queue = waiting.get(alignments[at]) else panic("each alignment has a queue")
    layout.place(queue.pop_front() else panic("an empty queue is dropped"))
    if queue.is_empty() { _ = alignments.remove(at) }
  }
}

fn pack_groups(edit layout: Layout, members: [Size], groups: [Group], order: [Group]) {
  for group in order { pack(edit layout, members.filter(at => groups[at] == group)) }
}

// The loader fills in nearly all of what it later makes read-only, so no order would help there.
fn is_fixed(section: Section, library: Library) -> Bool {
  library.relro is some(relro) and relro.has(section.span.start)
}

// Returns whether a linker would start this section wherever the one before it ends.
fn follows_previous(position: Size, library: Library) -> Bool {
  if position == 0 or is_fixed(library.sections[position - 1], library) { return false }

  both = Span {
    start: library.sections[position - 1].span.start,
    end: library.sections[position].span.end,
  }

  library.segments.any(segment => segment.span.covers(both))
}

fn place_section(
  edit layout: Layout,
  position: Size,
  blocks: Blocks,
  groups: [Group],
  arrangement: Arrangement,
  library: Library,
  page_size: PageSize,
) {
  claim layout.needs == (old layout).needs

  section = library.sections[position]
  var members = List<Size>(), alignment = section.alignment
  for at, block in blocks.all {
    if block.section != position { continue }
    members.push(at)
    alignment = max(alignment, layout.needs[at].alignment)
  }

  if is_fixed(section, library) {
    for at in members {
      layout.skip_to(blocks.all[at].span.start)
      layout.place(at)
    }

    return
  }

  if not follows_previous(position, library) { layout.skip_to(section.span.start) }
  layout.skip_to(layout.end.round_up(alignment))
  pinned = members.filter(at => arrangement.pins.has(at))
  packed = members.filter(at => not arrangement.pins.has(at))
  written = packed.filter(at => groups[at] is :written | :written_large)
  by_circle = written.group_by(at => arrangement.circles.get(at) else 0)
  circles = by_circle.entry_list().sorted_by(circle => circle.key)
  if section.is_zero_filled {
    for circle in circles {
      pack_groups(edit layout, circle.value, groups, [:written, :written_large])
    }

    pin(edit layout, pinned, blocks, page_size)
    pack_groups(edit layout, packed, groups, [:may_change, :quiet])
    return
  }

  pack_groups(edit layout, packed, groups, [:quiet, :may_change])
  pin(edit layout, pinned, blocks, page_size)

  // A small section, such as .got.plt, shares its page with its neighbors.
  if arrangement.starts_new_page and section.span.size() > page_size {
    layout.skip_to(layout.end.round_up(page_size))
  }

  for circle in reverse circles {
    pack_groups(edit layout, circle.value, groups, [:written_large, :written])
  }
}

// Returns the pages that any of these owners has copied.
fn pages_of(owners: [List<Address>], pages: [CopiedPage]) -> List<CopiedPage> {
  var owned = Set<Address>()
  for copied in owners { owned.extend(copied) }
  pages.filter(page => owned.has(page.page))
}

spec fn is_valid(places: [Span], needs: [Need]) -> Bool {
  places.size == needs.size
    and (every at, place in places { fits(place, needs[at]) })
    and every i, a in places {
      every j, b in places {
        if i != j { are_apart(a, b) }
      }
    }
}

// Returns the places of the arrangement that has the lowest estimate, and that estimate.
fn best_layout(
  needs: [Need],
  blocks: Blocks,
  hints: Hints,
  owners: [List<Address>],
  pages: [CopiedPage],
  library: Library,
  page_size: PageSize,
) -> (List<Span>, Int) {
  claim if succeeds { is_valid(result.0, needs) }

  // The order goes by just the pages where there's something to save.
  movable = pages_of(owners, pages)
  groups = groups_of(blocks, hints, movable, library, page_size)
  var best: (List<Span>, Int)? = none
  for arrangement in arrangements(blocks, groups, needs, owners, movable, page_size) {
    var layout = Layout.new(needs)
    for position in 0..library.sections.size {
      place_section(edit layout, position, blocks, groups, arrangement, library, page_size)
    }

    places = layout.finish()
    copies = estimate.copies_after(places, owners, pages, blocks, library, page_size)

    // The first wins a tie, so nothing is pinned unless that saves something.
    if best is some((_, fewest)) and fewest <= copies { continue }
    best = (places, copies)
  }

  best else panic("there's always an arrangement")
}

// `pages` has every copy, and `owners` has those that a layout may save.
pub fn propose(
  blocks: Blocks,
  hints: Hints,
  owners: [List<Address>],
  pages: [CopiedPage],
  library: Library,
  page_size: PageSize,
) -> Proposal {
  // Every block has one place, of its own size, and no two places overlap.
  claim if succeeds { result.places.size == blocks.all.size }
  claim if succeeds {
    every at, place in result.places { place.size() == blocks.all[at].span.size() }
  }

  claim if succeeds {
    every i, a in result.places {
      every j, b in result.places {
        if i != j { are_apart(a, b) }
      }
    }
  }

  // Each place is aligned to what the hints state, and to what the block had unless they allow
  // less.
  claim if succeeds {
    every at, place in result.places {
      had = if allows_lowering(hints, at, blocks.all[at]) { 1 } else { blocks.all[at].alignment }
      place.start % result.alignments[at] == 0
        and result.alignments[at] == max(had, hints.alignments.get(at) else 1)
    }
  }

  // So it's a multiple of each of those.
  claim if succeeds {
    every at, place in result.places {
      (allows_lowering(hints, at, blocks.all[at]) or place.start % blocks.all[at].alignment == 0)
        and place.start % (hints.alignments.get(at) else 1) == 0
    }
  }

  // Bytes that have no name may be several variables, and each of those stays aligned too. No hint
  // can name such a block.
  claim if succeeds {
    every at, block in blocks.all {
      if block.is_unnamed() and not hints.alignments.has(at) {
        shift = result.places[at].start - block.span.start
        keeps_all_aligned(block.span, shift, library.sections[block.section])
      }
    }
  }

  claim if succeeds {
    result.groups == groups_of(blocks, hints, pages, library, page_size)
  }

  groups = groups_of(blocks, hints, pages, library, page_size)
  needs = List.filled_by(blocks.all.size, at => {
    block = blocks.all[at]
    need_of(
      block,
      hints.alignments.get(at),
      hints.lowers(at, block),
      library.sections[block.section],
    )
  })

  alignments = List.filled_by(blocks.all.size, at => {
    block = blocks.all[at]
    alignment_of(block, hints.alignments.get(at), hints.lowers(at, block))
  })

  prove every at, block in blocks.all {
    had = if allows_lowering(hints, at, block) { 1 } else { block.alignment }
    alignments[at] == max(had, hints.alignments.get(at) else 1)
  }

  (places, copies_after) = best_layout(needs, blocks, hints, owners, pages, library, page_size)
  Proposal { places, alignments, groups, copies_after }
}

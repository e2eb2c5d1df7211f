// Lists the ways to lay the blocks out that are worth estimating.
//
// The flags don't say where on a page a write was. So if a variable moves by part of a page, each
// of its copied pages has to be counted as two. It avoids that if it's pinned, which means that it
// keeps its offset within a page. But that takes a gap, so the estimate decides what to pin.
//
// A variable that only some processes write would cost the others a page if it came between theirs.
// So the written ones may also be packed in circles, by who writes them.
import ./blocks { Block, Blocks }
import ./groups { Group }
import ./layout { Need }
import ./spans { Address, PageSize, Span }
import ./suspects { CopiedPage }

// One way to lay the blocks out.
pub data Arrangement {
  pins: Set<Size> = Set(),
  starts_new_page: Bool = false,     // for the written blocks that are packed at the end of .data
  circles: Map<Size, Size> = Map(),  // each written block's, counting from where .data meets .bss
}

// Returns whether a block is likely to cost less pinned than packed. Packing adds a page to each
// run of copied pages, while pinning may add one for an owner that copied all of the block.
// Each owner's pages have to be in order.
fn is_sparse(span: Span, unlocked: [List<Address>], page_size: PageSize) -> Bool {
  var runs = 0, wholes = 0
  for copied in unlocked {
    first = copied.partition_point(page => page < span.first_page(page_size))
    end = copied.partition_point(page => page <= span.last_page(page_size))
    if end - first == span.page_count(page_size) {
      wholes += 1
      continue
    }

    for at in first..end {
      if at == first or copied[at] > copied[at - 1] + 1 { runs += 1 }
    }
  }

  runs > wholes
}

fn can_pin(block: Block, need: Need, page_size: PageSize) -> Bool {
  (block.span.start - need.offset) % min(need.alignment, page_size) == 0
}

// Returns the sets of blocks that are worth pinning if a large one was written.
fn pins_for_large(
  blocks: Blocks,
  groups: [Group],
  needs: [Need],
  unlocked: [List<Address>],
  page_size: PageSize,
) -> List<Set<Size>> {
  if not groups.has(:written_large) { return [] }

  // Pinning just the sparse blocks lets the other large ones be packed. Pinning all but the small
  // written ones keeps together whatever else shares a copied page now.
  in_order = unlocked.map(copied => copied.sorted())
  var sparse = Set<Size>(), all_but_small = Set<Size>()
  for at, block in blocks.all {
    if groups[at] == :written or not can_pin(block, needs[at], page_size) { continue }

    _ = all_but_small.add(at)
    if groups[at] == :written_large and is_sparse(block.span, in_order, page_size) {
      _ = sparse.add(at)
    }
  }

  [sparse, all_but_small].filter(pins => not pins.is_empty())
}

// The pages that the same owners have copied, as positions in the list of copied pages.
data Circle { owner_count: Size, pages: List<Size> }

// Returns the circles, with the most owners first.
fn circles_of(unlocked: [List<Address>], pages: [CopiedPage]) -> List<Circle> {
  var copiers = Map<Address, List<Size>>()
  for owner, copied in unlocked {
    for page in copied { copiers.get_or_insert(page, []).push(owner) }
  }

  var by_copiers = Map<List<Size>, List<Size>>()
  for at, page in pages {
    same = copiers.get(page.page) else panic("some owner has each page")
    by_copiers.get_or_insert(same, []).push(at)
  }

  circles = by_copiers.map((same, shared) => Circle { owner_count: same.size, pages: shared })
  circles.sorted_by(circle => -circle.owner_count)
}

// An order for the written blocks, and those that may be worth pinning along with it. With no
// circles, they're all packed together.
data Order { circles: Map<Size, Size> = Map(), written_by_some: Set<Size> = Set() }

// A block is in the first circle that may write it. Pinning those that only some write keeps their
// cost as it is, however the writers overlap.
fn order_by(
  ranked: [Circle],
  blocks: Blocks,
  needs: [Need],
  pages: [CopiedPage],
  page_size: PageSize,
) -> Order {
  var order = Order {}
  for rank, circle in ranked {
    for suspect in circle.pages.flat_map(page => pages[page].possible_writes(blocks)) {
      at = suspect.block
      _ = order.circles.get_or_insert(at, rank)
      is_by_some = circle.owner_count < ranked[0].owner_count
      if is_by_some and can_pin(blocks.all[at], needs[at], page_size) {
        _ = order.written_by_some.add(at)
      }
    }
  }

  order
}

// Returns each order with each set of pins, with and without a new page, and with the plainest
// first. `unlocked` has each owner's copies that a layout may save, and `pages` has just their
// pages.
pub fn worth_trying(
  blocks: Blocks,
  groups: [Group],
  needs: [Need],
  unlocked: [List<Address>],
  pages: [CopiedPage],
  page_size: PageSize,
) -> List<Arrangement> {
  var orders: List<Order> = [Order {}]
  ranked = circles_of(unlocked, pages)
  if ranked.size > 1 {
    orders.push(order_by(ranked, blocks, needs, pages, page_size))
  }

  var for_any_order: List<Set<Size>> = [Set()]
  for_any_order += pins_for_large(blocks, groups, needs, unlocked, page_size)

  var found = List<Arrangement>()
  for order in orders {
    var pin_sets = copy for_any_order
    if not order.written_by_some.is_empty() {
      for pins in for_any_order { pin_sets.push_unique(pins.union(order.written_by_some)) }
    }

    for pins in pin_sets {
      // The plainest has no gaps, since nothing is pinned and nobody's writes have to be kept
      // apart.
      is_plainest = found.is_empty()
      found.push(Arrangement { pins, circles: order.circles })
      if not is_plainest {
        found.push(Arrangement { pins, circles: order.circles, starts_new_page: true })
      }
    }
  }

  found
}

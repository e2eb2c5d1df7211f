// Proposes a layout in which the variables that change are close together. Each stays in its own
// section, and they gather where .data meets .bss, since the loader copies that page anyway.
import ./alignments { alignments_of, keeps_all_aligned, needs_of }
import ./arrangements
import ./blocks { Blocks }
import ./elf { Library }
import ./estimate
import ./groups { Group, groups_of }
import ./hints { Hints, allows_lowering }
import ./layout { Layout, Need, are_apart, fits }
import ./placing { place_section }
import ./spans { Address, Alignment, PageSize, Span }
import ./suspects { CopiedPage }

// Each list has an entry for each block.
pub data Proposal {
  places: List<Span>,
  alignments: List<Alignment>,
  printed_groups: List<Group>,  // by every copied page, so not always those that gave the order
  copies_after: Int,            // the estimate
}

// Returns the pages that have a copy that a layout may save.
fn savable_pages(unlocked: [List<Address>], pages: [CopiedPage]) -> List<CopiedPage> {
  var owned = Set<Address>()
  for copied in unlocked { owned.extend(copied) }
  pages.filter(page => owned.has(page.page))
}

spec fn is_valid(places: [Span], needs: [Need]) -> Bool {
  places.size == needs.size
    and (every at, place in places { fits(place, needs[at]) })
    and every i, a in places {
      every j, b in places {
        if i != j { are_apart(a, b) }
      }
    }
}

// Returns the places of the arrangement that has the lowest estimate, and that estimate.
fn best_layout(
  needs: [Need],
  blocks: Blocks,
  hints: Hints,
  unlocked: [List<Address>],
  pages: [CopiedPage],
  library: Library,
  page_size: PageSize,
) -> (List<Span>, Int) {
  claim if succeeds { is_valid(result.0, needs) }

  // The order goes by just the pages where there's something to save. So a page that only a locked
  // process has copied can make a block `written` in the plan, and yet not move it.
  savable = savable_pages(unlocked, pages)
  ordering_groups = groups_of(blocks, hints, savable, library, page_size)
  candidates =
    arrangements.worth_trying(blocks, ordering_groups, needs, unlocked, savable, page_size)
  var best: (List<Span>, Int)? = none
  for arrangement in candidates {
    var layout = Layout.new(needs)
    for position in 0..library.sections.size {
      place_section(edit layout, position, blocks, ordering_groups, arrangement, library, page_size)
    }

    places = layout.finish()
    copies = estimate.copies_after(places, unlocked, pages, blocks, library, page_size)

    // The first wins a tie, so nothing is pinned unless that saves something.
    if best is some((_, fewest)) and fewest <= copies { continue }
    best = (places, copies)
  }

  best else panic("there's always an arrangement")
}

// `pages` has every copy, and `unlocked` has each owner's that a layout may save.
pub fn propose(
  blocks: Blocks,
  hints: Hints,
  unlocked: [List<Address>],
  pages: [CopiedPage],
  library: Library,
  page_size: PageSize,
) -> Proposal {
  // Every block has one place, of its own size, and no two places overlap.
  claim if succeeds { result.places.size == blocks.all.size }
  claim if succeeds {
    every at, place in result.places { place.size() == blocks.all[at].span.size() }
  }

  claim if succeeds {
    every i, a in result.places {
      every j, b in result.places {
        if i != j { are_apart(a, b) }
      }
    }
  }

  // Each place is aligned to what the hints state, and to what the block had unless they allow
  // less.
  claim if succeeds {
    every at, place in result.places {
      had = if allows_lowering(hints, at, blocks.all[at]) { 1 } else { blocks.all[at].alignment }
      place.start % result.alignments[at] == 0
        and result.alignments[at] == max(had, hints.alignments.get(at) else 1)
    }
  }

  // So it's a multiple of each of those.
  claim if succeeds {
    every at, place in result.places {
      (allows_lowering(hints, at, blocks.all[at]) or place.start % blocks.all[at].alignment == 0)
        and place.start % (hints.alignments.get(at) else 1) == 0
    }
  }

  // Bytes that have no name may be several variables, and each of those stays aligned too. No hint
  // can name such a block.
  claim if succeeds {
    every at, block in blocks.all {
      if block.is_unnamed() and not hints.alignments.has(at) {
        shift = result.places[at].start - block.span.start
        keeps_all_aligned(block.span, shift, library.sections[block.section])
      }
    }
  }

  claim if succeeds {
    result.printed_groups == groups_of(blocks, hints, pages, library, page_size)
  }

  printed_groups = groups_of(blocks, hints, pages, library, page_size)
  needs = needs_of(blocks, hints, library)
  alignments = alignments_of(blocks, hints)
  (places, copies_after) = best_layout(needs, blocks, hints, unlocked, pages, library, page_size)
  Proposal { places, alignments, printed_groups, copies_after }
}

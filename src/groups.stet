// Sorts the blocks into groups, by how likely they are to be written.
import ./blocks { Blocks }
import ./elf { Library }
import ./hints { Hints }
import ./spans { PageSize }
import ./suspects { CopiedPage, may_be_written }

// The groups, from the farthest from where .data meets .bss to the nearest.
pub table Group | label: Str {
  quiet         | "quiet"
  may_change    | "may change"  // it's hinted or relocated, but on no copied page
  written_large | "written"     // it has pages of its own, which mustn't come between the others
  written       | "written"
}

spec fn may_be_written_on_any(at: Size, pages: [CopiedPage], blocks: Blocks) -> Bool {
  any page in pages {
    any suspect in page.suspects {
      suspect.block == at and may_be_written(suspect, page, blocks)
    }
  }
}

pub fn groups_of(
  blocks: Blocks,
  hints: Hints,
  pages: [CopiedPage],
  library: Library,
  page_size: PageSize,
) -> List<Group> {
  claim result.size == blocks.all.size
  claim every at, group in result {
    (group is :written | :written_large) == may_be_written_on_any(at, pages, blocks)
  }

  // Any other constant is quiet, unless the loader writes to it.
  claim every at, group in result {
    if hints.behaviors.get(at) == :constant and not library.relocates(blocks.all[at].span) {
      group == :quiet or may_be_written_on_any(at, pages, blocks)
    }
  }

  var written = Set<Size>()
  for done, page in pages {
    invariant every at: Size {
      written.has(at) == may_be_written_on_any(at, pages[..done], blocks)
    }

    written.extend(page.possible_writes(blocks).map(suspect => suspect.block))
  }

  List.filled_by(blocks.all.size, at => {
    span = blocks.all[at].span
    if written.has(at) {
      return if span.size() > page_size { Group.written_large } else { :written }
    }

    if hints.says(at, :changes) or library.relocates(span) { :may_change } else { :quiet }
  })
}

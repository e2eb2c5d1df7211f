// Turns the page flags of /proc/PID/pagemap into the pages that were copied. The flags are
// described in the kernel's Documentation/admin-guide/mm/pagemap.rst.
import ./elf { Segment }
import ./spans { Address, PageSize }

pub const entry_size = 8

data Flags {
  is_present: Bool,
  is_swapped: Bool,
  is_file: Bool,
  is_guard: Bool,  // a guard region has no memory, but is marked as swapped
  is_exclusive: Bool,
}

fn Flags.of(entry: u64) -> Flags {
  Flags {
    is_present: ((entry >> 63) & 1) == 1,
    is_swapped: ((entry >> 62) & 1) == 1,
    is_file: ((entry >> 61) & 1) == 1,
    is_guard: ((entry >> 58) & 1) == 1,
    is_exclusive: ((entry >> 56) & 1) == 1,
  }
}

type PageState =
  | untouched
  | shared
  | own_copy
  | forked_copy  // a copy that was made before a fork, which the relatives still share
  // A page of .bss that was only read is the kernel's page of zeros. It has the same flags as a
  // forked copy, and only root could tell them apart.
  | zeros_or_forked

fn PageState.is_copy(self) -> Bool { self is :own_copy | :forked_copy }

fn classify(entry: u64, is_from_file: Bool) -> PageState {
  // A page of the file (bit 61) is never a copy, and nor is one that's neither in memory (bit 63)
  // nor in swap (bit 62).
  claim if (entry & (1 << 61)) != 0 or entry < 1 << 62 { not result.is_copy() }

  // Memory that's in RAM, isn't the file's, and is only this process's (bit 56) is always a copy.
  claim if entry >> 61 == 0b100 and (entry & (1 << 56)) != 0 { result == :own_copy }

  flags = Flags.of(entry)
  if flags.is_file { return :shared }
  if flags.is_swapped and not flags.is_guard { return :own_copy }
  if not flags.is_present { return :untouched }
  if flags.is_exclusive { return :own_copy }
  if is_from_file { :forked_copy } else { :zeros_or_forked }
}

// What one load of the library has copied. Pages are numbered by the library's own addresses.
pub data Load {
  own_copies: Set<Address> = Set(),
  forked_copies: Set<Address> = Set(),
  unclear_count: Int = 0,
}

// Takes the pagemap's entries for the pages of a segment.
pub fn Load.add_segment(edit self, segment: Segment, entries: [u8], page_size: PageSize) {
  require entries.size == segment.span.page_count(page_size) * entry_size

  first_page = segment.span.first_page(page_size)
  for at in 0..entries.size / entry_size {
    page = first_page + at
    entry = entries.le64(at * entry_size) else panic("there's an entry for each page")
    match classify(entry, is_from_file: page * page_size < segment.file_end()) {
      :own_copy => _ = @own_copies.add(page)
      :forked_copy => _ = @forked_copies.add(page)
      :zeros_or_forked => @unclear_count += 1
      :untouched | :shared => {}
    }
  }
}

// Returns the pages that each owner has copied. The flags don't say which relatives share a forked
// copy, so all of those count as one owner's, which is the least that they can cost.
pub fn copies_by_owner(loads: [Load]) -> List<List<Address>> {
  var forked = Set<Address>()
  for load in loads { forked.add_all(load.forked_copies) }
  loads.map(load => load.own_copies.keys()) + [forked.keys()]
}

// Turns the page flags of /proc/PID/pagemap into the pages that were copied. The flags are
// described in the kernel's Documentation/admin-guide/mm/pagemap.rst.
import ./elf { Segment }
import ./spans { Address, PageSize, Span }

pub const entry_size = 8

data Flags {
  is_present: Bool,
  is_swapped: Bool,
  is_file: Bool,
  is_guard: Bool,  // a guard region has no memory, but is marked as swapped
  is_exclusive: Bool,
}

fn Flags.of(entry: u64) -> Flags {
  Flags {
    is_present: ((entry >> 63) & 1) == 1,
    is_swapped: ((entry >> 62) & 1) == 1,
    is_file: ((entry >> 61) & 1) == 1,
    is_guard: ((entry >> 58) & 1) == 1,
    is_exclusive: ((entry >> 56) & 1) == 1,
  }
}

type PageState =
  | untouched
  | shared
  | own_copy
  | forked_copy  // a copy that was made before a fork, which the relatives still share
  | in_swap      // a copy, which relatives may or may not share
  // A page of .bss that was only read is the kernel's page of zeros. It has the same flags as a
  // forked copy, and only root could tell them apart.
  | zeros_or_forked

// These say what an entry means, without the code's `Flags`. Its top three bits are for a page
// that's in RAM, in swap and the file's.
pub spec fn has_bit(entry: u64, bit: Int) -> Bool { (entry >> bit) % 2 == 1 }

// The page isn't the file's, and it's in swap (62) but no guard (58).
pub spec fn shows_swap(entry: u64) -> Bool {
  not has_bit(entry, 61) and has_bit(entry, 62) and not has_bit(entry, 58)
}

// The page isn't the file's, and it's in RAM (63) and only this process's (56).
pub spec fn shows_own_copy(entry: u64) -> Bool {
  has_bit(entry, 63) and not has_bit(entry, 61) and not shows_swap(entry) and has_bit(entry, 56)
}

// The page is in RAM and isn't the file's, but others may have it too.
pub spec fn shows_common_memory(entry: u64) -> Bool {
  has_bit(entry, 63) and not has_bit(entry, 61) and not shows_swap(entry) and not has_bit(entry, 56)
}

fn classify(entry: u64, is_from_file: Bool) -> PageState {
  claim (result == :own_copy) == shows_own_copy(entry)
  claim (result == :in_swap) == shows_swap(entry)
  claim (result == :forked_copy) == (shows_common_memory(entry) and is_from_file)
  claim (result == :zeros_or_forked) == (shows_common_memory(entry) and not is_from_file)

  flags = Flags.of(entry)
  if flags.is_file { return :shared }
  if flags.is_swapped and not flags.is_guard { return :in_swap }
  if not flags.is_present { return :untouched }
  if flags.is_exclusive { return :own_copy }
  if is_from_file { :forked_copy } else { :zeros_or_forked }
}

// What one load of the library has copied. Pages are numbered by the library's own addresses.
pub data Load {
  base: Int,  // A fork keeps this address, so the loads that have it are taken for one family.
  own_copies: Set<Address> = Set(),
  forked_copies: Set<Address> = Set(),
  in_swap: Set<Address> = Set(),
  unclear_count: Int = 0,
  is_locked: Bool = false,  // its process has locked some data, of this load or another
}

// Returns the entry for a page of the segment. Any other page is taken to have no memory.
pub spec fn entry_for(page: Int, segment: Segment, entries: [u8], page_size: PageSize) -> u64 {
  at = page - segment.span.start / page_size
  if 0 <= at < entries.size / 8 { entries.le64(8 * at) else 0 } else { 0 }
}

// Returns a segment's entries, with no memory on any page that none of these parts touches.
pub fn entries_within(
  parts: [Span],
  segment: Segment,
  entries: [u8],
  page_size: PageSize,
) -> List<u8> {
  require entries.size == segment.span.page_count(page_size) * entry_size
  claim result.size == entries.size
  claim every at, byte in result {
    page = segment.span.start / page_size + at / 8
    is_kept = any part in parts { part.start / page_size <= page <= (part.end - 1) / page_size }
    byte == if is_kept { entries[at] } else { 0 }
  }

  first_page = segment.span.first_page(page_size)
  var kept = List.filled(entries.size, u8(0))
  for part in parts {
    start = max(part.first_page(page_size) - first_page, 0) * entry_size
    end = min((part.last_page(page_size) + 1 - first_page) * entry_size, entries.size)
    for at in start..end { kept[at] = entries[at] }
  }

  kept
}

// Takes the pagemap's entries for the pages of a segment.
pub fn Load.add_segment(edit self, segment: Segment, entries: [u8], page_size: PageSize) {
  require entries.size == segment.span.page_count(page_size) * entry_size

  // Just the pages whose own entries show a copy are added. Past the file's bytes, common memory
  // may be the page of zeros, so it's never added.
  claim every page: Address {
    @own_copies.has(page)
      == ((old @own_copies).has(page)
        or shows_own_copy(entry_for(page, segment, entries, page_size)))
  }

  claim every page: Address {
    @forked_copies.has(page)
      == ((old @forked_copies).has(page)
        or shows_common_memory(entry_for(page, segment, entries, page_size))
          and page * page_size < segment.span.start + segment.file_size)
  }

  claim every page: Address {
    @in_swap.has(page)
      == ((old @in_swap).has(page) or shows_swap(entry_for(page, segment, entries, page_size)))
  }

  first_page = segment.span.first_page(page_size)
  for at in 0..entries.size / entry_size {
    invariant every page: Address {
      @own_copies.has(page)
        == ((old @own_copies).has(page)
          or page < first_page + at
            and shows_own_copy(entry_for(page, segment, entries, page_size)))
    }

    invariant every page: Address {
      @forked_copies.has(page)
        == ((old @forked_copies).has(page)
          or page < first_page + at
            and shows_common_memory(entry_for(page, segment, entries, page_size))
            and page * page_size < segment.file_end())
    }

    invariant every page: Address {
      @in_swap.has(page)
        == ((old @in_swap).has(page)
          or page < first_page + at and shows_swap(entry_for(page, segment, entries, page_size)))
    }

    page = first_page + at
    entry = entries.le64(at * entry_size) else panic("there's an entry for each page")
    match classify(entry, is_from_file: page * page_size < segment.file_end()) {
      :own_copy => _ = @own_copies.add(page)
      :forked_copy => _ = @forked_copies.add(page)
      :in_swap => _ = @in_swap.add(page)
      :zeros_or_forked => @unclear_count += 1
      :untouched | :shared => {}
    }
  }
}

pub spec fn shows_private_memory(entry: u64) -> Bool {
  shows_own_copy(entry) or shows_common_memory(entry)
}

// Returns the parts of the segment whose pages are in RAM and aren't the file's. Reading any other
// page could map it into the process. Neighbors are joined, up to `most_pages` of them.
pub fn comparable_pieces(
  segment: Segment,
  entries: [u8],
  page_size: PageSize,
  most_pages: Int,
) -> List<Span> {
  require entries.size == segment.span.page_count(page_size) * entry_size

  // A byte is read just if it's in the segment, and its own page is in RAM and isn't the file's.
  claim every address: Address {
    (any piece in result { piece.start <= address < piece.end })
      == (segment.span.start <= address < segment.span.end
        and shows_private_memory(entry_for(address / page_size, segment, entries, page_size)))
  }

  var pieces = List<Span>()
  for at in 0..entries.size / entry_size {
    invariant every address: Address {
      (any piece in pieces { piece.start <= address < piece.end })
        == (segment.span.start <= address < segment.span.end
          and address / page_size < segment.span.start / page_size + at
          and shows_private_memory(entry_for(address / page_size, segment, entries, page_size)))
    }

    entry = entries.le64(at * entry_size) else panic("there's an entry for each page")
    if classify(entry, is_from_file: true) is not :own_copy | :forked_copy { continue }

    page = segment.span.first_page(page_size) + at
    start = max(page * page_size, segment.span.start)
    end = min((page + 1) * page_size, segment.span.end)
    if edit pieces.last() is some(last)
        and last.end == start
        and last.page_count(page_size) < most_pages {
      last = Span { start: last.start, end }
    } else {
      pieces.push(Span { start, end })
    }
  }

  pieces
}

pub spec fn family_shares(base: Int, page: Address, loads: [Load]) -> Bool {
  any load in loads { load.base == base and load.forked_copies.has(page) }
}

// Counts the different addresses of the loads that have a forked copy of the page.
pub spec fn families_sharing(page: Address, loads: [Load]) -> Int {
  last = loads.last() else return 0
  before = loads[..loads.size - 1]
  is_new = last.forked_copies.has(page) and not family_shares(last.base, page, before)
  families_sharing(page, before) + Int(is_new)
}

// A copy in swap may be the very one that a relative has. So it's only charged if the family has
// none in RAM, and then to the first load that has it.
pub spec fn is_charged_elsewhere(at: Int, page: Address, base: Int, others: [Load]) -> Bool {
  any other_at, other in others {
    other.base == base
      and (other.own_copies.has(page)
        or other.forked_copies.has(page)
        or other_at < at and other.in_swap.has(page))
  }
}

pub spec fn pays_for(at: Int, page: Address, loads: [Load]) -> Bool {
  load = loads.get(at) else return false
  load.own_copies.has(page)
    or load.in_swap.has(page) and not is_charged_elsewhere(at, page, load.base, loads)
}

// Each load pays for its own copy of a page, and each family pays once for a forked one.
pub spec fn copies_of(page: Address, loads: [Load]) -> Int {
  range_list(0, loads.size).count(at => pays_for(at, page, loads)) + families_sharing(page, loads)
}

// Returns the pages that the load at this position pays for by itself.
fn own_pages(at: Size, loads: [Load]) -> Set<Address> {
  require at < loads.size
  claim every page: Address { result.has(page) == pays_for(at, page, loads) }

  load = loads[at]
  var in_swap = copy load.in_swap
  for other_at, other in loads {
    invariant every page: Address {
      in_swap.has(page)
        == (load.in_swap.has(page)
          and not is_charged_elsewhere(at, page, load.base, loads[..other_at]))
    }

    if other.base != load.base { continue }

    in_swap.retain(page => {
      is_in_ram = other.own_copies.has(page) or other.forked_copies.has(page)
      not is_in_ram and not (other_at < at and other.in_swap.has(page))
    })
  }

  load.own_copies.union(in_swap)
}

// Returns the pages that each family has a forked copy of.
fn forked_by_family(loads: [Load]) -> Map<Int, Set<Address>> {
  claim every base, _ in result { loads.any(load => load.base == base) }
  claim every base: Int {
    every page: Address {
      (result.get(base) is some(pages) and pages.has(page)) == family_shares(base, page, loads)
    }
  }

  claim every page: Address {
    result.values().count(pages => pages.has(page)) == families_sharing(page, loads)
  }

  var forked = Map<Int, Set<Address>>()
  for at, load in loads {
    invariant every base: Int {
      every page: Address {
        (forked.get(base) is some(pages) and pages.has(page))
          == family_shares(base, page, loads[..at])
      }
    }

    invariant every page: Address {
      forked.values().count(pages => pages.has(page)) == families_sharing(page, loads[..at])
    }

    forked.get_or_insert(load.base, Set()).add_all(load.forked_copies)
  }

  forked
}

// Returns the pages that each owner has copied. The flags don't say which relatives share a forked
// copy, so all of a family's count as one owner's, which is the least that they can cost. The
// loads come first, and then the families, in the order of their first loads.
pub fn copies_by_owner(loads: [Load]) -> List<List<Address>> {
  // Each load owns its own copies, each later owner has one family's forked ones, and none has a
  // page twice.
  claim result.size >= loads.size
  claim every at in 0..loads.size {
    every page: Address { result[at].count_of(page) == Int(pays_for(at, page, loads)) }
  }

  claim every pages in result[loads.size..] {
    any load in loads {
      every page: Address {
        pages.count_of(page) == Int(family_shares(load.base, page, loads))
      }
    }
  }

  claim every page: Address {
    result.count(pages => pages.has(page)) == copies_of(page, loads)
  }

  claim every pages in result { pages.all_distinct(page => page) }

  own = List.filled_by(loads.size, at => own_pages(at, loads).keys())
  families = forked_by_family(loads)
  forked = families.values().map(pages => pages.keys())
  prove every at, base in families.keys() {
    loads.any(load => load.base == base) and every page: Address {
      forked[at].count_of(page) == Int(family_shares(base, page, loads))
    }
  }

  prove every page: Address {
    own.count(pages => pages.has(page))
      == range_list(0, loads.size).count(at => pays_for(at, page, loads))
  }

  prove every page: Address {
    forked.count(pages => pages.has(page)) == families_sharing(page, loads)
  }

  own + forked
}

// Returns each owner's copies, but for those that a locked process has or shares. The kernel copies
// a locked page whether or not it's written, so no layout can be counted on to save one.
pub fn unlocked_copies(loads: [Load]) -> List<List<Address>> {
  var owners = copies_by_owner(loads)
  families = Set.of(loads.map(load => load.base)).keys()
  for at, load in loads {
    if not load.is_locked { continue }

    owners[at].clear()
    family = families.find(load.base) else panic("each load has a family")
    owners[loads.size + family].retain(page => not load.forked_copies.has(page))
  }

  owners
}

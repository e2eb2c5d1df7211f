// Works out which bytes of a load's data are still the library's own, since a process may have put
// other memory in place of some.
import ./elf { Library, Segment }
import ./maps { FileIdentity, Mapping, maps_byte }
import ./spans { Address, PageSize, Span }

// A byte of the library's data is its own if it's from the file, as the loader would have mapped
// it. Past the pages that have the file's bytes, any private memory that's no file's may be .bss.
pub spec fn has_own_byte(
  mapping: Mapping,
  address: Int,
  file: FileIdentity,
  segment: Segment,
  base: Int,
  page_size: PageSize,
) -> Bool {
  is_past_file = segment.file_size == 0
    or address >= (segment.span.start + segment.file_size).round_up(page_size)
  segment.span.start <= address < segment.span.end
    and mapping.span.start <= base + address < mapping.span.end
    and (maps_byte(
      [mapping],
      base + address,
      file,
      segment.file_offset + address - segment.span.start,
    ) or mapping.is_private and mapping.inode == 0 and is_past_file)
}

// Returns the bytes of the segment that this mapping has, by the library's addresses.
fn part_in(mapping: Mapping, segment: Segment, base: Int) -> Span? {
  if not mapping.overlaps(segment, base) { return none }
  Span {
    start: max(mapping.span.start - base, segment.span.start),
    end: min(mapping.span.end - base, segment.span.end),
  }
}

// Returns those of them that aren't other memory.
fn own_part_in(
  mapping: Mapping,
  file: FileIdentity,
  segment: Segment,
  base: Int,
  page_size: PageSize,
) -> Span? {
  claim every address: Address {
    (result is some(part) and part.start <= address < part.end)
      == has_own_byte(mapping, address, file, segment, base, page_size)
  }

  part = try part_in(mapping, segment, base)
  if not mapping.is_private { return none }
  if mapping.lines_up_with(file, segment, base) { return part }
  if mapping.inode != 0 { return none }
  if segment.file_size == 0 { return part }

  start = max(part.start, segment.file_end().round_up(page_size))
  Span.sized(start, part.end - start)
}

// What a load has where the library's data should be.
pub data OwnData {
  base: Int,
  parts: List<Span> = [],     // neighbors are joined, so a change of protection doesn't show
  is_overlaid: Bool = false,  // other memory has taken the place of some of the data
}

pub fn OwnData.of(
  mappings: [Mapping],
  file: FileIdentity,
  library: Library,
  base: Int,
  page_size: PageSize,
) -> OwnData {
  // Its parts are just the bytes that are still the library's own.
  claim every address: Address {
    (any part in result.parts { part.start <= address < part.end })
      == any segment in library.segments {
        segment.is_writable and any mapping in mappings {
          has_own_byte(mapping, address, file, segment, base, page_size)
        }
      }
  }

  var found = OwnData { base }
  for segment in library.segments {
    if not segment.is_writable { continue }

    for mapping in mappings {
      own = own_part_in(mapping, file, segment, base, page_size)
      if own != part_in(mapping, segment, base) { found.is_overlaid = true }

      part = own else continue
      if edit found.parts.last() is some(last) and last.end == part.start {
        last = Span { start: last.start, end: part.end }
      } else {
        found.parts.push(part)
      }
    }
  }

  found
}

// Returns whether any of these mappings has a byte of the load's own data.
pub fn is_in_any(
  mappings: [Mapping],
  file: FileIdentity,
  library: Library,
  base: Int,
  page_size: PageSize,
) -> Bool {
  claim result == any segment in library.segments {
    segment.is_writable and any mapping in mappings {
      any address: Address {
        has_own_byte(mapping, address, file, segment, base, page_size)
      }
    }
  }

  library.segments.any(segment => {
    segment.is_writable
      and mappings.any(mapping => own_part_in(mapping, file, segment, base, page_size) is not none)
  })
}

// Reads /proc/PID/maps and smaps, and finds where the process has loaded a library.
import ./elf { Library, Segment }
import ./spans { PageSize, Span }

pub data Mapping {
  span: Span,
  is_writable: Bool,
  is_executable: Bool,
  is_private: Bool,
  file_offset: Int?,  // none if it's too large for any file, as a device's can be
  device: u64,
  inode: u64,
  path: Text,
}

// Which file the library is. `path` has its links resolved.
pub data FileIdentity { device: u64, inode: u64, path: Text }

pub data BadLine { line: Text }

fn hex(digits: Str?) -> Int? { (try digits).parse_digits(16) }

// Packs the two numbers as stat does.
fn device_number(major: u32, minor: u32) -> u64 {
  (u64(major & 0xffff_f000) << 32)
    | (u64(major & 0xfff) << 8)
    | (u64(minor & 0xffff_ff00) << 12)
    | u64(minor & 0xff)
}

// The kernel makes up a device for btrfs, overlayfs and the like. Its major number is 0.
fn is_disk(device: u64) -> Bool { (device & device_number(0xffff_ffff, 0)) != 0 }

// A line looks like "7f00-7f80 rw-p 00002000 fe:00 3262      /usr/lib/libc.so.6".
fn parse_line(line: Str) -> Mapping? {
  var fields = List<Str>(), rest = line
  for _ in 0..5 {
    (field, after) = rest.cut(' ')
    fields.push(field)
    rest = after else ""
  }

  (start, end) = fields[0].cut('-')
  first = try hex(start)
  [_, write, execute, sharing] = fields[1].bytes else return none
  (major, minor) = fields[3].cut(':')
  Mapping {
    span: try Span.sized(first, (try hex(end)) - first),
    is_writable: write == 'w',
    is_executable: execute == 'x',
    is_private: sharing == 'p',
    file_offset: hex(fields[2]),
    device: device_number(try u32.of(try hex(major)), try u32.of(try hex(minor))),
    inode: try fields[4].to_u64(),
    path: rest.trim_start(),
  }
}

// Returns the mappings in order of address. It leaves out the kernel's, such as [vsyscall].
pub fn parse(text: Str) -> List<Mapping> {
  var mappings = List<Mapping>()
  for line in text.split('\n') {
    if line.is_empty() or line.ends_with(" [vsyscall]") { continue }
    mappings.push(parse_line(line) else fail BadLine { line })
  }

  mappings
}

// Returns the mappings that smaps shows as locked. It has the lines of maps, each followed by
// fields such as "VmFlags: rd wr lo".
pub fn parse_locked(text: Str) -> List<Mapping> {
  var locked = List<Mapping>(), header = ""
  for line in text.split('\n') {
    (name, rest) = line.cut(' ')
    if not name.ends_with(":") { header = line }
    if name == "VmFlags:" and rest is some(flags) and flags.words().has("lo") {
      locked += parse(header)
    }
  }

  locked
}

// On btrfs and overlayfs, maps can show another device than stat does, so the path will do instead.
// But two disks never have the same file.
fn Mapping.is_of(self, file: FileIdentity) -> Bool {
  may_be_same_device = not is_disk(@device) or not is_disk(file.device)
  @inode == file.inode and (@device == file.device or may_be_same_device and @path == file.path)
}

// Returns whether the process has a file that was at the library's path until it was replaced.
pub fn has_older_copy(mappings: [Mapping], file: FileIdentity) -> Bool {
  deleted = "{file.path} (deleted)"
  mappings.any(mapping => mapping.path == deleted and not mapping.is_of(file))
}

fn mapping_at(mappings: [Mapping], address: Int) -> read Mapping? {
  mapping = try mappings.get(mappings.partition_point(each => each.span.end <= address))
  if mapping.span.has(address) { mapping } else { none }
}

// The byte at this address is private, and comes from that offset of this very file.
pub spec fn maps_byte(mappings: [Mapping], address: Int, file: FileIdentity, offset: Int) -> Bool {
  any mapping in mappings {
    mapping.span.start <= address < mapping.span.end
      and mapping.is_private
      and mapping.inode == file.inode
      and (mapping.device == file.device
        or mapping.path == file.path and not (is_disk(mapping.device) and is_disk(file.device)))
      and mapping.file_offset is some(first)
      and first + address - mapping.span.start == offset
  }
}

pub spec fn maps_segment(
  mappings: [Mapping],
  base: Int,
  file: FileIdentity,
  segment: Segment,
) -> Bool {
  every at in 0..min(segment.file_size, segment.span.size()) {
    maps_byte(mappings, base + segment.span.start + at, file, segment.file_offset + at)
  }
}

// Returns whether this maps the file at the addresses that the loader would give the segment.
pub fn Mapping.lines_up_with(self, file: FileIdentity, segment: Segment, base: Int) -> Bool {
  @is_of(file) and @file_offset == segment.file_offset + @span.start - base - segment.span.start
}

// A process can map the file without loading it, as a debugger does. So this checks that every byte
// of a writable segment is where the loader would put it. The mappings may be split or merged.
fn has_data(mappings: [Mapping], file: FileIdentity, segment: Segment, base: Int) -> Bool {
  claim if result { maps_segment(mappings, base, file, segment) }

  var address = base + segment.span.start
  while address < base + segment.span.end {
    mapping = mapping_at(mappings, address) else return false
    if not mapping.is_private { return false }

    is_from_file = address < base + segment.file_end()
    if is_from_file and not mapping.lines_up_with(file, segment, base) { return false }

    address = mapping.span.end
  }

  true
}

pub fn Mapping.overlaps(self, segment: Segment, base: Int) -> Bool {
  @span.start < base + segment.span.end and base + segment.span.start < @span.end
}

// One plain mapping of the whole file can have the data in the right place too. But it isn't
// writable, and it doesn't have the code in a mapping of its own. A load has at least one of those,
// even if the library has since made its data read-only, or moved its code.
fn is_by_loader(mappings: [Mapping], file: FileIdentity, library: Library, base: Int) -> Bool {
  writable = library.segments.filter(segment => segment.is_writable)
  is_still_writable = writable.all(segment => {
    library.relro is some(relro) and relro.covers(segment.span) or mappings.any(mapping => {
      // Memory that's no file's may only happen to be where .bss would.
      is_telling = mapping.is_of(file) or segment.file_size == 0
      mapping.is_writable and is_telling and mapping.overlaps(segment, base)
    })
  })

  is_still_writable or library.segments.any(code => {
    mapping = mapping_at(mappings, base + code.span.start) else return false
    code.is_executable
      and mapping.lines_up_with(file, code, base)
      and not writable.any(segment => mapping.overlaps(segment, base))
  })
}

fn is_loaded_at(mappings: [Mapping], file: FileIdentity, library: Library, base: Int) -> Bool {
  library.segments.all(segment => {
    if segment.is_writable { return has_data(mappings, file, segment, base) }

    mapping = mapping_at(mappings, base + segment.span.start) else return false
    if not segment.is_executable { return true }

    // Code needn't come from the file, since some programs move it to huge pages. If it does, it's
    // the right part, and its mapping only takes in the data if that's all been made writable.
    has_data_too =
      library.segments.any(other => other.is_writable and mapping.overlaps(other, base))
    mapping.is_executable
      and (not mapping.is_of(file)
        or mapping.lines_up_with(file, segment, base) and (mapping.is_writable or not has_data_too))
  })
}

// Returns the bases that would put some of this mapping in a segment, where the loader would.
fn Mapping.possible_bases(self, file: FileIdentity, library: Library) -> List<Int> {
  if not @is_of(file) { return [] }

  offset = @file_offset else return []
  library.segments.filter_map(segment => {
    base = @span.start - offset + segment.file_offset - segment.span.start
    if @overlaps(segment, base) { base } else { none }
  })
}

// The loader maps each segment by itself, so what's left of one is within its pages of the file.
fn Mapping.is_piece_of(
  self,
  file: FileIdentity,
  segment: Segment,
  base: Int,
  page_size: PageSize,
) -> Bool {
  @is_private
    and (@is_executable or not segment.is_executable)
    and @lines_up_with(file, segment, base)
    and base + segment.span.start.round_down(page_size) <= @span.start
    and @span.end <= base + segment.file_end().round_up(page_size)
}

// A plain mapping of the file runs on from one segment into the place of another.
fn Mapping.runs_on(self, file: FileIdentity, library: Library, base: Int) -> Bool {
  if not library.segments.any(segment => @lines_up_with(file, segment, base)) { return false }

  covered = library.segments.filter(segment => @overlaps(segment, base))
  covered.size > 1
    or covered.any(segment => not segment.is_writable and not @lines_up_with(file, segment, base))
}

// Another library's code may only happen to be there, but then it would seldom start there too.
fn has_moved_code(
  mappings: [Mapping],
  file: FileIdentity,
  library: Library,
  base: Int,
  page_size: PageSize,
) -> Bool {
  library.segments.all(segment => {
    if not segment.is_executable { return true }

    start = base + segment.span.start.round_down(page_size)
    mapping = mapping_at(mappings, start) else return false
    mapping.is_executable
      and not mapping.is_of(file)
      and (mapping.inode == 0 or mapping.span.start == start)
  })
}

type Verdict = loaded | unclear | not_loaded

// A load that has lost some of its pages still has code and several pieces of the file, and no
// mapping that runs on. If just one of those signs is missing, it may or may not be a load.
table verdict_for(has_code: Bool, has_several_pieces: Bool, runs_on: Bool) -> Verdict {
  true  | true  | false => :loaded
  false | true  | false => :unclear
  true  | false | false => :unclear
  true  | true  | true  => :unclear
  _     | _     | _     => :not_loaded
}

fn judge_remains(
  mappings: [Mapping],
  file: FileIdentity,
  library: Library,
  base: Int,
  page_size: PageSize,
) -> Verdict {
  var code_pieces = 0, other_pieces = 0
  for segment in library.segments {
    pieces = mappings.count(mapping => mapping.is_piece_of(file, segment, base, page_size))
    if segment.is_executable { code_pieces += pieces } else { other_pieces += pieces }
  }

  if code_pieces + other_pieces == 0 { return :not_loaded }

  // A program may map the code a second time, so that alone is never enough.
  verdict_for(
    has_code: code_pieces > 0 or has_moved_code(mappings, file, library, base, page_size),
    has_several_pieces: other_pieces > 0 and code_pieces + other_pieces > 1,
    runs_on: mappings.any(mapping => mapping.runs_on(file, library, base)),
  )
}

// Returns whether there's what may be left of a load, but too little to be sure of where it is.
pub fn has_unclear_load(
  mappings: [Mapping],
  file: FileIdentity,
  library: Library,
  page_size: PageSize,
) -> Bool {
  bases = Set.of(mappings.flat_map(mapping => mapping.possible_bases(file, library)))
  bases.any(base => judge_remains(mappings, file, library, base, page_size) == :unclear)
}

// Returns the bases at which all of the file's data is still in place.
fn find_whole_loads(
  mappings: [Mapping],
  file: FileIdentity,
  library: Library,
  page_size: PageSize,
) -> List<Int> {
  // No load is counted twice, and none has another file's data, or this one's in another place.
  claim result.all_distinct(base => base)
  claim every base in result {
    every segment in library.segments {
      if segment.is_writable { maps_segment(mappings, base, file, segment) }
    }
  }

  var bases = List<Int>()
  for mapping in mappings {
    if not mapping.is_of(file) { continue }

    for segment in library.segments {
      if mapping.file_offset != segment.file_offset.round_down(page_size) { continue }

      base = mapping.span.start - segment.span.start.round_down(page_size)
      if is_loaded_at(mappings, file, library, base)
          and is_by_loader(mappings, file, library, base) {
        bases.push_unique(base)
      }
    }
  }

  bases
}

// Returns the base address of each load of the library. With dlmopen there can be several. It's
// negative if the library was loaded below the address that it was linked for.
pub fn find_loads(
  mappings: [Mapping],
  file: FileIdentity,
  library: Library,
  page_size: PageSize,
) -> List<Int> {
  claim result.all_distinct(base => base)

  var bases = find_whole_loads(mappings, file, library, page_size), tried = Set<Int>()
  for mapping in mappings {
    for base in mapping.possible_bases(file, library) {
      // Segments can share a page of the file, so a piece of one load can look like another's.
      is_taken =
        bases.any(found => library.segments.any(segment => mapping.overlaps(segment, found)))
      if is_taken or not tried.add(base) { continue }
      if judge_remains(mappings, file, library, base, page_size) == :loaded {
        bases.push_unique(base)
      }
    }
  }

  bases
}
